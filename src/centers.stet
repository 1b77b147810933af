// Planners keep the list of the region's dispatch centers.
import error
import json { Json }
import server/db { Tx }
import server/http
import server/verbs { Verbs }
import ./access { Bearer, Planner }
import ./names { Code, Name }
import ./refusals

pub fn add_routes(edit router: http.Router<Bearer>) {
  router.change("PUT /centers/:code", put_center)
  router.change("DELETE /centers/:code", delete_center)
}

// At worst, the search for the best agreement takes 16 times as long for twice as many.
const max_centers = 200

data Naming is Json { name: Name }

// Adds a center, or renames it.
fn put_center(planner: Planner, edit tx: Tx, code: Code, naming: Naming) {
  codes = roster(edit tx).codes
  if codes.size >= max_centers and not codes.has(code) {
    fail error.conflict("a region has at most {max_centers} centers", code: "too_many_centers")
  }

  tx.execute("""
    insert into {access.editable_centers(planner)} (code, name) values ({code}, {naming.name})
    on conflict (code) do update set name = excluded.name
    """)
}

// Its plan and its managers' accounts go with it.
fn delete_center(planner: Planner, edit tx: Tx, code: Code) {
  if tx.one<Int>("select 1 from {access.backups()} b where b.backup = {code} limit 1") is not none {
    fail error.conflict("another center names it as a backup", code: "named_as_backup")
  }

  if tx.one<Int>("select 1 from {access.impacts(planner)} where center = {code} limit 1")
      is not none {
    fail error.conflict("a storm names it", code: "named_by_storm")
  }

  tx.must_change("delete from {access.editable_centers(planner)} where code = {code}")
}

// The codes of all the centers, for checking those that a request names.
pub type Roster { codes: Set<Text> }

pub fn roster(edit tx: Tx) -> Roster {
  Roster { codes: Set.of(tx.all<Text>("select code from {access.centers()}")) }
}

// Fails with 400, naming the request's field, unless the code is a center's.
pub fn Roster.check(self, field: Str, code: Str) {
  if not @codes.has(code) {
    fail refusals.bad_field(field, "isn't a center", code: "unknown_center")
  }
}

// Also fails if a center is listed twice.
pub fn Roster.check_list(self, field: Str, codes: [Code]) {
  refusals.check_list(field, codes, (item, code) => @check(item, code))
}
