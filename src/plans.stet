// Managers submit their centers' plans, and everyone who's signed in can read them.
import codec
import error
import json { Json }
import sha256
import sql { Row }
import server/db { Tx }
import server/http
import server/verbs { Verbs }
import ./access { Bearer, Member, PlanEditor }
import ./centers
import ./names { Code }
import ./scenario { Calls, Seconds, max_backups }

pub fn add_routes(edit router: http.Router<Bearer>) {
  router.query("GET /centers", list_plans)
  router.query("GET /centers/:code", show_plan)
  router.change("PUT /centers/:code/plan", submit_plan)
}

pub data Plan is Row {
  code: Text,
  name: Text,
  // It's none until a plan is submitted, and until then the center has no capacity and no backups.
  submitted_at: Moment?,
  capacity: Calls,
  ring_seconds: Seconds,
  backups: List<Text>,
  // The areas besides its own.
  dispatches_for: List<Text>,
  // The centers whose lists name this one.
  backup_for: List<Text>,
  // It's random, and new for each center that's added and each plan that's submitted.
  edition: Text = "",
}

pub Plan is Json {
  writes_null = true
  skip edition
}

// The edition alone wouldn't do, since deleting a center changes the plans that dispatch for it.
fn Plan.version(self) -> http.Version {
  parts = json.encode((@edition, @capacity, @ring_seconds, @backups, @dispatches_for))
  http.Version { tag: codec.hex(sha256.sha256(parts)[..16]) }
}

fn plan_rows() -> sql.Rows<Plan> {
  """
    select code, name, submitted_at, capacity, ring_seconds, edition,
      array(select b.backup from {access.backups()} b
        where b.center = c.code order by b.position) as backups,
      array(select v.area from {access.coverage()} v
        where v.center = c.code order by v.area) as dispatches_for,
      array(select b.center from {access.backups()} b
        where b.backup = c.code order by b.center) as backup_for
    from {access.centers()} c
    """
}

// In the order of their codes.
pub fn load_all(edit tx: Tx) -> List<Plan> {
  tx.all<Plan>("select * from {plan_rows()} plan order by code")
}

fn load(edit tx: Tx, code: Code) -> Plan {
  error.found(tx.one<Plan>("select * from {plan_rows()} plan where code = {code}"))
}

data Plans is Json { items: List<Plan> }

fn list_plans(_: Member, edit tx: Tx) -> Plans { Plans { items: load_all(edit tx) } }

// It never answers 304, because the tag doesn't cover the center's name or `backup_for`.
fn show_plan(_: Member, edit tx: Tx, code: Code) -> http.Response {
  plan = load(edit tx, code)
  http.json(200, json.encode(plan)).header("etag", plan.version().etag())
}

type BackupList = List<Code> where it.size <= max_backups

data Submission is Json {
  capacity: Calls,
  ring_seconds: Seconds,
  backups: BackupList,
  dispatches_for: List<Code>,
}

data BackupRow is Row { center: Text, position: Int, backup: Text }
data CoverageRow is Row { center: Text, area: Text }

// Replaces the whole of the center's plan.
fn submit_plan(editor: PlanEditor, edit tx: Tx, request: http.Request, plan: Submission) {
  center = editor.center
  if request.header("if-match") is not none
      and request.check_preconditions(load(edit tx, center).version()) is not :full {
    fail error.new(412, "that isn't the plan's current tag, so read it again", code: "plan_changed")
  }

  roster = centers.roster(edit tx)
  roster.check_list("backups", plan.backups)
  roster.check_list("dispatches_for", plan.dispatches_for)
  error.check(not plan.backups.has(center), "a center can't be its own backup", code: "own_backup")

  tx.must_change("""
    update {editor.own_center()}
    set capacity = {plan.capacity}, ring_seconds = {plan.ring_seconds}, submitted_at = now(),
      edition = default
    """)

  tx.execute("delete from {editor.backups()}")
  backups = List.filled_by(plan.backups.size, position => BackupRow {
    center,
    position,
    backup: plan.backups[position],
  })

  _ = tx.insert_all(editor.backups(), backups)

  tx.execute("delete from {editor.coverage()}")
  other_areas = plan.dispatches_for.filter(area => area != center)
  _ = tx.insert_all(editor.coverage(), other_areas.map(area => CoverageRow { center, area }))
}
