// Planners pose storms: how many calls each area makes, and which centers are closed or reduced.
import error
import json { Json }
import sql { Row }
import server/db { Page, Tx }
import server/http
import server/owned
import server/verbs { Verbs }
import ./access { Bearer, Planner }
import ./centers
import ./names { Code, Name }
import ./refusals
import ./scenario { Calls, Seconds }

pub fn add_routes(edit router: http.Router<Bearer>) {
  router.read("GET /storms", list_storms)
  router.query("GET /storms/:code", load)
  router.change("PUT /storms/:code", put_storm)
  router.change("DELETE /storms/:code", delete_storm)
}

pub data Storm is Json {
  name: Name,
  // By area. One that's left out makes no calls.
  calls: Map<Text, Calls>,
  closed: List<Code> = [],
  // By center, the calls that it can still answer.
  reduced_to: Map<Text, Calls> = Map(),
  max_ring_seconds: Seconds? = none,
}

data Heading is Json, Row { code: Text, name: Name, max_ring_seconds: Seconds? }

// `calls` is none for a center that the storm only closes or reduces.
data Impact is Row { storm: Text, center: Code, calls: Calls?, is_closed: Bool, reduced_to: Calls? }

fn list_storms(planner: Planner, paging: owned.Wanted<100>) -> Page<Heading> {
  db.page<Heading>(access.storms(planner), "code", paging.page())
}

pub fn load(planner: Planner, edit tx: Tx, code: Code) -> Storm {
  error.found(find(planner, edit tx, code))
}

// Fails with 400, naming the request's field, unless each code is a different storm's.
pub fn load_list(planner: Planner, edit tx: Tx, field: Str, codes: [Code]) -> List<Storm> {
  var storms = List<Storm>()
  refusals.check_list(field, codes, (item, code) => {
    storm = find(planner, edit tx, code)
      else fail refusals.bad_field(item, "isn't a storm", code: "unknown_storm")

    storms.push(storm)
  })

  storms
}

fn find(planner: Planner, edit tx: Tx, code: Code) -> Storm? {
  heading = try tx.one<Heading>("select * from {access.storms(planner)} where code = {code}")
  impacts =
    tx.all<Impact>("select * from {access.impacts(planner)} where storm = {code} order by center")
  Storm {
    name: heading.name,
    calls: by_center(impacts, impact => impact.calls),
    closed: impacts.filter(impact => impact.is_closed).map(impact => impact.center),
    reduced_to: by_center(impacts, impact => impact.reduced_to),
    max_ring_seconds: heading.max_ring_seconds,
  }
}

// It leaves out the centers that have no such figure.
fn by_center(impacts: [Impact], figure: fn(Impact) -> Calls?) -> Map<Text, Calls> {
  Map.of_pairs(impacts.filter_map(impact => (Text(impact.center), try figure(impact))))
}

// Adds a storm, or replaces the whole of it.
fn put_storm(planner: Planner, edit tx: Tx, code: Code, storm: Storm) {
  roster = centers.roster(edit tx)
  for area, _ in storm.calls { roster.check("calls.{area}", area) }
  roster.check_list("closed", storm.closed)
  for center, _ in storm.reduced_to { roster.check("reduced_to.{center}", center) }

  tx.execute("""
    insert into {access.storms(planner)} (code, name, max_ring_seconds)
    values ({code}, {storm.name}, {storm.max_ring_seconds})
    on conflict (code) do update
    set name = excluded.name, max_ring_seconds = excluded.max_ring_seconds
    """)

  closed = storm.closed.map(center => Text(center))
  named = Set.of(storm.calls.keys() + closed + storm.reduced_to.keys())
  impacts = named.map(center => Impact {
    storm: code,
    center,
    calls: storm.calls.get(center),
    is_closed: storm.closed.has(center),
    reduced_to: storm.reduced_to.get(center),
  })

  tx.execute("delete from {access.impacts(planner)} where storm = {code}")
  _ = tx.insert_all(access.impacts(planner), impacts)
}

fn delete_storm(planner: Planner, edit tx: Tx, code: Code) {
  tx.must_change("delete from {access.storms(planner)} where code = {code}")
}
