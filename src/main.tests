// These tests run the real server beside an empty database, on a simulated network and clock.
import json
import keys { FakeKeys }
import random
import sql { Sql }
import tasks
import server/db { Schema }
import server/scenarios {
  Call, Reply, TestClient, anonymous, as_user, fill_in_path, kill, served_routes, set_peer, start,
  wait,
}
import server/test_db
import ./report { Report }
import ./scenario { Calls, Center, Scenario }
import ./shortlist { Shortlist }

with scenarios

// ## The server

const admin_token: Str = "the admin's token for tests"

pub fn with_server(scene: fn()) { with_stored_rows(:current, [], scene) }

// The versions of the database that the server may find when it starts.
pub type Version = before_reductions | before_tags | before_issuers | current

// How many of the migrations in src/database.stet that version has had.
table migration_count(version: Version) -> Int {
  :before_reductions => 6  // Its next is add_reductions.
  :before_tags       => 7  // Its next is add_plan_edition.
  :before_issuers    => 8  // Its next is add_token_issuer.
  :current           => database.Migrations.steps.size
}

// The server starts on a database of that version, which has the rows that `inserts` add.
pub fn with_stored_rows(version: Version, inserts: [Sql], scene: fn()) {
  migrations = database.Migrations.steps[..migration_count(version)]

  // The test database accepts any client, so its password is empty.
  secrets = FakeKeys.with_keys([("DATABASE_URL", "".bytes), ("ADMIN_TOKEN", admin_token.bytes)])
  with Keys, KeyChecks = take secrets { test_db.run(main, migrations, inserts: inserts, scene) }
}

// ## Accounts

pub fn with_token(name: Str, token: Str) -> TestClient {
  as_user(name).with_header("authorization", "Bearer {token}")
}

pub fn admin() -> TestClient { with_token("admin", admin_token) }

// Returns its id. It's a manager's if it has a center, and otherwise a planner's.
pub fn new_account(planner: TestClient, name: Str, center: Text? = none) -> Int {
  role = if center is none { "planner" } else { "manager" }
  account = json.object().put("name", name).put("role", role)
  body = if center is some(code) { account.put("center", code) } else { account }
  reply = planner.post("/accounts", body.finish())
  expect reply.status() == 201
  reply.int_at("id")
}

// Returns a client that holds the new token.
pub fn issue_token(issuer: TestClient, id: Int) -> TestClient {
  with_token("account {id}", issuer.post("/accounts/{id}/token", "").text_at("token"))
}

pub fn add_manager(center: Str) -> TestClient {
  issue_token(admin(), new_account(admin(), center, center))
}

pub fn add_planner(name: Str) -> TestClient { issue_token(admin(), new_account(admin(), name)) }

// ## Centers and plans

pub fn add_centers(codes: [Text]) {
  for code in codes {
    expect admin().put("/centers/{code}", json.object().put("name", code).finish()).status() == 204
  }
}

pub fn submit(
  client: TestClient,
  center: Str,
  capacity: Int,
  backups: [Text] = [],
  dispatches_for: [Text] = [],
  ring_seconds: Int = 20,
) -> Reply {
  plan = json.object()
    .put("capacity", capacity)
    .put("ring_seconds", ring_seconds)
    .put("backups", backups)
    .put("dispatches_for", dispatches_for)
  client.put("/centers/{center}/plan", plan.finish())
}

// Adds the center if it's new, and has the admin submit its plan.
pub fn set_plan(
  center: Str,
  capacity: Int,
  backups: [Text] = [],
  dispatches_for: [Text] = [],
  ring_seconds: Int = 20,
) {
  add_centers([center])
  expect submit(admin(), center, capacity, backups, dispatches_for, ring_seconds).status() == 204
}

// ## Storms

// A storm as a planner poses it. Its figures are by center.
pub data Posed {
  name: Text = "Storm",
  calls: List<(Text, Int)> = [],
  closed: List<Text> = [],
  reduced_to: List<(Text, Int)> = [],
  max_ring_seconds: Int? = none,
}

// It has the fields that the server shows, in the same order.
pub fn Posed.json(self) -> Text {
  body = json.object()
    .put("name", @name)
    .put("calls", Map.of_pairs(@calls))
    .put("closed", @closed)
    .put("reduced_to", Map.of_pairs(@reduced_to))
  limit = @max_ring_seconds else return body.finish()
  body.put("max_ring_seconds", limit).finish()
}

pub fn pose(code: Str, storm: Posed) {
  expect admin().put("/storms/{code}", storm.json()).status() == 204
}

// ## Reports and shortlists

pub fn get_report(storm: Str) -> Reply { admin().get("/storms/{storm}/report") }

// How many calls go unanswered, and the advice.
pub fn outline(reply: Reply) -> Text {
  unanswered = "{reply.int_at("unanswered")} unanswered"
  advice = json.decode<Report>(reply.body).best_agreement else return "{unanswered}, no advice"
  agreement = "{advice.center} adds {advice.backup} {advice.place.name}"
  "{unanswered}, {agreement} to save {advice.calls_saved}"
}

// Asks for a shortlist.
pub fn ask(storms: [Text] = ["gale"], max_steps: Int = 5, ruled_out: [(Text, Text)] = []) -> Reply {
  pairs =
    ruled_out.map(((center, backup)) => Map.of_pairs([("center", center), ("backup", backup)]))
  body = json.object().put("storms", storms).put("max_steps", max_steps).put("ruled_out", pairs)
  admin().post("/shortlist", body.finish())
}

// A line for each step, and then how the list ends.
pub fn outline_steps(reply: Reply) -> List<Text> {
  found = json.decode<Shortlist>(reply.body)
  lines = found.steps.map(step => {
    change = (step.place?.name else "unmoved")
      + if step.new_dispatch { " and dispatching" } else { "" }
    "{step.center} to {step.backup}, {change}, saves {step.calls_saved}"
  })

  left = found.storms.sum(storm => storm.unanswered_after)
  lines + ["{left} left, {found.stopped_because.name}"]
}

// ## README.md's example

pub const gale = Posed {
  name: "Gale",
  calls: [("bay", 60), ("hill", 50), ("metro", 80), ("upland", 20)],
  closed: ["bay"],
}

pub fn gale_reducing(reduced_to: [(Text, Int)]) -> Posed { Posed { ..gale, reduced_to } }

pub fn gale_with_upland(calls: Int) -> Posed {
  Posed { ..gale, calls: gale.calls[..3] + [("upland", calls)] }
}

// Bay and Hill both lean on Metro, and nobody names Upland.
pub fn set_up_example() {
  add_centers(["upland", "metro", "hill", "bay"])  // Answers mustn't come in this order.
  set_plan("bay", 40, ["metro"], ring_seconds: 15)
  set_plan("hill", 30, ["metro"], ring_seconds: 15)
  set_plan("metro", 100, [], ["bay", "hill"])
  set_plan("upland", 80, [], ["bay", "hill"])
  pose("gale", gale)
}

// ## Generated regions

// In order of their bytes. A locale that skips hyphens, or reads numbers, would differ.
pub const awkward_codes: List<Text> = ["-z", "10", "9", "a", "a-c", "a0", "ab", "b"]

// Submits a generated center's plan, with its areas in any order.
pub fn submit_generated(code: Str, center: Center, codes: [Text], edit rng: random.Rng) {
  var areas = List<Text>()
  for area, home in codes {
    if center.dispatches_for[area] { areas.push(home) }
  }

  rng.shuffle(edit areas)
  backups = center.backups.map(backup => codes[backup])
  expect submit(admin(), code, center.capacity, backups, areas, center.ring_seconds).status() == 204
}

// It names the centers in the given order, and leaves out the areas that make no calls.
pub fn storm_of(scenario: Scenario, codes: [Text], order: [Int]) -> Posed {
  centers = scenario.centers
  callers = order.filter(at => centers[at].offered > 0)
  Posed {
    calls: callers.map(at => (codes[at], Int(centers[at].offered))),
    closed: order.filter(at => centers[at].is_closed).map(at => codes[at]),
    reduced_to: order.filter_map(at => (codes[at], Int(try centers[at].reduced_to))),
    max_ring_seconds: scenario.max_ring_seconds,
  }
}

// ## Short-handed centers

// Bay's, Hill's, Metro's and Upland's.
fn unanswered_by_area(reply: Reply) -> List<Int> {
  json.decode<Report>(reply.body).areas.map(area => area.unanswered)
}

test "a reduced center has less room for overflow, and no plan or other storm changes" {
  with_server(() => {
    set_up_example()
    (gale_before, plans) = (get_report("gale"), admin().get("/centers"))
    pose("ice", gale_reducing([("metro", 90)]))

    reply = get_report("ice")
    expect reply.int_at("unanswered") == 70 and unanswered_by_area(reply) == [53, 17, 0, 0]
    expect reply.json_at("centers.2")
      == `{"center":"metro","is_closed":false,"capacity":100,"reduced_to":90,"own_calls":80,`
        + `"overflow_calls":10,"spare":0}`
    expect reply.body.count("reduced_to") == 1
    expect reply.json_at("shared_backups")
      == `[{"center":"metro","areas":["bay","hill"],"room_after_own_calls":10,`
        + `"arrived":80,"turned_away":70}]`

    expect gale_before.int_at("unanswered") == 60
    expect get_report("gale").body == gale_before.body
    expect admin().get("/centers").body == plans.body
  })
}

test "a center that's reduced below its own calls answers no overflow" {
  with_server(() => {
    set_up_example()
    pose("ice", gale_reducing([("metro", 50)]))
    reply = get_report("ice")
    expect reply.int_at("unanswered") == 110 and unanswered_by_area(reply) == [60, 20, 30, 0]
    expect reply.int_at("centers.2.own_calls") == 50
    expect reply.int_at("centers.2.overflow_calls") == 0
  })
}

test "the advice only counts on the desks that a reduced backup has left" {
  with_server(() => {
    set_up_example()
    pose("ice", gale_reducing([("upland", 45)]))
    reply = get_report("ice")
    expect outline(reply) == "60 unanswered, bay adds upland last to save 25"
    expect reply.int_at("centers.3.spare") == 25

    pose("ice", gale_reducing([("upland", 0)]))
    emptied = get_report("ice")
    expect outline(emptied) == "80 unanswered, no advice"
    expect unanswered_by_area(emptied) == [45, 15, 0, 20]
    expect emptied.json_at("centers.3")
      == `{"center":"upland","is_closed":false,"capacity":80,"reduced_to":0,"own_calls":0,`
        + `"overflow_calls":0,"spare":0}`
  })
}

test "a reduction doesn't open a closed center, or add desks to a plan" {
  with_server(() => {
    set_up_example()
    pose("ice", gale_reducing([("bay", 30), ("metro", 150)]))
    reply = get_report("ice")
    expect outline(reply) == "60 unanswered, metro adds upland last to save 60"
    expect reply.json_at("centers.0")
      == `{"center":"bay","is_closed":true,"capacity":40,"reduced_to":30,"own_calls":0,`
        + `"overflow_calls":0,"spare":0}`
    expect reply.json_at("centers.2")
      == `{"center":"metro","is_closed":false,"capacity":100,"reduced_to":150,"own_calls":80,`
        + `"overflow_calls":20,"spare":0}`

    // The figure begins to count once the plan has more.
    set_plan("metro", 200, [], ["bay", "hill"])
    expect get_report("ice").int_at("unanswered") == 10
  })
}

test "a shortlist only counts a reduction in its own storm" {
  with_server(() => {
    set_up_example()
    pose("ice", gale_reducing([("upland", 45)]))
    expect ask(["gale", "ice"], 1).body
      == `{"steps":[`
        + `{"center":"metro","backup":"upland","place":"last","new_dispatch":false,"calls_saved":85,`
        + `"backup_closed_in":[],"areas":[`
        + `{"storm":"gale","area":"bay","unanswered_before":45,"unanswered_after":0},`
        + `{"storm":"gale","area":"hill","unanswered_before":15,"unanswered_after":0},`
        + `{"storm":"ice","area":"bay","unanswered_before":45,"unanswered_after":27},`
        + `{"storm":"ice","area":"hill","unanswered_before":15,"unanswered_after":8}]}],`
        + `"storms":[`
        + `{"storm":"gale","unanswered_before":60,"unanswered_after":0,"centers_left_out":[]},`
        + `{"storm":"ice","unanswered_before":60,"unanswered_after":35,"centers_left_out":[]}],`
        + `"stopped_because":"max_steps","centers_without_plans":[]}`
    expect outline_steps(ask(["ice", "gale"], 1))
      == ["metro to upland, last, saves 85", "35 left, max_steps"]
  })
}

test "a backup that's reduced to 0 isn't called closed, in a report or a shortlist" {
  with_server(() => {
    set_plan("coast", 10)
    for code in ["east", "west"] { set_plan(code, 25, [], ["coast"]) }
    set_plan("hub", 99, ["east", "west"], ["coast"])
    pose("ice", Posed { calls: [("coast", 60)], reduced_to: [("hub", 0)] })

    reply = get_report("ice")
    expect outline(reply) == "50 unanswered, coast adds hub last to save 50"
    expect reply.json_at("best_agreement.backup_is_closed") == "false"

    listed = ask(["ice"])
    expect outline_steps(listed) == ["coast to hub, last, saves 50", "0 left, all_answered"]
    expect listed.json_at("steps.0.backup_closed_in") == "[]"
  })
}

// ## Centers that a storm leaves out

test "a report and a shortlist name a center that was added after the storm was posed" {
  with_server(() => {
    set_up_example()
    busy = gale_with_upland(calls: 80)
    pose("busy", busy)
    before = get_report("busy")
    expect outline(before) == "60 unanswered, no advice"
    expect before.json_at("centers_left_out") == "[]"

    set_plan("west", 100, [], ["bay", "hill"])
    after = get_report("busy")
    expect outline(after) == "60 unanswered, metro adds west last to save 60"
    expect after.json_at("centers_left_out") == `["west"]`

    pose("full", Posed { ..busy, calls: busy.calls + [("west", 100)] })
    listed = ask(["busy", "full"], 1)
    expect outline_steps(listed) == ["metro to west, last, saves 60", "60 left, max_steps"]
    expect listed.json_at("storms")
      == `[{"storm":"busy","unanswered_before":60,"unanswered_after":0,`
        + `"centers_left_out":["west"]},`
        + `{"storm":"full","unanswered_before":60,"unanswered_after":60,"centers_left_out":[]}]`

    pose("busy", Posed { ..busy, calls: busy.calls + [("west", 0)] })
    idle = get_report("busy")
    expect outline(idle) == outline(after) and idle.json_at("centers_left_out") == "[]"
  })
}

test "a center that's only closed or reduced is left out, but the storm still names it" {
  with_server(() => {
    set_up_example()
    ice = Posed {
      calls: [("hill", 50), ("metro", 80)],
      closed: ["bay"],
      reduced_to: [("upland", 45)],
    }

    pose("ice", ice)
    expect admin().get("/storms/ice").body == ice.json()

    reply = get_report("ice")
    expect reply.int_at("offered") == 130 and reply.int_at("unanswered") == 0
    expect reply.json_at("centers_left_out") == `["bay","upland"]`

    expect admin().delete("/storms/gale").status() == 204
    refusal = admin().delete("/centers/bay")
    expect refusal.status() == 409 and refusal.text_at("code") == "named_by_storm"
  })
}

// Each center may be closed, and its calls and its reduction may each be left out, 0 or more.
fn draw_storm(centers: [Text], edit rng: random.Rng) -> Posed {
  figures: List<Int?> = [none, 0, 7]
  var storm = Posed {}
  for code in centers {
    if figures[rng.below(3)] is some(calls) { storm.calls.push((code, calls)) }
    if rng.below(2) == 0 { storm.closed.push(code) }
    if figures[rng.below(3)] is some(left) { storm.reduced_to.push((code, left)) }
  }

  storm
}

// Centers are added in any order, and after each, one of the storms is posed again.
test "a center's calls are either the planner's figure, or it's named as left out" (seed: u64) {
  set_time_limit(120s)
  with_server(() => {
    var rng = random.new(seed), codes = copy awkward_codes
    rng.shuffle(edit codes)
    storms: List<Text> = ["surge", "gale"]
    var said = storms.map(_ => Posed {})
    for storm in storms { pose(storm, Posed {}) }

    for at, added in codes {
      if rng.below(2) == 0 { add_centers([added]) } else { set_plan(added, 5) }
      centers = codes[..at + 1].sorted()
      posed = rng.below(2)
      said[posed] = draw_storm(centers, edit rng)
      pose(storms[posed], said[posed])

      listed = ask(storms, 1)
      for which, storm in storms {
        reply = get_report(storm)
        var left_out = List<Text>()
        for area, code in centers {
          given = Map.of_pairs(said[which].calls).get(code)
          if given is none { left_out.push(code) }
          expect reply.int_at("areas.{area}.offered") == (given else 0)
        }

        expect reply.json_at("centers_left_out") == json.encode(left_out)
        expect listed.json_at("storms.{which}.centers_left_out") == json.encode(left_out)
      }
    }
  })
}

// ## Without the database

// Fails unless the reply comes in time.
fn status_within(limit: Duration, call: Call) -> Int {
  began = Clock.monotonic()
  reply = call.send()
  expect Clock.monotonic() - began <= limit
  reply.status()
}

fn health() -> Int {
  status_within(10s, anonymous().new_request("GET", "/healthz", ""))
}

test "the health check fails while the database is unreachable or silent, and then recovers" {
  fault = each(scenarios.PeerResponse.down, :stall)
  with_server(() => {
    set_up_example()
    expect health() == 200

    set_peer("sql", fault)
    wait(1s)
    expect health() == 503

    set_peer("sql", :ok)
    wait(1s)
    expect health() == 200
    expect get_report("gale").int_at("unanswered") == 60
  })
}

test "a report and a shortlist give up on a silent database when reading a center would" {
  (method, path, body) = each(
    ("GET", "/centers/bay", ""),
    ("GET", "/storms/gale/report", ""),
    ("POST", "/shortlist", `{"storms":["gale"],"max_steps":1}`),
  )

  with_server(() => {
    set_up_example()
    set_peer("sql", :stall)
    expect status_within(31s, admin().new_request(method, path, body)) is 503 | 504
  })
}

// A body that gets the route as far as the database.
table body_for(pattern: Str) -> Str {
  "/accounts"           => `{"name":"Sam","role":"planner"}`
  "/centers/:code"      => `{"name":"Bay"}`
  "/centers/:code/plan" => `{"capacity":1,"ring_seconds":1,"backups":[],"dispatches_for":[]}`
  "/storms/:code"       => `{"name":"Calm","calls":{}}`
  "/shortlist"          => `{"storms":["gale"],"max_steps":1}`
  else                  => ""
}

// It finds the routes by itself, so it covers those that are added later. A stored token is looked
// up before the handler runs, and the admin's isn't. A crowd also has to wait for connections.
test "no route claims to work, or keeps its caller waiting, without the database" {
  fault = each(scenarios.PeerResponse.down, :stall)
  is_admin = each(true, false)
  crowd = each(1, 40)
  set_time_limit(120s)
  with_server(() => {
    set_up_example()
    caller = if is_admin { admin() } else { add_planner("pat") }
    for (verb, pattern) in served_routes() {
      body = if verb is "PUT" | "POST" { body_for(pattern) } else { "" }
      call = caller.new_request(verb, fill_in_path(pattern, ["1"])[0], body)
      set_peer("sql", fault)
      wait(1s)
      limit = if pattern == "/healthz" { 10s } else { 31s }
      statuses = tasks.map_index(crowd, i => {
        wait(700ms * i)
        status_within(limit, call)
      })

      expect statuses.all(status => status is 503 | 504)

      set_peer("sql", :ok)
      wait(1s)
      expect health() == 200
    }
  })
}

// None of its waits is too long by itself.
test "a report or a shortlist has one limit for all of its waits on a slow database" {
  (verb, path) = each(("GET", "/storms/gale/report"), ("POST", "/shortlist"))
  with_server(() => {
    set_up_example()
    call = add_planner("pat").new_request(verb, path, body_for(path))
    for _ in 0..8 { expect call.send().status() == 200 }
    set_peer("sql", :slow(7s))

    // The library looks a stored token up twice before it starts a long route's clock.
    expect status_within(7s * 2 + 31s, call) is 503 | 504
  })
}

test "a slow upload doesn't use up a shortlist's time for the database" {
  with_server(() => {
    set_up_example()
    reply = add_planner("pat").with_slow_body(40s).post("/shortlist", body_for("/shortlist"))
    expect reply.status() == 200
  })
}

// The database is slow, so that it can fall silent between any two of the request's statements.
test "a report or a shortlist ends in time, wherever the database falls silent" {
  (verb, path) = each(("GET", "/storms/gale/report"), ("POST", "/shortlist"))
  set_time_limit(120s)
  with_server(() => {
    set_up_example()
    call = add_planner("pat").new_request(verb, path, body_for(path))
    var silent_after = 50ms
    loop {
      set_peer("sql", :slow(100ms))
      statuses = tasks.map_index(2, i => {
        if i == 0 { return status_within(silent_after + 31s, call) }
        wait(silent_after)
        set_peer("sql", :stall, optional: true)
        0
      })

      if statuses[0] == 200 { break }
      expect statuses[0] is 503 | 504
      silent_after += 50ms
    }

    expect silent_after >= 500ms
  })
}
