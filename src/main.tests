// Helpers for the tests that run the real server beside an empty database, on a simulated network
// and clock. Those tests are in a file for each subject, which AGENTS.md lists.
import json
import keys { FakeKeys }
import random
import sql { Sql }
import server/db { Schema }
import server/scenarios { Reply, TestClient, as_user }
import server/test_db
import ./report { Report }
import ./scenario { Center, Scenario }
import ./shortlist { Shortlist }

// ## The server

const admin_token: Str = "the admin's token for tests"

pub fn with_server(scene: fn()) { with_stored_rows(:current, [], scene) }

// The versions of the database that the server may find when it starts.
pub type Version = before_reductions | before_tags | before_issuers | current

// How many of the migrations in src/database.stet that version has had.
table migration_count(version: Version) -> Int {
  :before_reductions => 6  // Its next is add_reductions.
  :before_tags       => 7  // Its next is add_plan_edition.
  :before_issuers    => 8  // Its next is add_token_issuer.
  :current           => database.Migrations.steps.size
}

// The server starts on a database of that version, which has the rows that `inserts` add.
pub fn with_stored_rows(version: Version, inserts: [Sql], scene: fn()) {
  migrations = database.Migrations.steps[..migration_count(version)]

  // The test database accepts any client, so its password is empty.
  secrets = FakeKeys.with_keys([("DATABASE_URL", "".bytes), ("ADMIN_TOKEN", admin_token.bytes)])
  with Keys, KeyChecks = take secrets { test_db.run(main, migrations, inserts: inserts, scene) }
}

// The status, the code and the field of a reply that names one.
pub fn refusal(reply: Reply) -> Text {
  "{reply.status()} {reply.text_at("code")} {reply.text_at("field")}"
}

// ## Accounts

pub fn with_token(name: Str, token: Str) -> TestClient {
  as_user(name).with_header("authorization", "Bearer {token}")
}

pub fn admin() -> TestClient { with_token("admin", admin_token) }

// Returns its id. It's a manager's if it has a center, and otherwise a planner's.
pub fn new_account(planner: TestClient, name: Str, center: Text? = none) -> Int {
  role = if center is none { "planner" } else { "manager" }
  account = json.object().put("name", name).put("role", role)
  body = if center is some(code) { account.put("center", code) } else { account }
  reply = planner.post("/accounts", body.finish())
  expect reply.status() == 201
  reply.int_at("id")
}

// Returns a client that holds the new token.
pub fn issue_token(issuer: TestClient, id: Int) -> TestClient {
  with_token("account {id}", issuer.post("/accounts/{id}/token", "").text_at("token"))
}

pub fn add_manager(center: Str) -> TestClient {
  issue_token(admin(), new_account(admin(), center, center))
}

pub fn add_planner(name: Str) -> TestClient { issue_token(admin(), new_account(admin(), name)) }

// ## Centers and plans

pub fn add_centers(codes: [Text]) {
  for code in codes {
    expect admin().put("/centers/{code}", json.object().put("name", code).finish()).status() == 204
  }
}

pub fn submit(
  client: TestClient,
  center: Str,
  capacity: Int,
  backups: [Text] = [],
  dispatches_for: [Text] = [],
  ring_seconds: Int = 20,
) -> Reply {
  plan = json.object()
    .put("capacity", capacity)
    .put("ring_seconds", ring_seconds)
    .put("backups", backups)
    .put("dispatches_for", dispatches_for)
  client.put("/centers/{center}/plan", plan.finish())
}

// Adds the center if it's new, and has the admin submit its plan.
pub fn set_plan(
  center: Str,
  capacity: Int,
  backups: [Text] = [],
  dispatches_for: [Text] = [],
  ring_seconds: Int = 20,
) {
  add_centers([center])
  expect submit(admin(), center, capacity, backups, dispatches_for, ring_seconds).status() == 204
}

// ## Storms

// A storm as a planner poses it. Its figures are by center.
pub data Posed {
  name: Text = "Storm",
  calls: List<(Text, Int)> = [],
  closed: List<Text> = [],
  reduced_to: List<(Text, Int)> = [],
  max_ring_seconds: Int? = none,
}

// It has the fields that the server shows, in the same order.
pub fn Posed.json(self) -> Text {
  body = json.object()
    .put("name", @name)
    .put("calls", Map.of_pairs(@calls))
    .put("closed", @closed)
    .put("reduced_to", Map.of_pairs(@reduced_to))
  limit = @max_ring_seconds else return body.finish()
  body.put("max_ring_seconds", limit).finish()
}

pub fn pose(code: Str, storm: Posed) {
  expect admin().put("/storms/{code}", storm.json()).status() == 204
}

// ## Reports and shortlists

pub fn get_report(storm: Str) -> Reply { admin().get("/storms/{storm}/report") }

// How many calls go unanswered, and the advice.
pub fn outline(reply: Reply) -> Text {
  unanswered = "{reply.int_at("unanswered")} unanswered"
  advice = json.decode<Report>(reply.body).best_agreement else return "{unanswered}, no advice"
  agreement = "{advice.center} adds {advice.backup} {advice.place.name}"
  "{unanswered}, {agreement} to save {advice.calls_saved}"
}

// Asks for a shortlist.
pub fn ask(storms: [Text] = ["gale"], max_steps: Int = 5, ruled_out: [(Text, Text)] = []) -> Reply {
  pairs =
    ruled_out.map(((center, backup)) => Map.of_pairs([("center", center), ("backup", backup)]))
  body = json.object().put("storms", storms).put("max_steps", max_steps).put("ruled_out", pairs)
  admin().post("/shortlist", body.finish())
}

// A line for each step, and then how the list ends.
pub fn outline_steps(reply: Reply) -> List<Text> {
  found = json.decode<Shortlist>(reply.body)
  lines = found.steps.map(step => {
    change = (step.place?.name else "unmoved")
      + if step.new_dispatch { " and dispatching" } else { "" }
    "{step.center} to {step.backup}, {change}, saves {step.calls_saved}"
  })

  left = found.storms.sum(storm => storm.unanswered_after)
  lines + ["{left} left, {found.stopped_because.name}"]
}

// ## README.md's example

pub const gale = Posed {
  name: "Gale",
  calls: [("bay", 60), ("hill", 50), ("metro", 80), ("upland", 20)],
  closed: ["bay"],
}

pub fn gale_reducing(reduced_to: [(Text, Int)]) -> Posed { Posed { ..gale, reduced_to } }

pub fn gale_with_upland(calls: Int) -> Posed {
  Posed { ..gale, calls: gale.calls[..3] + [("upland", calls)] }
}

// Bay and Hill both lean on Metro, and nobody names Upland.
pub fn set_up_example() {
  add_centers(["upland", "metro", "hill", "bay"])  // Answers mustn't come in this order.
  set_plan("bay", 40, ["metro"], ring_seconds: 15)
  set_plan("hill", 30, ["metro"], ring_seconds: 15)
  set_plan("metro", 100, [], ["bay", "hill"])
  set_plan("upland", 80, [], ["bay", "hill"])
  pose("gale", gale)
}

// ## Generated regions

// In order of their bytes. A locale that skips hyphens, or reads numbers, would differ.
pub const awkward_codes: List<Text> = ["-z", "10", "9", "a", "a-c", "a0", "ab", "b"]

// Submits a generated center's plan, with its areas in any order.
pub fn submit_generated(code: Str, center: Center, codes: [Text], edit rng: random.Rng) {
  var areas = List<Text>()
  for area, home in codes {
    if center.dispatches_for[area] { areas.push(home) }
  }

  rng.shuffle(edit areas)
  backups = center.backups.map(backup => codes[backup])
  expect submit(admin(), code, center.capacity, backups, areas, center.ring_seconds).status() == 204
}

// It names the centers in the given order, and leaves out the areas that make no calls.
pub fn storm_of(scenario: Scenario, codes: [Text], order: [Int]) -> Posed {
  centers = scenario.centers
  callers = order.filter(at => centers[at].offered > 0)
  Posed {
    calls: callers.map(at => (codes[at], Int(centers[at].offered))),
    closed: order.filter(at => centers[at].is_closed).map(at => codes[at]),
    reduced_to: order.filter_map(at => (codes[at], Int(try centers[at].reduced_to))),
    max_ring_seconds: scenario.max_ring_seconds,
  }
}
