// What callers get when the database is unreachable, silent or slow.
import tasks
import server/scenarios { Call, anonymous, fill_in_path, served_routes, set_peer, wait }
import ./main { add_planner, admin, get_report, set_up_example, with_server }

with scenarios

// Fails unless the reply comes in time.
fn status_within(limit: Duration, call: Call) -> Int {
  began = Clock.monotonic()
  reply = call.send()
  expect Clock.monotonic() - began <= limit
  reply.status()
}

fn health() -> Int {
  status_within(10s, anonymous().new_request("GET", "/healthz", ""))
}

test "the health check fails while the database is unreachable or silent, and then recovers" {
  fault = each(scenarios.PeerResponse.down, :stall)
  with_server(() => {
    set_up_example()
    expect health() == 200

    set_peer("sql", fault)
    wait(1s)
    expect health() == 503

    set_peer("sql", :ok)
    wait(1s)
    expect health() == 200
    expect get_report("gale").int_at("unanswered") == 60
  })
}

test "a report and a shortlist give up on a silent database when reading a center would" {
  (method, path, body) = each(
    ("GET", "/centers/bay", ""),
    ("GET", "/storms/gale/report", ""),
    ("POST", "/shortlist", `{"storms":["gale"],"max_steps":1}`),
  )

  with_server(() => {
    set_up_example()
    set_peer("sql", :stall)
    expect status_within(31s, admin().new_request(method, path, body)) is 503 | 504
  })
}

// A body that gets the route as far as the database.
table body_for(pattern: Str) -> Str {
  "/accounts"           => `{"name":"Sam","role":"planner"}`
  "/centers/:code"      => `{"name":"Bay"}`
  "/centers/:code/plan" => `{"capacity":1,"ring_seconds":1,"backups":[],"dispatches_for":[]}`
  "/storms/:code"       => `{"name":"Calm","calls":{}}`
  "/shortlist"          => `{"storms":["gale"],"max_steps":1}`
  else                  => ""
}

// It finds the routes by itself, so it covers those that are added later. A stored token is looked
// up before the handler runs, and the admin's isn't. A crowd also has to wait for connections.
test "no route claims to work, or keeps its caller waiting, without the database" {
  fault = each(scenarios.PeerResponse.down, :stall)
  is_admin = each(true, false)
  crowd = each(1, 40)
  set_time_limit(120s)
  with_server(() => {
    set_up_example()
    caller = if is_admin { admin() } else { add_planner("pat") }
    for (verb, pattern) in served_routes() {
      body = if verb is "PUT" | "POST" { body_for(pattern) } else { "" }
      call = caller.new_request(verb, fill_in_path(pattern, ["1"])[0], body)
      set_peer("sql", fault)
      wait(1s)
      limit = if pattern == "/healthz" { 10s } else { 31s }
      statuses = tasks.map_index(crowd, i => {
        wait(700ms * i)
        status_within(limit, call)
      })

      expect statuses.all(status => status is 503 | 504)

      set_peer("sql", :ok)
      wait(1s)
      expect health() == 200
    }
  })
}

// None of its waits is too long by itself.
test "a report or a shortlist has one limit for all of its waits on a slow database" {
  (verb, path) = each(("GET", "/storms/gale/report"), ("POST", "/shortlist"))
  with_server(() => {
    set_up_example()
    call = add_planner("pat").new_request(verb, path, body_for(path))
    for _ in 0..8 { expect call.send().status() == 200 }
    set_peer("sql", :slow(7s))

    // The library looks a stored token up twice before it starts a long route's clock.
    expect status_within(7s * 2 + 31s, call) is 503 | 504
  })
}

test "a slow upload doesn't use up a shortlist's time for the database" {
  with_server(() => {
    set_up_example()
    reply = add_planner("pat").with_slow_body(40s).post("/shortlist", body_for("/shortlist"))
    expect reply.status() == 200
  })
}

// The database is slow, so that it can fall silent between any two of the request's statements.
test "a report or a shortlist ends in time, wherever the database falls silent" {
  (verb, path) = each(("GET", "/storms/gale/report"), ("POST", "/shortlist"))
  set_time_limit(120s)
  with_server(() => {
    set_up_example()
    call = add_planner("pat").new_request(verb, path, body_for(path))
    var silent_after = 50ms
    loop {
      set_peer("sql", :slow(100ms))
      statuses = tasks.map_index(2, i => {
        if i == 0 { return status_within(silent_after + 31s, call) }
        wait(silent_after)
        set_peer("sql", :stall, optional: true)
        0
      })

      if statuses[0] == 200 { break }
      expect statuses[0] is 503 | 504
      silent_after += 50ms
    }

    expect silent_after >= 500ms
  })
}
