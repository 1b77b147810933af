// Who may do what, on every route.
import sql { Sql }
import tasks
import server/access_test { Customer }
import server/scenarios { Call, Reply, TestClient, anonymous, fill_in_path, served_routes, wait }
import server/test_db
import ./main {
  Posed, add_centers, add_manager, add_planner, admin, ask, pose, set_up_example, submit,
  with_server,
}

with scenarios

// ## Roles

test "only a center's own managers and the planners change its plan" {
  with_server(() => {
    add_centers(["bay", "hill"])
    bay = add_manager("bay")
    expect submit(admin(), "hill", 7).status() == 204
    expect submit(bay, "hill", 900, dispatches_for: ["bay"]).status() == 403
    expect submit(anonymous(), "hill", 900).status() == 401
    expect submit(admin(), "lake", 900).status() == 404
    expect bay.get("/centers/hill").int_at("capacity") == 7

    expect submit(add_planner("pat"), "hill", 8).status() == 204
    expect bay.get("/centers/hill").int_at("capacity") == 8
  })
}

test "a manager can do none of a planner's jobs" {
  with_server(() => {
    set_up_example()
    add_centers(["lake"])
    lake = add_manager("lake")
    for path in ["/accounts", "/storms", "/storms/gale", "/storms/gale/report"] {
      expect lake.get(path).status() == 403
    }

    for path in ["/accounts/1", "/centers/lake", "/storms/gale"] {
      expect lake.delete(path).status() == 403
    }

    expect lake.put("/centers/lake", `{"name":"Mine"}`).status() == 403
    expect lake.put("/storms/gale", `{"name":"Mine","calls":{}}`).status() == 403
    expect anonymous().get("/centers").status() == 401
    expect anonymous().get("/centers/lake").status() == 401
  })
}

// Two centers that back each other up, each with a manager, and a third that could be deleted.
fn set_up_centers(name: Str) -> Customer {
  (east, west) = ("{name}-east", "{name}-west")
  add_centers([east, west, "{name}-unused"])
  var managers = List<TestClient>(), never_changes = List<(List<TestClient>, Sql)>()
  for (own, other) in [(east, west), (west, east)] {
    manager = add_manager(own)
    expect submit(manager, own, 5, [other], [other]).status() == 204
    managers.push(manager)
    never_changes.append([
      ([manager], "select * from center where code <> {own} order by code"),
      ([manager], "select * from backup where center <> {own} order by center, position"),
      ([manager], "select * from coverage where center <> {own} order by center, area"),
      ([manager], "select account::text from account order by id"),
    ])
  }

  storm = Posed { name, calls: [(east, 20)] }
  pose("{name}-storm", storm)
  pose("{name}-squall", Posed { ..storm, closed: [east, west], reduced_to: [(east, 1), (west, 2)] })
  expect ask(["{name}-storm", "{name}-squall"], ruled_out: [(east, west)]).status() == 200

  Customer {
    people: managers,
    staff: [admin(), add_planner("{name}-planner")],
    staff_only: [
      "GET /* except /centers /centers/:code /healthz",
      "POST PUT PATCH DELETE /* except /centers/:code/plan",
    ],
    never_changes,
  }
}

// It finds the routes by itself, so it covers those that are added later.
test "no route lets a manager change another center's plan, or do a planner's job" {
  set_time_limit(5m)

  // Anyone may read any plan, and name any center in their own, so the set-up's queries decide.
  access_test.run(with_server, set_up_centers, [:shared("/*")], read_rows: test_db.rows)
}

// ## A token that ends during a request

// Sends a request whose body is still arriving when another request has been answered.
fn overtaken(slow: Call, quick: Call) -> Reply {
  replies = tasks.map_index(2, i => {
    if i == 0 { return slow.send() }
    wait(500ms)
    quick.send()
  })

  expect replies[1].status() is 201 | 204
  replies[0]
}

test "a planner who's deleted during a request can't use it to get another's token" {
  with_server(() => {
    (pat, sam) = (add_planner("pat"), add_planner("sam"))
    reply = overtaken(
      pat.with_slow_body(2s).new_request("POST", "/accounts/2/token", `{}      `),
      admin().new_request("DELETE", "/accounts/1", ""),
    )

    expect reply.status() == 401
    expect sam.get("/accounts").status() == 200
  })
}

const managers_routes: List<Text> = [
  "GET /centers",
  "GET /centers/:code",
  "PUT /centers/:code/plan",
]

// It finds the routes by itself, so it covers those that are added later. Any body will do, since
// a caller is refused before that's read.
test "no route serves a request whose token has ended since it began" {
  (method, suffix) = each(("DELETE", ""), ("POST", "/token"))
  is_planner = each(true, false)
  with_server(() => {
    add_centers(["1"])
    var id = 0
    for (verb, pattern) in served_routes() {
      if pattern == "/healthz" { continue }
      caller = if is_planner { add_planner("pat") } else { add_manager("1") }
      id += 1
      slow =
        caller.with_slow_body(2s).new_request(verb, fill_in_path(pattern, ["1"])[0], `{}      `)
      reply = overtaken(slow, admin().new_request(method, "/accounts/{id}{suffix}", ""))

      // A manager is turned away from a planner's route before the body arrives.
      is_allowed = is_planner or managers_routes.has("{verb} {pattern}")
      expect reply.status() == if is_allowed { 401 } else { 403 }
    }

    expect id >= 15
  })
}
