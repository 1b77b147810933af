// Storing storms and reading them back, through the routes.
import server/scenarios { Reply, kill, start }
import ./main {
  Posed, add_centers, admin, gale, gale_reducing, get_report, pose, set_up_example, with_server,
  with_stored_rows,
}

with scenarios

test "a storm is kept until it's replaced or deleted" {
  with_server(() => {
    add_centers(["bay", "hill"])
    first = `{"name":"Gale","calls":{"bay":30},"closed":["hill"],"reduced_to":{"bay":7},`
      + `"max_ring_seconds":45}`
    expect admin().put("/storms/gale", first).status() == 204
    kill()
    start([])
    expect admin().get("/storms/gale").body == first

    second = `{"name":"Breeze","calls":{"hill":2},"closed":[],"reduced_to":{}}`
    expect admin().put("/storms/gale", second).status() == 204
    expect admin().get("/storms/gale").body == second
    expect admin().get("/storms").json_at("items") == `[{"code":"gale","name":"Breeze"}]`

    expect admin().delete("/storms/gale").status() == 204
    expect admin().get("/storms/gale").status() == 404
  })
}

test "a storm's ringing limit may be null, and it needn't close or reduce anyone" {
  with_server(() => {
    body = `{"name":"Calm","calls":{},"max_ring_seconds":null}`
    expect admin().put("/storms/calm", body).status() == 204
    expect admin().get("/storms/calm").body
      == `{"name":"Calm","calls":{},"closed":[],"reduced_to":{}}`
  })
}

test "a bad storm is refused" {
  with_server(() => {
    add_centers(["bay"])
    for (body, field) in [
      (`{"name":"G","calls":{"lake":1}}`, "calls.lake"),
      (`{"name":"G","calls":{"Bay":1}}`, "calls.Bay"),
      (`{"name":"G","calls":{"bay":-1}}`, "calls.bay"),
      (`{"name":"G","calls":{"bay":1,"bay":2}}`, "calls.bay"),
      (`{"name":"G","calls":{},"closed":["lake"]}`, "closed[0]"),
      (`{"name":"G","calls":{},"closed":["bay","bay"]}`, "closed[1]"),
      (`{"name":"G","calls":{},"max_ring_seconds":0}`, "max_ring_seconds"),
    ] {
      reply = admin().put("/storms/gale", body)
      expect reply.status() == 400 and reply.text_at("field") == field
    }

    expect admin().get("/storms").int_at("items.size") == 0
  })
}

fn listed_codes(page: Reply) -> List<Text> {
  List.filled_by(page.int_at("items.size"), at => page.text_at("items.{at}.code"))
}

test "storms are listed a hundred at a time, in order of code" {
  with_server(() => {
    set_up_example()
    added = List.filled_by(100, number => "t{number.zero_pad(3)}")
    for code in added { pose(code, Posed {}) }

    first = admin().get("/storms")
    expect listed_codes(first) == ["gale"] + added[..99]
    second = admin().get("/storms?after={first.text_at("next")}")
    expect listed_codes(second) == ["t099"] and not second.body.contains(`"next"`)
  })
}

// ## Reductions

test "a storm shows its own reductions, until it's put again without them" {
  with_server(() => {
    set_up_example()
    pose("ice", gale_reducing([("metro", 90)]))
    expect admin().get("/storms/ice").body == gale_reducing([("metro", 90)]).json()
    expect admin().get("/storms/gale").body == gale.json()

    pose("ice", gale_reducing([("upland", 10_000_000), ("bay", 0)]))
    expect admin().get("/storms/ice").body
      == gale_reducing([("bay", 0), ("upland", 10_000_000)]).json()

    without = gale.json().replace(`,"reduced_to":{}`, "")
    expect not without.contains("reduced_to")
    expect admin().put("/storms/ice", without).status() == 204
    expect admin().get("/storms/ice").body == gale.json()
    expect get_report("ice").int_at("unanswered") == 60
  })
}

test "a bad reduction is refused, and changes nothing" {
  with_server(() => {
    set_up_example()
    pose("ice", gale_reducing([("metro", 90)]))
    good = gale_reducing([("hill", 1), ("metro", 90)]).json()
    for figure in ["-1", "1.5", "10000001", "null", `"5"`, `5,"metro":6`] {
      reply = admin().put("/storms/ice", good.replace("90", figure))
      expect reply.status() == 400 and reply.text_at("field") == "reduced_to.metro"
    }

    for center in ["nope", "Metro"] {
      reply = admin().put("/storms/ice", gale_reducing([(center, 5)]).json())
      expect reply.status() == 400 and reply.text_at("code") == "unknown_center"
      expect reply.text_at("field") == "reduced_to.{center}"
    }

    expect admin().get("/storms/ice").body == gale_reducing([("metro", 90)]).json()
    expect get_report("ice").int_at("unanswered") == 70
  })
}

test "a storm that was stored before there were reductions has none" {
  inserts: List<Sql> = [
    "insert into center (code, name, capacity) values ('bay', 'Bay', 40), ('hill', 'Hill', 30)",
    "insert into storm (code, name) values ('gale', 'Gale')",
    "insert into impact values ('gale', 'bay', 60, false), ('gale', 'hill', 0, true)",
  ]
  with_stored_rows(:before_reductions, inserts, () => {
    expect admin().get("/storms/gale").body
      == `{"name":"Gale","calls":{"bay":60,"hill":0},"closed":["hill"],"reduced_to":{}}`
    reply = get_report("gale")
    expect reply.int_at("unanswered") == 20

    // The 0 that it was given for its closed center stays, so that one isn't left out.
    expect reply.json_at("centers_left_out") == "[]"
  })
}
