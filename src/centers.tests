// Adding and deleting centers, through the routes.
import tasks
import server/scenarios { anonymous, wait }
import ./main {
  Posed, add_centers, add_manager, admin, gale, gale_reducing, pose, set_plan, set_up_example,
  submit, with_server,
}

with scenarios

test "a center needs a planner, a plain code and a name" {
  with_server(() => {
    expect anonymous().put("/centers/bay", `{"name":"Bay"}`).status() == 401
    expect admin().put("/centers/Bay", `{"name":"Bay"}`).status() == 404
    expect admin().put("/centers/bay", `{"name":""}`).status() == 400
    expect admin().put("/centers/bay", `{"name":"Bay"}`).status() == 204
  })
}

test "a center can't be deleted while a plan or a storm relies on it" {
  with_server(() => {
    add_centers(["bay", "hill"])
    hill = add_manager("hill")
    expect submit(admin(), "bay", 5, ["hill"], ["hill"]).status() == 204
    expect submit(hill, "hill", 5, ["bay"], ["bay"]).status() == 204
    pose("gale", Posed { calls: [("hill", 9)] })

    expect admin().delete("/centers/hill").text_at("code") == "named_as_backup"
    expect submit(admin(), "bay", 5, [], ["hill"]).status() == 204
    expect admin().delete("/centers/hill").text_at("code") == "named_by_storm"
    expect admin().delete("/storms/gale").status() == 204
    expect admin().delete("/centers/hill").status() == 204

    // A new center of the same code inherits nothing.
    add_centers(["hill"])
    expect submit(hill, "hill", 5).status() == 401
    bay = admin().get("/centers/bay")
    expect bay.json_at("dispatches_for") == "[]" and bay.json_at("backup_for") == "[]"
  })
}

test "a center can't be deleted while a storm reduces it" {
  with_server(() => {
    set_up_example()
    set_plan("west", 10)
    pose("ice", gale_reducing([("west", 5)]))
    reply = admin().delete("/centers/west")
    expect reply.status() == 409 and reply.text_at("code") == "named_by_storm"

    // It isn't added to `calls`, where it would stay if a planner edited what's shown.
    expect admin().get("/storms/ice").body == gale_reducing([("west", 5)]).json()
    pose("ice", gale)
    expect admin().delete("/centers/west").status() == 204
  })
}

test "when a center is deleted and named as a backup at once, only one of those happens" {
  with_server(() => {
    add_centers(["bay", "hill"])
    bay = add_manager("bay")
    statuses = tasks.map_index(2, i => {
      if i == 0 {
        submit(bay, "bay", 5, ["hill"]).status()
      } else {
        admin().delete("/centers/hill").status()
      }
    })

    is_kept = admin().get("/centers/hill").status() == 200
    expect statuses == if is_kept { [204, 409] } else { [400, 204] }
    expect admin().get("/centers/bay").int_at("backups.size") == Int(is_kept)
  })
}

test "when a center is deleted and reduced at once, only one of those happens" {
  delay = each(0ms, 1ms, 5ms, 1s)
  late = each(0, 1)
  with_server(() => {
    set_up_example()
    set_plan("west", 10)
    statuses = tasks.map_index(2, i => {
      if i == late { wait(delay) }
      if i == 0 {
        admin().put("/storms/ice", gale_reducing([("west", 5)]).json()).status()
      } else {
        admin().delete("/centers/west").status()
      }
    })

    is_kept = admin().get("/centers/west").status() == 200
    expect statuses == if is_kept { [204, 409] } else { [400, 204] }
    expect admin().get("/storms/ice").status() == if is_kept { 200 } else { 404 }
  })
}
