// Submitting plans and reading them back, through the routes.
import random
import tasks
import server/scenarios { TestClient }
import ./main {
  add_centers, add_manager, admin, get_report, refusal, set_plan, set_up_example, submit,
  with_server, with_stored_rows,
}

with scenarios

test "a plan keeps its backups in order, and replaces the last one" {
  with_server(() => {
    add_centers(["bay", "hill", "metro"])
    bay = add_manager("bay")
    expect bay.get("/centers/bay").json_at("submitted_at") == "null"

    expect submit(bay, "bay", 40, ["metro", "hill"], ["hill", "bay"]).status() == 204
    expect admin().put("/centers/bay", `{"name":"Bay County"}`).status() == 204
    plan = bay.get("/centers/bay")
    expect plan.text_at("name") == "Bay County" and plan.int_at("capacity") == 40
    expect plan.json_at("backups") == `["metro","hill"]`
    expect plan.json_at("dispatches_for") == `["hill"]`
    expect bay.get("/centers").json_at("items.2.backup_for") == `["bay"]`

    expect submit(bay, "bay", 0, ["hill"]).status() == 204
    expect bay.get("/centers/bay").json_at("backups") == `["hill"]`
    expect bay.get("/centers/bay").json_at("dispatches_for") == "[]"
  })
}

test "a bad plan is refused, and changes nothing" {
  with_server(() => {
    add_centers(["bay", "hill"])
    expect submit(admin(), "bay", 5, ["hill"]).status() == 204
    before = admin().get("/centers").body

    expect submit(admin(), "bay", -1).text_at("field") == "capacity"
    expect submit(admin(), "bay", 10_000_001).text_at("field") == "capacity"
    expect submit(admin(), "bay", 9, ["hill", "lake"]).text_at("field") == "backups[1]"
    expect submit(admin(), "bay", 9, ["hill", "hill"]).text_at("code") == "listed_twice"
    expect submit(admin(), "bay", 9, ["bay"]).text_at("code") == "own_backup"
    expect submit(admin(), "bay", 9, [], ["lake"]).text_at("code") == "unknown_center"
    expect admin().get("/centers").body == before
  })
}

test "a plan's lists are checked item by item, before it's told that it's its own backup" {
  with_server(() => {
    set_up_example()
    own = submit(admin(), "bay", 40, ["bay"])
    expect own.status() == 400 and own.text_at("code") == "own_backup"
    expect not own.body.contains(`"field"`)

    expect refusal(submit(admin(), "bay", 40, ["bay", "nope"])) == "400 unknown_center backups[1]"
    expect refusal(submit(admin(), "bay", 40, [], ["hill", "hill"]))
      == "400 listed_twice dispatches_for[1]"
  })
}

test "plans that are submitted at once aren't mixed" {
  with_server(() => {
    add_centers(["bay", "hill", "metro"])
    clients = [add_manager("bay"), admin()]
    others: List<Text> = ["hill", "metro"]
    statuses =
      tasks.map_index(2, i => submit(clients[i], "bay", i, [others[i]], [others[i]]).status())
    expect statuses == [204, 204]

    plan = admin().get("/centers/bay")
    expected = json.encode([others[plan.int_at("capacity")]])
    expect plan.json_at("backups") == expected and plan.json_at("dispatches_for") == expected
  })
}

// ## Submitting with a tag

fn tag_of(center: Str) -> Text { admin().get("/centers/{center}").header("etag") }

// Returns the status. The rest of Metro's plan is as in the example.
fn submit_metro(client: TestClient, capacity: Int, backups: [Text] = []) -> Int {
  submit(client, "metro", capacity, backups, ["bay", "hill"]).status()
}

fn with_tag(client: TestClient, tag: Str) -> TestClient { client.with_header("if-match", tag) }

test "taking the advice doesn't undo a change that a manager made after the plan was read" {
  with_server(() => {
    set_up_example()
    kept = tag_of("metro")
    expect submit_metro(add_manager("metro"), 50) == 204

    expect submit_metro(with_tag(admin(), kept), 100, ["upland"]) == 412
    plan = admin().get("/centers/metro")
    expect plan.int_at("capacity") == 50 and plan.json_at("backups") == "[]"
    expect get_report("gale").int_at("unanswered") == 110

    expect submit_metro(with_tag(admin(), plan.header("etag")), 50, ["upland"]) == 204
    expect get_report("gale").int_at("unanswered") == 50
  })
}

test "a tag that was never given is refused, and changes nothing" {
  with_server(() => {
    set_up_example()
    before = admin().get("/centers").body

    // The space arrives as an empty header. Given "", the test's client would send none.
    for tag in [`"nonsense"`, "nonsense", `""`, `"0"`, `"1"`, " ", ",", "W/{tag_of("metro")}"] {
      expect submit_metro(with_tag(admin(), tag), 7) == 412
    }

    expect admin().get("/centers").body == before
  })
}

test "a malformed plan or an unknown center is refused before the tag, and doesn't use it up" {
  with_server(() => {
    set_up_example()
    stale = with_tag(admin(), `"nonsense"`)
    expect submit(stale, "bay", -1).status() == 400
    expect submit(stale, "nope", 40).status() == 404

    current = with_tag(admin(), tag_of("bay"))
    expect submit(current, "bay", 40, ["nope"]).status() == 400
    expect submit(current, "bay", 40, ["metro"]).status() == 204
  })
}

test "of ten submissions that arrive at once with the same tag, just one is accepted" {
  with_server(() => {
    set_up_example()
    kept = tag_of("metro")
    expect admin().put("/centers/metro", `{"name":"Metro City"}`).status() == 204
    set_plan("upland", 80, ["metro"], ["bay", "hill"])

    bay = add_manager("bay")
    for tag in [kept[..], `"nonsense"`] { expect submit_metro(with_tag(bay, tag), 7) == 403 }

    statuses = tasks.map_index(10, capacity => submit_metro(with_tag(admin(), kept), capacity))
    expect statuses.count(status => status == 412) == 9
    expect statuses.find(204) == admin().get("/centers/metro").int_at("capacity")
  })
}

test "deleting a center ends the tags of the plans that dispatched for it, and of no others" {
  with_server(() => {
    set_up_example()
    set_plan("west", 5, ["metro"])
    set_plan("upland", 80, [], ["west"])
    (metro, upland) = (tag_of("metro"), tag_of("upland"))
    expect admin().delete("/centers/west").status() == 204

    expect submit(with_tag(admin(), upland), "upland", 80, [], ["west"]).status() == 412
    expect submit_metro(with_tag(admin(), metro), 100) == 204
  })
}

test "a tag only stops a submission, and only from If-Match" {
  with_server(() => {
    set_up_example()
    cached = admin().with_header("if-none-match", tag_of("metro"))
    expect admin().put("/centers/metro", `{"name":"Metro City"}`).status() == 204
    expect cached.get("/centers/metro").text_at("name") == "Metro City"
    expect submit_metro(cached, 90) == 204
  })
}

test "If-Match may list several tags, or be a star that matches any plan" {
  with_server(() => {
    set_up_example()
    expect submit_metro(with_tag(admin(), "{tag_of("bay")}, {tag_of("metro")}"), 90) == 204
    expect submit_metro(with_tag(admin(), "*"), 80) == 204
  })
}

test "each center from before there were tags has its own" {
  inserts: List<Sql> = ["insert into center (code, name) values ('bay', 'Bay'), ('hill', 'Hill')"]
  with_stored_rows(:before_tags, inserts, () => {
    expect admin().get("/centers/bay").body
      == `{"code":"bay","name":"Bay","submitted_at":null,"capacity":0,"ring_seconds":15,`
        + `"backups":[],"dispatches_for":[],"backup_for":[]}`

    reader = with_tag(admin(), tag_of("bay"))
    expect submit(reader, "hill", 5).status() == 412
    expect submit(reader, "bay", 5).status() == 204
    expect submit(reader, "bay", 5).text_at("code") == "plan_changed"
  })
}

// What someone who read a center would go by. `edition` counts the plans that its code has had.
data Seen { center: Text, edition: Int, plan: List<Text> }

fn see(center: Str, editions: Map<Text, Int>) -> Seen {
  reply = admin().get("/centers/{center}")
  plan = ["capacity", "ring_seconds", "backups", "dispatches_for"].map(name => reply.json_at(name))
  Seen { center, edition: editions[center], plan }
}

// There are so few different plans that one is often submitted again unchanged.
test "a tag is accepted just while its plan is as it was read, whatever else happens" (seed: u64) {
  set_time_limit(120s)
  with_server(() => {
    codes: List<Text> = ["bay", "hill", "metro"]
    add_centers(codes)
    var rng = random.new(seed), editions = Map.of(codes, code => (code, 0))
    var tags = List<(Text, Seen)>()
    for turn in 0..30 {
      at = rng.below(3)
      (center, next) = (codes[at], codes[(at + 1) % 3])
      backups: List<Text> = if rng.below(3) == 0 { [next] } else { [] }
      areas: List<Text> = if rng.below(3) == 0 { [] } else { [next] }
      tags.push((tag_of(center), see(center, editions)))

      match rng.below(6) {
        0 => {
          expect submit(admin(), center, 5, backups, areas).status() == 204
          editions[center] += 1
        }
        1 => expect admin().put("/centers/{center}", `{"name":"` + "{turn}" + `"}`).status() == 204
        2 => if admin().delete("/centers/{center}").status() == 204 {
          add_centers([center])
          editions[center] += 1
        }
        else => {
          // One of the last few tags, which may be another center's, from up to three callers.
          recent = tags.filter(((_, of)) => of.center == center or turn % 5 == 0).last_items(3)
          (tag, seen) = recent[rng.below(recent.size)]
          is_current = seen == see(center, editions)
          before = admin().get("/centers").body
          statuses = tasks.map_index(1 + rng.below(3), _ => {
            submit(with_tag(admin(), tag), center, 5, backups, areas).status()
          })

          expect statuses.all(status => status is 204 | 412)
          expect statuses.count(status => status == 204) == Int(is_current)
          if is_current {
            editions[center] += 1
          } else {
            expect admin().get("/centers").body == before
          }
        }
      }
    }
  })
}
