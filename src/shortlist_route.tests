// Shortlists, through the routes.
import json
import random
import tasks
import server/scenarios { Reply, anonymous, wait }
import ./main {
  Posed, add_centers, add_manager, add_planner, admin, ask, awkward_codes, gale_with_upland,
  get_report, outline, outline_steps, pose, refusal, set_plan, set_up_example, storm_of, submit,
  submit_generated, with_server,
}
import ./plans
import ./report { Report }
import ./samples
import ./shortlist { Shortlist }

with scenarios

// Coast and Hill are swamped, and the centers with desks to spare dispatch for neither.
fn set_up_season(max_ring_seconds: Int? = none) {
  add_centers(["coast"])
  set_plan("metro", 30, [], ["coast"])
  set_plan("coast", 10, ["metro"])
  set_plan("hill", 10)
  set_plan("upland", 50)
  set_plan("west", 25)
  pose("gale", Posed { calls: [("coast", 60), ("metro", 30), ("hill", 30)], max_ring_seconds })
}

const two_steps: Text = `{"steps":[`
  + `{"center":"coast","backup":"upland","place":"last","new_dispatch":true,"calls_saved":50,`
  + `"backup_closed_in":[],`
  + `"areas":[{"storm":"gale","area":"coast","unanswered_before":50,"unanswered_after":0}]},`
  + `{"center":"hill","backup":"west","place":"last","new_dispatch":true,"calls_saved":20,`
  + `"backup_closed_in":[],`
  + `"areas":[{"storm":"gale","area":"hill","unanswered_before":20,"unanswered_after":0}]}],`
  + `"storms":[{"storm":"gale","unanswered_before":70,"unanswered_after":0,`
  + `"centers_left_out":["upland","west"]}],`
  + `"stopped_because":"all_answered","centers_without_plans":[]}`

test "a shortlist helps where a report has no advice, changes nothing, and works when it's taken" {
  with_server(() => {
    set_up_season()
    (report, plans) = (get_report("gale"), admin().get("/centers"))
    expect outline(report) == "70 unanswered, no advice"

    reply = add_planner("pat").post("/shortlist", `{"storms": ["gale"], "max_steps": 5}`)
    expect reply.status() == 200 and reply.body == two_steps
    expect get_report("gale").body == report.body
    expect admin().get("/centers").body == plans.body

    expect submit(add_manager("coast"), "coast", 10, ["metro", "upland"]).status() == 204
    expect submit(add_manager("upland"), "upland", 50, [], ["coast"]).status() == 204
    expect get_report("gale").int_at("unanswered") == 20

    set_plan("hill", 10, ["west"])
    set_plan("west", 25, [], ["hill"])
    expect get_report("gale").int_at("unanswered") == 0
    expect ask().body
      == `{"steps":[],"storms":[{"storm":"gale","unanswered_before":0,"unanswered_after":0,`
        + `"centers_left_out":["upland","west"]}],`
        + `"stopped_because":"all_answered","centers_without_plans":[]}`
  })
}

// ## The request

test "a shortlist needs a planner, and a bad request is told which field is wrong" {
  with_server(() => {
    set_up_season()
    body = `{"storms":["gale"],"max_steps":5}`
    expect add_manager("coast").post("/shortlist", body).status() == 403
    expect anonymous().post("/shortlist", body).status() == 401

    for (reply, field) in [
      (ask([]), "storms"),
      (ask(["a", "b", "c", "d", "e", "f"]), "storms"),
      (ask(["Gale"]), "storms[0]"),
      (ask(max_steps: 0), "max_steps"),
      (ask(max_steps: 11), "max_steps"),
      (ask(ruled_out: List.filled(201, ("coast", "hill"))), "ruled_out"),
      (admin().post("/shortlist", `{"storms":["gale"]}`), "max_steps"),
      (admin().post("/shortlist", `{"max_steps":5}`), "storms"),
      (admin().post("/shortlist", body.replace("}", `,"rule_out":[]}`)), "rule_out"),
      (
        admin().post("/shortlist", body.replace("}", `,"ruled_out":[{"center":"hill"}]}`)),
        "ruled_out[0].backup",
      ),
    ] {
      expect reply.status() == 400 and reply.text_at("field") == field
    }

    expect refusal(ask(["gale", "gale"])) == "400 listed_twice storms[1]"
    expect refusal(ask(["nope"])) == "400 unknown_storm storms[0]"
    expect refusal(ask(ruled_out: [("nope", "hill")])) == "400 unknown_center ruled_out[0].center"
    expect refusal(ask(ruled_out: [("west", "hill"), ("hill", "nope")]))
      == "400 unknown_center ruled_out[1].backup"
    expect refusal(ask(ruled_out: [("coast", "coast")])) == "400 own_backup ruled_out[0].backup"

    expect ask(max_steps: 10, ruled_out: List.filled(200, ("coast", "hill"))).body == two_steps
  })
}

test "a request is refused for its first bad storm, and only then for a bad pair" {
  with_server(() => {
    set_up_example()
    own: List<(Text, Text)> = [("bay", "bay")]
    expect refusal(ask(["nope", "nope"], ruled_out: own)) == "400 unknown_storm storms[0]"
    expect refusal(ask(["gale", "gale", "nope"], ruled_out: own)) == "400 listed_twice storms[1]"
    expect refusal(ask(["gale"], ruled_out: own)) == "400 own_backup ruled_out[0].backup"
  })
}

test "a shortlist needs no centers, and names those without plans" {
  with_server(() => {
    pose("gale", Posed {})
    expect outline_steps(ask()) == ["0 left, all_answered"]

    add_centers(["lake", "bay"])
    set_plan("upland", 50)
    pose("gale", Posed { calls: [("bay", 5)] })
    reply = ask()
    expect outline_steps(reply)[0] == "bay to upland, last and dispatching, saves 5"
    expect reply.json_at("centers_without_plans") == `["bay","lake"]`
  })
}

test "a shortlist sees the region at one moment, while a center that it names is deleted" {
  delay = each(0ms, 1ms, 2ms, 5ms, 1s)
  with_server(() => {
    set_up_season()
    set_plan("lake", 0)
    replies = tasks.map_index(2, i => {
      if i == 0 { return ask(ruled_out: [("coast", "lake")]) }
      wait(delay)
      admin().delete("/centers/lake")
    })

    expect replies[1].status() == 204
    with_lake = two_steps.replace(`["upland","west"]`, `["lake","upland","west"]`)
    expect replies[0].body == with_lake or replies[0].text_at("code") == "unknown_center"
  })
}

// ## The steps

test "a shortlist stops at max_steps, unless those steps answer every call" {
  with_server(() => {
    set_up_season()
    expect ask(max_steps: 2).body == two_steps
    expect outline_steps(ask(max_steps: 1))
      == ["coast to upland, last and dispatching, saves 50", "20 left, max_steps"]
  })
}

// Each storm's unanswered calls, before and after the steps.
fn totals(reply: Reply) -> List<(Int, Int)> {
  storms = json.decode<Shortlist>(reply.body).storms
  storms.map(storm => (storm.unanswered_before, storm.unanswered_after))
}

test "a shortlist stops once a step has taken the last spare desks" {
  with_server(() => {
    set_up_example()
    pose("busy", gale_with_upland(calls: 70))
    reply = ask(["busy"])
    expect outline_steps(reply) == ["bay to upland, last, saves 10", "50 left, no_step_helps"]
    expect totals(reply) == [(60, 50)]
  })
}

test "a storm with no spare desk doesn't stop the search in another" {
  with_server(() => {
    set_up_example()
    pose("full", gale_with_upland(calls: 80))
    reply = ask(["full", "gale"])
    expect outline_steps(reply) == ["metro to upland, last, saves 60", "60 left, no_step_helps"]
    expect totals(reply) == [(60, 60), (60, 0)]
  })
}

test "a step goes first if callers would hang up" {
  with_server(() => {
    set_up_season(max_ring_seconds: 30)
    expect outline_steps(ask(max_steps: 1))
      == ["coast to upland, first and dispatching, saves 50", "20 left, max_steps"]
  })
}

test "a pair is ruled out in one direction only" {
  with_server(() => {
    set_up_season()
    expect outline_steps(ask(ruled_out: [("coast", "upland")])) == [
      "coast to west, last and dispatching, saves 25",
      "hill to upland, last and dispatching, saves 20",
      "25 left, no_step_helps",
    ]
    expect ask(ruled_out: [("upland", "coast")]).body == two_steps
  })
}

test "calls may still reach a ruled-out backup through another center's list" {
  with_server(() => {
    set_up_example()
    expect outline_steps(ask(ruled_out: [("bay", "upland"), ("hill", "upland")]))
      == ["metro to upland, last, saves 60", "0 left, all_answered"]
  })
}

test "a backup that the calls skip only has to start dispatching, even on a full list" {
  relays = List.filled_by(each(0, 18), rank => "relay-{rank}")
  with_server(() => {
    set_up_season()
    for code in relays { set_plan(code, 0) }
    var backups: List<Text> = ["metro", "upland"]
    backups.extend(relays)
    set_plan("coast", 10, backups)

    reply = ask()
    expect outline_steps(reply)[0] == "coast to upland, unmoved and dispatching, saves 50"
    expect reply.json_at("steps.0.place") == "null"
  })
}

test "a step without new dispatching wins a tie" {
  with_server(() => {
    set_up_season()
    set_plan("coast", 10, ["metro", "upland"])
    set_plan("west", 50, [], ["coast"])
    expect outline_steps(ask())[0] == "coast to west, last, saves 50"
  })
}

test "a shortlist adds up the storms, and keeps them in the order asked" {
  with_server(() => {
    for (code, capacity) in [("coast", 10), ("east", 50), ("west", 50), ("inland", 30)] {
      set_plan(code, capacity)
    }

    pose("gale", Posed { calls: [("coast", 60)], closed: ["east"] })
    pose("flood", Posed { calls: [("coast", 60)], closed: ["west"] })
    reply = ask(["gale", "flood"])
    expect outline_steps(reply) == [
      "coast to inland, last and dispatching, saves 60",
      "coast to east, last and dispatching, saves 20",
      "coast to west, last and dispatching, saves 20",
      "0 left, all_answered",
    ]

    found = json.decode<Shortlist>(reply.body)
    expect found.steps.map(step => step.backup_closed_in) == [[], ["gale"], ["flood"]]
    expect reply.json_at("steps.0.areas")
      == `[{"storm":"gale","area":"coast","unanswered_before":50,"unanswered_after":20},`
        + `{"storm":"flood","area":"coast","unanswered_before":50,"unanswered_after":20}]`
    expect reply.json_at("steps.1.areas")
      == `[{"storm":"flood","area":"coast","unanswered_before":20,"unanswered_after":0}]`
    expect reply.json_at("steps.2.areas")
      == `[{"storm":"gale","area":"coast","unanswered_before":20,"unanswered_after":0}]`
  })
}

test "a step isn't advised if it would take another area's desks in any of the storms" {
  with_server(() => {
    set_plan("coast", 0)
    add_centers(["hill"])
    set_plan("upland", 50, [], ["hill"])
    set_plan("hill", 0, ["upland"])
    pose("gale", Posed { calls: [("coast", 50)] })
    pose("flood", Posed { calls: [("coast", 10), ("hill", 50)] })
    expect outline_steps(ask(["gale"]))
      == ["coast to upland, last and dispatching, saves 50", "0 left, all_answered"]

    reply = ask(["gale", "flood"])
    expect outline_steps(reply) == ["60 left, no_step_helps"]
    expect reply.json_at("storms")
      == `[{"storm":"gale","unanswered_before":50,"unanswered_after":50,`
        + `"centers_left_out":["hill","upland"]},`
        + `{"storm":"flood","unanswered_before":10,"unanswered_after":10,`
        + `"centers_left_out":["upland"]}]`
  })
}

// ## Generated regions

// Submits the two plans that a step is about, as they're stored but for the step.
fn take_step(step: shortlist.Advice) {
  for code in [step.center, step.backup] {
    var plan = json.decode<plans.Plan>(admin().get("/centers/{code}").body)
    if code == step.center and step.place is some(place) {
      plan.backups.insert(if place is :first { 0 } else { plan.backups.size }, step.backup)
    }

    if code == step.backup and step.new_dispatch { plan.dispatches_for.push(step.center) }
    reply =
      submit(admin(), code, plan.capacity, plan.backups, plan.dispatches_for, plan.ring_seconds)
    expect reply.status() == 204
  }
}

// By storm and area.
fn reported_unanswered(storms: [Text]) -> Map<(Text, Text), Int> {
  Map.of_pairs(storms.flat_map(storm => {
    areas = json.decode<Report>(get_report(storm).body).areas
    areas.map(area => ((storm, area.area), area.unanswered))
  }))
}

test "steps that are taken in order are accepted, and after each the reports are as promised" {
  set_time_limit(120s)
  with_server(() => {
    codes = awkward_codes[..6]
    add_centers(codes)
    var rng = random.new(0), kinds = Set<(Text, Bool)>()
    for seed in 0..200 {
      season = samples.season(u64(seed))
      if season.storms[0].centers.size != codes.size { continue }
      for at, center in season.storms[0].centers {
        submit_generated(codes[at], center, codes, edit rng)
      }

      storms = List.filled_by(season.storms.size, at => "storm-{9 - at}")
      areas = List.filled_by(codes.size, area => area)
      var left_out = Map<Text, List<Text>>()
      for at, storm in season.storms {
        pose(storms[at], storm_of(storm, codes, areas))
        silent = areas.filter(area => storm.centers[area].offered == 0)
        left_out[storms[at]] = silent.map(area => codes[area])
      }

      ruled_out = season.ruled_out.map(((center, backup)) => (codes[center], codes[backup]))
      found = json.decode<Shortlist>(ask(storms, 10, ruled_out).body)
      today = reported_unanswered(storms)
      var promised = copy today
      for step in found.steps {
        expect not ruled_out.has((step.center, step.backup))
        for change in step.areas {
          key = (change.storm, change.area)
          expect promised.get(key) == change.unanswered_before
          expect change.unanswered_after < change.unanswered_before
          promised[key] = change.unanswered_after
        }

        take_step(step)
        expect reported_unanswered(storms) == promised
        kinds.add((step.place?.name else "", step.new_dispatch))
      }

      expect found.storms == storms.map(storm => shortlist.StormChange {
        storm,
        unanswered_before: codes.sum(area => today[(storm, area)]),
        unanswered_after: codes.sum(area => promised[(storm, area)]),
        centers_left_out: left_out[storm],
      })
    }

    expect kinds.size == 5
  })
}
