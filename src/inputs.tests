// What reports and shortlists make of a stored storm's figures, through the routes.
import json
import random
import server/scenarios { Reply }
import ./main {
  Posed, add_centers, admin, ask, awkward_codes, gale_reducing, gale_with_upland, get_report,
  outline, outline_steps, pose, set_plan, set_up_example, with_server,
}
import ./report { Report }

with scenarios

// ## Short-handed centers

// Bay's, Hill's, Metro's and Upland's.
fn unanswered_by_area(reply: Reply) -> List<Int> {
  json.decode<Report>(reply.body).areas.map(area => area.unanswered)
}

test "a reduced center has less room for overflow, and no plan or other storm changes" {
  with_server(() => {
    set_up_example()
    (gale_before, plans) = (get_report("gale"), admin().get("/centers"))
    pose("ice", gale_reducing([("metro", 90)]))

    reply = get_report("ice")
    expect reply.int_at("unanswered") == 70 and unanswered_by_area(reply) == [53, 17, 0, 0]
    expect reply.json_at("centers.2")
      == `{"center":"metro","is_closed":false,"capacity":100,"reduced_to":90,"own_calls":80,`
        + `"overflow_calls":10,"spare":0}`
    expect reply.body.count("reduced_to") == 1
    expect reply.json_at("shared_backups")
      == `[{"center":"metro","areas":["bay","hill"],"room_after_own_calls":10,`
        + `"arrived":80,"turned_away":70}]`

    expect gale_before.int_at("unanswered") == 60
    expect get_report("gale").body == gale_before.body
    expect admin().get("/centers").body == plans.body
  })
}

test "a center that's reduced below its own calls answers no overflow" {
  with_server(() => {
    set_up_example()
    pose("ice", gale_reducing([("metro", 50)]))
    reply = get_report("ice")
    expect reply.int_at("unanswered") == 110 and unanswered_by_area(reply) == [60, 20, 30, 0]
    expect reply.int_at("centers.2.own_calls") == 50
    expect reply.int_at("centers.2.overflow_calls") == 0
  })
}

test "the advice only counts on the desks that a reduced backup has left" {
  with_server(() => {
    set_up_example()
    pose("ice", gale_reducing([("upland", 45)]))
    reply = get_report("ice")
    expect outline(reply) == "60 unanswered, bay adds upland last to save 25"
    expect reply.int_at("centers.3.spare") == 25

    pose("ice", gale_reducing([("upland", 0)]))
    emptied = get_report("ice")
    expect outline(emptied) == "80 unanswered, no advice"
    expect unanswered_by_area(emptied) == [45, 15, 0, 20]
    expect emptied.json_at("centers.3")
      == `{"center":"upland","is_closed":false,"capacity":80,"reduced_to":0,"own_calls":0,`
        + `"overflow_calls":0,"spare":0}`
  })
}

test "a reduction doesn't open a closed center, or add desks to a plan" {
  with_server(() => {
    set_up_example()
    pose("ice", gale_reducing([("bay", 30), ("metro", 150)]))
    reply = get_report("ice")
    expect outline(reply) == "60 unanswered, metro adds upland last to save 60"
    expect reply.json_at("centers.0")
      == `{"center":"bay","is_closed":true,"capacity":40,"reduced_to":30,"own_calls":0,`
        + `"overflow_calls":0,"spare":0}`
    expect reply.json_at("centers.2")
      == `{"center":"metro","is_closed":false,"capacity":100,"reduced_to":150,"own_calls":80,`
        + `"overflow_calls":20,"spare":0}`

    // The figure begins to count once the plan has more.
    set_plan("metro", 200, [], ["bay", "hill"])
    expect get_report("ice").int_at("unanswered") == 10
  })
}

test "a shortlist only counts a reduction in its own storm" {
  with_server(() => {
    set_up_example()
    pose("ice", gale_reducing([("upland", 45)]))
    expect ask(["gale", "ice"], 1).body
      == `{"steps":[`
        + `{"center":"metro","backup":"upland","place":"last","new_dispatch":false,"calls_saved":85,`
        + `"backup_closed_in":[],"areas":[`
        + `{"storm":"gale","area":"bay","unanswered_before":45,"unanswered_after":0},`
        + `{"storm":"gale","area":"hill","unanswered_before":15,"unanswered_after":0},`
        + `{"storm":"ice","area":"bay","unanswered_before":45,"unanswered_after":27},`
        + `{"storm":"ice","area":"hill","unanswered_before":15,"unanswered_after":8}]}],`
        + `"storms":[`
        + `{"storm":"gale","unanswered_before":60,"unanswered_after":0,"centers_left_out":[]},`
        + `{"storm":"ice","unanswered_before":60,"unanswered_after":35,"centers_left_out":[]}],`
        + `"stopped_because":"max_steps","centers_without_plans":[]}`
    expect outline_steps(ask(["ice", "gale"], 1))
      == ["metro to upland, last, saves 85", "35 left, max_steps"]
  })
}

test "a backup that's reduced to 0 isn't called closed, in a report or a shortlist" {
  with_server(() => {
    set_plan("coast", 10)
    for code in ["east", "west"] { set_plan(code, 25, [], ["coast"]) }
    set_plan("hub", 99, ["east", "west"], ["coast"])
    pose("ice", Posed { calls: [("coast", 60)], reduced_to: [("hub", 0)] })

    reply = get_report("ice")
    expect outline(reply) == "50 unanswered, coast adds hub last to save 50"
    expect reply.json_at("best_agreement.backup_is_closed") == "false"

    listed = ask(["ice"])
    expect outline_steps(listed) == ["coast to hub, last, saves 50", "0 left, all_answered"]
    expect listed.json_at("steps.0.backup_closed_in") == "[]"
  })
}

// ## Centers that a storm leaves out

test "a report and a shortlist name a center that was added after the storm was posed" {
  with_server(() => {
    set_up_example()
    busy = gale_with_upland(calls: 80)
    pose("busy", busy)
    before = get_report("busy")
    expect outline(before) == "60 unanswered, no advice"
    expect before.json_at("centers_left_out") == "[]"

    set_plan("west", 100, [], ["bay", "hill"])
    after = get_report("busy")
    expect outline(after) == "60 unanswered, metro adds west last to save 60"
    expect after.json_at("centers_left_out") == `["west"]`

    pose("full", Posed { ..busy, calls: busy.calls + [("west", 100)] })
    listed = ask(["busy", "full"], 1)
    expect outline_steps(listed) == ["metro to west, last, saves 60", "60 left, max_steps"]
    expect listed.json_at("storms")
      == `[{"storm":"busy","unanswered_before":60,"unanswered_after":0,`
        + `"centers_left_out":["west"]},`
        + `{"storm":"full","unanswered_before":60,"unanswered_after":60,"centers_left_out":[]}]`

    pose("busy", Posed { ..busy, calls: busy.calls + [("west", 0)] })
    idle = get_report("busy")
    expect outline(idle) == outline(after) and idle.json_at("centers_left_out") == "[]"
  })
}

test "a center that's only closed or reduced is left out, but the storm still names it" {
  with_server(() => {
    set_up_example()
    ice = Posed {
      calls: [("hill", 50), ("metro", 80)],
      closed: ["bay"],
      reduced_to: [("upland", 45)],
    }

    pose("ice", ice)
    expect admin().get("/storms/ice").body == ice.json()

    reply = get_report("ice")
    expect reply.int_at("offered") == 130 and reply.int_at("unanswered") == 0
    expect reply.json_at("centers_left_out") == `["bay","upland"]`

    expect admin().delete("/storms/gale").status() == 204
    refusal = admin().delete("/centers/bay")
    expect refusal.status() == 409 and refusal.text_at("code") == "named_by_storm"
  })
}

// Each center may be closed, and its calls and its reduction may each be left out, 0 or more.
fn draw_storm(centers: [Text], edit rng: random.Rng) -> Posed {
  figures: List<Int?> = [none, 0, 7]
  var storm = Posed {}
  for code in centers {
    if figures[rng.below(3)] is some(calls) { storm.calls.push((code, calls)) }
    if rng.below(2) == 0 { storm.closed.push(code) }
    if figures[rng.below(3)] is some(left) { storm.reduced_to.push((code, left)) }
  }

  storm
}

// Centers are added in any order, and after each, one of the storms is posed again.
test "a center's calls are either the planner's figure, or it's named as left out" (seed: u64) {
  set_time_limit(120s)
  with_server(() => {
    var rng = random.new(seed), codes = copy awkward_codes
    rng.shuffle(edit codes)
    storms: List<Text> = ["surge", "gale"]
    var said = storms.map(_ => Posed {})
    for storm in storms { pose(storm, Posed {}) }

    for at, added in codes {
      if rng.below(2) == 0 { add_centers([added]) } else { set_plan(added, 5) }
      centers = codes[..at + 1].sorted()
      posed = rng.below(2)
      said[posed] = draw_storm(centers, edit rng)
      pose(storms[posed], said[posed])

      listed = ask(storms, 1)
      for which, storm in storms {
        reply = get_report(storm)
        var left_out = List<Text>()
        for area, code in centers {
          given = Map.of_pairs(said[which].calls).get(code)
          if given is none { left_out.push(code) }
          expect reply.int_at("areas.{area}.offered") == (given else 0)
        }

        expect reply.json_at("centers_left_out") == json.encode(left_out)
        expect listed.json_at("storms.{which}.centers_left_out") == json.encode(left_out)
      }
    }
  })
}
