// A storm's report, through the routes.
import json
import random
import server/scenarios { Reply }
import ./main {
  Posed, add_centers, add_manager, admin, awkward_codes, get_report, outline, pose, set_plan,
  set_up_example, storm_of, submit, submit_generated, with_server,
}
import ./report { Report }
import ./samples
import ./scenario { Center, Scenario }

with scenarios

test "a report exposes a shared backup, and its advice works when it's taken" {
  with_server(() => {
    set_up_example()

    // Lake has no plan, so it doesn't dispatch for Hill, whose calls skip it.
    add_centers(["lake"])
    set_plan("hill", 30, ["lake", "metro"], ring_seconds: 15)

    before = get_report("gale")
    expect before.int_at("offered") == 210
    expect before.int_at("answered") == 150 and before.int_at("unanswered") == 60
    expect before.json_at("centers_without_plans") == `["lake"]`
    expect before.json_at("areas.1.hops.1")
      == `{"round":1,"center":"metro","ring_seconds":15,"arrived":20,"answered":5}`
    expect before.text_at("areas.1.unanswered_because") == "no_backup_left"
    expect before.json_at("shared_backups.0.areas") == `["bay","hill"]`
    expect before.text_at("best_agreement.center") == "metro"
    expect before.text_at("best_agreement.backup") == "upland"
    expect before.text_at("best_agreement.place") == "last"
    expect before.json_at("best_agreement.backup_is_closed") == "false"
    expect before.int_at("best_agreement.calls_saved") == 60

    expect submit(add_manager("metro"), "metro", 100, ["upland"], ["bay", "hill"]).status() == 204
    after = get_report("gale")
    expect after.int_at("unanswered") == 0 and after.json_at("best_agreement") == "null"
  })
}

test "each part of a report has its figures under the right names" {
  with_server(() => {
    set_up_example()
    add_centers(["lake"])
    reply = get_report("gale")
    expect reply.text_at("storm") == "gale"
    expect reply.json_at("best_agreement.areas.1")
      == `{"area":"hill","unanswered_before":15,"unanswered_after":0}`
    expect reply.json_at("shared_backups.0")
      == `{"center":"metro","areas":["bay","hill"],"room_after_own_calls":20,`
        + `"arrived":80,"turned_away":60}`
    expect reply.json_at("areas.4")
      == `{"area":"upland","offered":20,"answered":20,"unanswered":0,`
        + `"hops":[{"round":0,"center":"upland","ring_seconds":0,"arrived":20,"answered":20}]}`
    expect reply.json_at("centers.3")
      == `{"center":"metro","is_closed":false,"capacity":100,"own_calls":80,"overflow_calls":20,`
        + `"spare":0}`
  })
}

test "a storm's ringing limit reaches its report" {
  with_server(() => {
    set_up_example()
    pose("squall", Posed { calls: [("bay", 45)], max_ring_seconds: 14 })
    reply = get_report("squall")
    expect reply.int_at("unanswered") == 5
    expect reply.text_at("areas.0.unanswered_because") == "rang_too_long"
  })
}

test "of equal areas that share a center's last desks, the last by code gets the odd one" {
  with_server(() => {
    areas: List<Text> = ["a", "b", "c"]
    add_centers(areas)
    set_plan("hub", 10, [], areas)
    for code in areas { set_plan(code, 0, ["hub"]) }
    pose("gale", Posed { calls: areas.map(area => (area, 5)) })

    found = json.decode<Report>(get_report("gale").body)
    expect found.areas.map(area => area.answered) == [3, 3, 4, 0]
  })
}

test "a report needs a storm, but no centers" {
  with_server(() => {
    expect get_report("calm").status() == 404
    expect admin().put("/storms/calm", `{"name":"Calm","calls":{}}`).status() == 204
    expect get_report("calm").int_at("offered") == 0
  })
}

// ## Where a backup goes

// Coast's callers ring at Metro, which is full, and would hang up before they got any further.
fn set_up_coast() {
  add_centers(["coast"])
  set_plan("metro", 30, [], ["coast"])
  set_plan("upland", 50, [], ["coast"])
  set_plan("coast", 10, ["metro"])
}

const surge = Posed { calls: [("coast", 60), ("metro", 30)], max_ring_seconds: 30 }

fn report_on_storm(storm: Posed = surge) -> Reply {
  pose("surge", storm)
  get_report("surge")
}

test "a backup is advised first if callers would hang up, and that works when it's taken" {
  with_server(() => {
    set_up_coast()
    before = report_on_storm()
    expect before.int_at("unanswered") == 50
    expect before.json_at("best_agreement")
      == `{"center":"coast","backup":"upland","place":"first","backup_is_closed":false,`
        + `"calls_saved":50,"areas":[{"area":"coast","unanswered_before":50,"unanswered_after":0}]}`

    expect submit(add_manager("coast"), "coast", 10, ["upland", "metro"]).status() == 204
    expect outline(report_on_storm()) == "0 unanswered, no advice"
  })
}

test "a backup goes last if that saves as many calls, though they ring for longer" {
  with_server(() => {
    set_up_coast()
    reply = report_on_storm(Posed { ..surge, max_ring_seconds: 40 })
    expect outline(reply) == "50 unanswered, coast adds upland last to save 50"
  })
}

test "the advice counts the loss of a backup that's pushed past the ringing limit" {
  with_server(() => {
    set_up_coast()
    storm = Posed { ..surge, calls: [("coast", 60), ("metro", 10)] }
    set_plan("upland", 35, [], ["coast"])
    expect outline(report_on_storm(storm)) == "30 unanswered, coast adds upland first to save 15"
    set_plan("upland", 20, [], ["coast"])
    expect outline(report_on_storm(storm)) == "30 unanswered, no advice"
  })
}

test "a backup that's already on the list isn't moved to the front" {
  with_server(() => {
    set_up_coast()
    set_plan("coast", 10, ["metro", "upland"])
    expect outline(report_on_storm()) == "50 unanswered, no advice"
  })
}

test "the advice counts the desks that going first takes from another area" {
  with_server(() => {
    set_up_coast()
    set_plan("hill", 0, ["upland"])
    set_plan("vale", 0)
    set_plan("west", 35, [], ["vale"])
    set_plan("upland", 50, [], ["coast", "hill"])

    reply = report_on_storm(Posed { ..surge, calls: surge.calls + [("hill", 10), ("vale", 35)] })
    expect outline(reply) == "85 unanswered, coast adds upland first to save 40"
    expect reply.json_at("best_agreement.areas")
      == `[{"area":"coast","unanswered_before":50,"unanswered_after":9},`
        + `{"area":"hill","unanswered_before":0,"unanswered_after":1}]`
  })
}

test "a center whose list is full isn't advised to add to it" {
  with_server(() => {
    listed = List.filled_by(20, rank => "relay-{rank.zero_pad(2)}")
    add_centers(["bay"])
    for code in listed { set_plan(code, 0, [], ["bay"]) }
    set_plan("bay", 0, listed)
    set_plan("upland", 50, [], ["bay"])
    pose("gale", Posed { calls: [("bay", 50)] })

    // Bay can't name Upland, but one of its backups can.
    expect submit(admin(), "bay", 0, listed + ["upland"]).status() == 400
    reply = get_report("gale")
    expect reply.text_at("best_agreement.center") == "relay-00"
    expect reply.text_at("best_agreement.backup") == "upland"
    expect reply.int_at("best_agreement.calls_saved") == 50
  })
}

test "a full list gets no new first backup, but one with a place left does" {
  with_server(() => {
    set_up_coast()
    relays = List.filled_by(19, rank => "relay-{rank}")
    for code in relays { set_plan(code, 0, [], ["coast"]) }
    var backups: List<Text> = ["metro"]
    backups.append(relays)
    set_plan("coast", 10, backups)
    expect outline(report_on_storm()) == "50 unanswered, no advice"

    set_plan("coast", 10, backups[..19])
    expect outline(report_on_storm()) == "50 unanswered, coast adds upland first to save 50"
  })
}

test "advice that names a closed center says so" {
  with_server(() => {
    set_plan("coast", 10)
    for code in ["east", "west"] { set_plan(code, 25, [], ["coast"]) }
    set_plan("hub", 99, ["east", "west"], ["coast"])

    reply = report_on_storm(Posed { calls: [("coast", 60)], closed: ["hub"] })
    expect reply.json_at("best_agreement")
      == `{"center":"coast","backup":"hub","place":"last","backup_is_closed":true,`
        + `"calls_saved":50,"areas":[{"area":"coast","unanswered_before":50,"unanswered_after":0}]}`
  })
}

// ## Generated regions

// What a center that hasn't submitted a plan counts as.
fn without_plan(center: Center, own: Int, size: Int) -> Center {
  dispatches_for = List.filled_by(size, area => area == own)
  Center { ..center, capacity: 0, ring_seconds: 15, backups: [], dispatches_for }
}

test "a region that's entered through the routes gets the report that it would in memory" (
  seed: u64,
) {
  set_time_limit(120s)
  with_server(() => {
    var rng = random.new(seed)
    var scenario =
      samples.generated(rng.next(), samples.Limits { centers: awkward_codes.size, backups: 5 })
    size = scenario.centers.size
    codes = awkward_codes[..size]
    var order = List.filled_by(size, at => at)
    rng.shuffle(edit order)
    add_centers(order.map(at => codes[at]))

    // Nothing may be left of an earlier plan or storm, or leak in from another storm.
    other = Scenario { centers: scenario.centers.reversed(), max_ring_seconds: 1 }
    for code in ["gale", "other"] { pose(code, storm_of(other, codes, order)) }
    pose("gale", storm_of(scenario, codes, order))

    var unplanned = List<Text>()
    for at in order {
      if rng.below(6) == 0 {
        scenario.centers[at] = without_plan(scenario.centers[at], at, size)
        unplanned.push(codes[at])
        continue
      }

      others = codes.filter(code => code != codes[at])
      expect submit(admin(), codes[at], 99, others, codes).status() == 204
      submit_generated(codes[at], scenario.centers[at], codes, edit rng)
    }

    reply = get_report("gale")
    expect json.decode<Report>(reply.body) == report.of(scenario, codes)
    expect reply.json_at("centers_without_plans") == json.encode(unplanned.sorted())
  })
}

test "advice that's taken is accepted, and saves exactly the calls that it says" {
  set_time_limit(120s)
  with_server(() => {
    codes = samples.codes[..6]
    add_centers(codes)
    var rng = random.new(0), places = List<Text>()
    for seed in 0..200 {
      scenario = samples.generated(u64(seed))
      if scenario.centers.size != codes.size { continue }
      for at, center in scenario.centers { submit_generated(codes[at], center, codes, edit rng) }

      pose("gale", storm_of(scenario, codes, List.filled_by(codes.size, at => at)))
      before = json.decode<Report>(get_report("gale").body)
      advice = before.best_agreement else continue
      places.push(advice.place.name)

      at = codes.find(advice.center) else panic("the advice names a center")
      backup = codes.find(advice.backup) else panic("the advice names a backup")
      var center = copy scenario.centers[at]
      center.backups.insert(if advice.place is :first { 0 } else { center.backups.size }, backup)
      submit_generated(advice.center, center, codes, edit rng)
      expect get_report("gale").int_at("unanswered") == before.unanswered - advice.calls_saved
    }

    expect places.has("first") and places.has("last")
  })
}
