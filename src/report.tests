import ./model
import ./samples { center }

test "a report follows an area's calls, and adds each center's ringing time" {
  centers: List<Center> = [
    Center { ..center(capacity: 10, offered: 30, backups: [1]), ring_seconds: 15 },
    center(capacity: 99, backups: [2], is_closed: true),
    center(capacity: 9, offered: 2),
  ]
  found = of(Scenario { centers }, samples.codes)

  expect (found.offered, found.answered, found.unanswered) == (32, 19, 13)
  expect found.areas[0].hops == [
    Hop { round: 0, center: "a", ring_seconds: 0, arrived: 30, answered: 10 },
    Hop { round: 1, center: "b", ring_seconds: 15, arrived: 20, answered: 0 },
    Hop { round: 2, center: "c", ring_seconds: 25, arrived: 20, answered: 7 },
  ]
  expect found.areas[1].hops.is_empty()
  expect found.centers[2] == Load {
    center: "c",
    is_closed: false,
    capacity: 9,
    own_calls: 2,
    overflow_calls: 7,
    spare: 0,
  }
}

test "a report says why calls went unanswered" {
  centers: List<Center> = [
    center(offered: 5, backups: [1]),
    center(offered: 5, backups: [2]),
    center(capacity: 1, offered: 1),
  ]
  areas = of(Scenario { centers, max_ring_seconds: 10 }, samples.codes).areas

  expect areas[0].unanswered_because == :rang_too_long
  expect areas[1].unanswered_because == :no_backup_left
  expect areas[2].unanswered_because is none
}

test "backups that several areas lean on are listed, with the worst first" {
  centers: List<Center> = [
    center(offered: 30, backups: [3]),
    center(offered: 10, backups: [3]),
    center(capacity: 12),
    center(capacity: 25, offered: 5, backups: [2, 4]),
    center(capacity: 1, offered: 1, not_for: [1]),
  ]
  expect of(Scenario { centers }, samples.codes).shared_backups == [
    SharedBackup {
      center: "d",
      areas: ["a", "b"],
      room_after_own_calls: 20,
      arrived: 40,
      turned_away: 20,
    },
    SharedBackup {
      center: "c",
      areas: ["a", "b"],
      room_after_own_calls: 12,
      arrived: 20,
      turned_away: 8,
    },
  ]
}

test "the advice shows an area that the agreement would leave worse off" {
  centers: List<Center> = [
    center(offered: 20),
    center(offered: 4, backups: [2]),
    center(capacity: 6, backups: [3]),
    center(capacity: 15, not_for: [1]),
  ]
  expect of(Scenario { centers }, samples.codes).best_agreement == Advice {
    center: "a",
    backup: "c",
    place: :last,
    backup_is_closed: false,
    calls_saved: 17,
    areas: [
      AreaChange { area: "a", unanswered_before: 20, unanswered_after: 0 },
      AreaChange { area: "b", unanswered_before: 0, unanswered_after: 3 },
    ],
  }
}

fn compare_calls_with_model(found: Report, scenario: Scenario) {
  calls = model.follow_calls(scenario)

  for at, area in found.areas {
    own = calls.filter(call => call.area == at)
    expect area.answered == own.count(call => call.fate is :answered)
    expect (area.unanswered_because == :rang_too_long) == own.any(call => call.fate is :hung_up)
    expect (area.unanswered_because == :no_backup_left) == own.any(call => call.fate is :stranded)
    expect area.hops.sum(hop => hop.arrived) == own.sum(call => call.tried.size)

    for round, hop in area.hops {
      arrived = own.filter(call => call.tried.size > round)
      ended = arrived.filter(call => call.tried.size == round + 1)
      expect hop.round == round and hop.arrived == arrived.size
      expect hop.answered == ended.count(call => call.fate is :answered)
      expect arrived.all(call => samples.codes[call.tried[round]] == hop.center)
      expect ended.all(call => call.seconds == hop.ring_seconds)
    }
  }

  for at, load in found.centers {
    answered = calls.filter(call => call.fate is :answered and call.tried.last() == at)
    expect load.own_calls == answered.count(call => call.area == at)
    expect load.overflow_calls == answered.count(call => call.area != at)
  }

  var shared = List<SharedBackup>()
  for at, center in scenario.centers {
    visitors = calls.filter(call => call.area != at and call.tried.has(at))
    areas = Set.of(visitors.map(call => call.area)).keys()
    if areas.size < 2 { continue }
    shared.push(SharedBackup {
      center: samples.codes[at],
      areas: areas.map(area => samples.codes[area]),
      room_after_own_calls: if center.is_closed {
        0
      } else {
        max(min(center.capacity, center.reduced_to else center.capacity) - center.offered, 0)
      },
      arrived: visitors.size,
      turned_away: visitors.count(call => call.fate is not :answered or call.tried.last() != at),
    })
  }

  expect found.shared_backups
    == shared.sorted_by(backup => (-backup.turned_away, backup.center[..]))
}

fn compare_advice_with_model(found: Report, scenario: Scenario) {
  expect found.best_agreement.map(advice => Advice { ..advice, areas: [] })
    == model.best_agreement(scenario).map(best => Advice {
      center: samples.codes[best.center],
      backup: samples.codes[best.backup],
      place: if best.goes_first { :first } else { :last },
      backup_is_closed: scenario.centers[best.backup].is_closed,
      calls_saved: best.calls_saved,
      areas: [],
    })
}

test "reports agree with a model that follows each call, and tries every agreement" {
  set_time_limit(120s)
  var first = 0, closed = 0, reduced = 0
  for seed in 0..3000 {
    scenario = samples.generated(u64(seed))
    found = of(scenario, samples.codes)
    compare_calls_with_model(found, scenario)
    compare_advice_with_model(found, scenario)

    advice = found.best_agreement else continue
    if advice.place is :first { first += 1 }
    if advice.backup_is_closed { closed += 1 }
    backup = found.centers.first_where(load => load.center == advice.backup)
      else panic("the advice names a center")
    if backup.reduced_to is some(left) and left < backup.capacity { reduced += 1 }
  }

  // The rarer kinds of advice are among them.
  expect first >= 50 and closed >= 1 and reduced >= 20
}

test "calls go where the model's do in larger regions, with longer lists" (seed: u64) {
  set_time_limit(120s)
  most = samples.Limits {
    centers: 16,
    backups: 12,
    capacity: 30,
    offered: 30,
    max_ring_seconds: 30,
  }

  scenario = samples.generated(seed, most)
  compare_calls_with_model(of(scenario, samples.codes), scenario)
}

test "the largest volumes are shared to the last call" {
  centers: List<Center> = [
    center(offered: 10_000_000, backups: [3]),
    center(offered: 9_999_999, backups: [3]),
    center(offered: 1, backups: [3]),
    center(capacity: 10_000_000, offered: 1),
  ]
  found = of(Scenario { centers }, samples.codes)
  expect found.areas.map(area => area.answered) == [4_999_999, 4_999_999, 1, 1]
}
