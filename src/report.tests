import ./model
import ./samples { center }

test "a report follows an area's calls, and adds each center's ringing time" {
  centers: List<Center> = [
    Center { ..center(capacity: 10, offered: 30, backups: [1]), ring_seconds: 15 },
    center(capacity: 99, backups: [2], is_closed: true),
    center(capacity: 9, offered: 2),
  ]
  found = of(Scenario { centers }, samples.codes)

  expect (found.offered, found.answered, found.unanswered) == (32, 19, 13)
  expect found.areas[0].hops == [
    Hop { round: 0, center: "a", ring_seconds: 0, arrived: 30, answered: 10 },
    Hop { round: 1, center: "b", ring_seconds: 15, arrived: 20, answered: 0 },
    Hop { round: 2, center: "c", ring_seconds: 25, arrived: 20, answered: 7 },
  ]
  expect found.areas[1].hops.is_empty()
  expect found.centers[2] == Load {
    center: "c",
    is_closed: false,
    capacity: 9,
    own_calls: 2,
    overflow_calls: 7,
    spare: 0,
  }
}

test "a report says why calls went unanswered" {
  centers: List<Center> = [
    center(offered: 5, backups: [1]),
    center(offered: 5, backups: [2]),
    center(capacity: 1, offered: 1),
  ]
  areas = of(Scenario { centers, max_ring_seconds: 10 }, samples.codes).areas

  expect areas[0].unanswered_because == :rang_too_long
  expect areas[1].unanswered_because == :no_backup_left
  expect areas[2].unanswered_because is none
}

test "backups that several areas lean on are listed, with the worst first" {
  centers: List<Center> = [
    center(offered: 30, backups: [3]),
    center(offered: 10, backups: [3]),
    center(capacity: 12),
    center(capacity: 25, offered: 5, backups: [2, 4]),
    center(capacity: 1, offered: 1, not_for: [1]),
  ]
  expect of(Scenario { centers }, samples.codes).shared_backups == [
    SharedBackup {
      center: "d",
      areas: ["a", "b"],
      room_after_own_calls: 20,
      arrived: 40,
      turned_away: 20,
    },
    SharedBackup {
      center: "c",
      areas: ["a", "b"],
      room_after_own_calls: 12,
      arrived: 20,
      turned_away: 8,
    },
  ]
}

test "the advice shows an area that the agreement would leave worse off" {
  centers: List<Center> = [
    center(offered: 20),
    center(offered: 4, backups: [2]),
    center(capacity: 6, backups: [3]),
    center(capacity: 15, not_for: [1]),
  ]
  expect of(Scenario { centers }, samples.codes).best_agreement == Advice {
    center: "a",
    backup: "c",
    calls_saved: 17,
    areas: [
      AreaChange { area: "a", unanswered_before: 20, unanswered_after: 0 },
      AreaChange { area: "b", unanswered_before: 0, unanswered_after: 3 },
    ],
  }
}

fn compare_with_model(scenario: Scenario) {
  found = of(scenario, samples.codes)
  calls = model.follow_calls(scenario)

  for at, area in found.areas {
    own = calls.filter(call => call.area == at)
    expect area.answered == own.count(call => call.fate is :answered)
    expect (area.unanswered_because == :rang_too_long) == own.any(call => call.fate is :hung_up)
    expect (area.unanswered_because == :no_backup_left) == own.any(call => call.fate is :stranded)
    expect area.hops.sum(hop => hop.arrived) == own.sum(call => call.tried.size)

    for round, hop in area.hops {
      arrived = own.filter(call => call.tried.size > round)
      ended = arrived.filter(call => call.tried.size == round + 1)
      expect hop.round == round and hop.arrived == arrived.size
      expect hop.answered == ended.count(call => call.fate is :answered)
      expect arrived.all(call => samples.codes[call.tried[round]] == hop.center)
      expect ended.all(call => call.seconds == hop.ring_seconds)
    }
  }

  for at, load in found.centers {
    answered = calls.filter(call => call.fate is :answered and call.tried.last() == at)
    expect load.own_calls == answered.count(call => call.area == at)
    expect load.overflow_calls == answered.count(call => call.area != at)
  }

  advised = found.best_agreement.map(advice => (advice.center, advice.backup, advice.calls_saved))
  expect advised == model.best_agreement(scenario)
    .map(((center, backup, saved)) => (samples.codes[center], samples.codes[backup], saved))
}

test "reports agree with a model that follows each call, and tries every agreement" {
  set_time_limit(120s)
  for seed in 0..3000 { compare_with_model(samples.generated(u64(seed))) }
}
