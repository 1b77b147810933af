import ./samples { center }

test "a report follows an area's calls, and adds each center's ringing time" {
  centers: List<Center> = [
    Center { ..center(capacity: 10, offered: 30, backups: [1]), ring_seconds: 15 },
    center(capacity: 99, backups: [2], is_closed: true),
    center(capacity: 9, offered: 2),
  ]
  found = of(Scenario { centers }, samples.codes)

  expect (found.offered, found.answered, found.unanswered) == (32, 19, 13)
  expect found.areas[0].hops == [
    Hop { round: 0, center: "a", ring_seconds: 0, arrived: 30, answered: 10 },
    Hop { round: 1, center: "b", ring_seconds: 15, arrived: 20, answered: 0 },
    Hop { round: 2, center: "c", ring_seconds: 25, arrived: 20, answered: 7 },
  ]
  expect found.areas[1].hops.is_empty()
  expect found.centers[2] == Load {
    center: "c",
    is_closed: false,
    capacity: 9,
    own_calls: 2,
    overflow_calls: 7,
    spare: 0,
  }
}

test "a report says why calls went unanswered" {
  centers: List<Center> = [
    center(offered: 5, backups: [1]),
    center(offered: 5, backups: [2]),
    center(capacity: 1, offered: 1),
  ]
  areas = of(Scenario { centers, max_ring_seconds: 10 }, samples.codes).areas

  expect areas[0].unanswered_because == :rang_too_long
  expect areas[1].unanswered_because == :no_backup_left
  expect areas[2].unanswered_because is none
}

test "backups that several areas lean on are listed, with the worst first" {
  centers: List<Center> = [
    center(offered: 30, backups: [3]),
    center(offered: 10, backups: [3]),
    center(capacity: 12),
    center(capacity: 25, offered: 5, backups: [2, 4]),
    center(capacity: 1, offered: 1, not_for: [1]),
  ]
  expect of(Scenario { centers }, samples.codes).shared_backups == [
    SharedBackup {
      center: "d",
      areas: ["a", "b"],
      room_after_own_calls: 20,
      arrived: 40,
      turned_away: 20,
    },
    SharedBackup {
      center: "c",
      areas: ["a", "b"],
      room_after_own_calls: 12,
      arrived: 20,
      turned_away: 8,
    },
  ]
}

test "the advice shows an area that the agreement would leave worse off" {
  centers: List<Center> = [
    center(offered: 20),
    center(offered: 4, backups: [2]),
    center(capacity: 6, backups: [3]),
    center(capacity: 15, not_for: [1]),
  ]
  expect of(Scenario { centers }, samples.codes).best_agreement == Advice {
    center: "a",
    backup: "c",
    calls_saved: 17,
    areas: [
      AreaChange { area: "a", unanswered_before: 20, unanswered_after: 0 },
      AreaChange { area: "b", unanswered_before: 0, unanswered_after: 3 },
    ],
  }
}
