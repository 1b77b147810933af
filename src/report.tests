import ./samples { center }

test "a report follows an area's calls, and adds each center's ringing time" {
  centers: List<Center> = [
    Center { ..center(capacity: 10, offered: 30, backups: [1]), ring_seconds: 15 },
    center(capacity: 99, backups: [2], is_closed: true),
    center(capacity: 9, offered: 2),
  ]
  found = of(Scenario { centers }, samples.codes)

  expect (found.offered, found.answered, found.unanswered) == (32, 19, 13)
  expect found.areas[0].hops == [
    Hop { round: 0, center: "a", ring_seconds: 0, arrived: 30, answered: 10 },
    Hop { round: 1, center: "b", ring_seconds: 15, arrived: 20, answered: 0 },
    Hop { round: 2, center: "c", ring_seconds: 25, arrived: 20, answered: 7 },
  ]
  expect found.areas[1].hops.is_empty()
  expect found.centers[2] == Load {
    center: "c",
    is_closed: false,
    capacity: 9,
    own_calls: 2,
    overflow_calls: 7,
    spare: 0,
  }
}

test "a report says why calls went unanswered" {
  centers: List<Center> = [
    center(offered: 5, backups: [1]),
    center(offered: 5, backups: [2]),
    center(capacity: 1, offered: 1),
  ]
  areas = of(Scenario { centers, max_ring_seconds: 10 }, samples.codes).areas

  expect areas[0].unanswered_because == :rang_too_long
  expect areas[1].unanswered_because == :no_backup_left
  expect areas[2].unanswered_because is none
}
