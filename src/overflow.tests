import ./samples { center }
import ./scenario { Scenario }

fn outcome_of(centers: List<Center>) -> Outcome {
  play(centers, routing.routes(Scenario { centers }))
}

test "the excess goes to a backup, and then to the backup's backup" {
  outcome = outcome_of([
    center(capacity: 10, offered: 30, backups: [1]),
    center(capacity: 10, offered: 4, backups: [2]),
    center(capacity: 9),
  ])
  expect outcome.landings == [
    Landing { area: 0, center: 0, round: 0, calls: 10 },
    Landing { area: 1, center: 1, round: 0, calls: 4 },
    Landing { area: 0, center: 1, round: 1, calls: 6 },
    Landing { area: 0, center: 2, round: 2, calls: 9 },
  ]
  expect outcome.unanswered == [5, 0, 0]
}

test "a closed center passes on its own calls, and those that it's sent" {
  outcome = outcome_of([
    center(offered: 3, backups: [1]),
    center(capacity: 50, offered: 4, backups: [2], is_closed: true),
    center(capacity: 6),
  ])

  // The calls that arrive in an earlier round get the desks.
  expect outcome.unanswered == [1, 0, 0]
}

test "areas that ring together share the last desks in proportion" {
  outcome = outcome_of([
    center(offered: 30, backups: [2]),
    center(offered: 10, backups: [2]),
    center(capacity: 25, offered: 5),
  ])
  expect outcome.unanswered == [15, 5, 0]
}

test "a tie for one desk doesn't leave it empty" {
  outcome = outcome_of([
    center(offered: 1, backups: [2]),
    center(offered: 1, backups: [2]),
    center(capacity: 1),
  ])
  expect outcome.unanswered == [1, 0, 0]
}

expect outcome_of([]).landings.is_empty()
