import ./samples { center }

fn best_for(centers: List<Center>) -> Agreement? { best(Scenario { centers }) }

test "the backup with the most desks to spare is chosen, if it's open and can dispatch" {
  chosen = best_for([
    center(offered: 50),
    center(capacity: 40, offered: 35),
    center(capacity: 20),
    center(capacity: 90, not_for: [0]),
    center(capacity: 90, is_closed: true),
  ])
  expect chosen == Agreement { center: 0, backup: 2 }
}

test "a full backup is chosen if its own backups have more room" {
  chosen = best_for([
    center(offered: 20),
    center(backups: [2, 3]),
    center(capacity: 9),
    center(capacity: 9),
  ])
  expect chosen == Agreement { center: 0, backup: 1 }
}

test "one agreement at a shared backup serves every area that leans on it" {
  chosen = best_for([
    center(offered: 5, backups: [2]),
    center(offered: 5, backups: [2]),
    center(),
    center(capacity: 10),
  ])
  expect chosen == Agreement { center: 2, backup: 3 }
}

test "of two that save as many calls, the one with less ringing is chosen" {
  chosen = best_for([
    center(backups: [2]),
    center(offered: 5, backups: [0]),
    center(),
    center(capacity: 5),
  ])
  expect chosen == Agreement { center: 1, backup: 3 }
}

test "nothing is suggested unless it saves a call" {
  expect best_for([]) is none
  expect best_for([center(capacity: 5, offered: 5), center(capacity: 5)]) is none
  expect best_for([center(offered: 5), center(capacity: 5, offered: 5)]) is none
  expect best_for([center(offered: 5), center(), center(capacity: 5, not_for: [0])]) is none
}
