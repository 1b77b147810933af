import ./overflow
import ./samples { center }
import ./scenario { Seconds }

fn best_for(centers: List<Center>) -> Agreement? { best(Scenario { centers }) }

test "the backup with the most desks to spare is chosen, if it's open and can dispatch" {
  chosen = best_for([
    center(offered: 50),
    center(capacity: 40, offered: 35),
    center(capacity: 20),
    center(capacity: 90, not_for: [0]),
    center(capacity: 90, is_closed: true),
  ])
  expect chosen == Agreement { center: 0, backup: 2, place: :last }
}

test "a full backup is chosen if its own backups have more room" {
  chosen = best_for([
    center(offered: 20),
    center(backups: [2, 3]),
    center(capacity: 9),
    center(capacity: 9),
  ])
  expect chosen == Agreement { center: 0, backup: 1, place: :last }
}

test "one agreement at a shared backup serves every area that leans on it" {
  chosen = best_for([
    center(offered: 5, backups: [2]),
    center(offered: 5, backups: [2]),
    center(),
    center(capacity: 10),
  ])
  expect chosen == Agreement { center: 2, backup: 3, place: :last }
}

test "of two that save as many calls, the one with less ringing is chosen" {
  chosen = best_for([
    center(backups: [2]),
    center(offered: 5, backups: [0]),
    center(),
    center(capacity: 5),
  ])
  expect chosen == Agreement { center: 1, backup: 3, place: :last }
}

test "a backup goes first if callers would hang up before the end of the list" {
  (limit, place) = each((10, Place.first), (20, Place.last))
  centers: List<Center> = [center(offered: 5, backups: [1]), center(), center(capacity: 5)]
  expect best(Scenario { centers, max_ring_seconds: Seconds.of(limit) })
    == Agreement { center: 0, backup: 2, place }
}

test "a backup goes first if that leaves another area the only desks that it can use" {
  chosen = best_for([
    center(offered: 5, backups: [2]),
    center(offered: 5, backups: [2]),
    center(capacity: 5),
    center(capacity: 5, not_for: [1]),
  ])
  expect chosen == Agreement { center: 0, backup: 3, place: :first }
}

test "going last wins a tie, even against an earlier center whose calls would ring less" {
  centers: List<Center> = [
    center(offered: 5, backups: [2]),
    Center { ..center(offered: 5), ring_seconds: 15 },
    center(),
    center(capacity: 5),
  ]
  expect best(Scenario { centers, max_ring_seconds: 15 })
    == Agreement { center: 1, backup: 3, place: :last }
}

test "nothing is suggested unless it saves a call" {
  expect best_for([]) is none
  expect best_for([center(capacity: 5, offered: 5), center(capacity: 5)]) is none
  expect best_for([center(offered: 5), center(capacity: 5, offered: 5)]) is none
  expect best_for([center(offered: 5), center(), center(capacity: 5, not_for: [0])]) is none
}

test "a list's last place can be filled, but none after it" {
  size = each(19, 20)
  var centers = List.filled(22, center())
  centers[0] = center(offered: 5, backups: List.filled_by(size, rank => Size(rank + 2)))
  centers[1] = center(capacity: 5)

  // Only the center with desks can dispatch for the calls, so no other list is followed.
  for at in 0..centers.size { centers[at].dispatches_for = List.filled(22, at <= 1) }
  expect best_for(centers)
    == if size == 19 { Agreement { center: 0, backup: 1, place: :last } } else { none }
}

// Replays the whole storm for every agreement. It's quick enough for regions and volumes that are
// beyond the model, and it checks how ties are broken, which isn't proved.
fn best_with_no_shortcuts(scenario: Scenario) -> Agreement? {
  before = overflow.play(scenario.centers, routing.routes(scenario)).unanswered.sum()
  var helpful = List<(Int, Bool, Int, Size, Size)>()
  for center in 0..scenario.centers.size {
    list = scenario.centers[center].backups
    for backup in 0..scenario.centers.size {
      if backup == center or list.has(backup) or list.size >= max_backups { continue }
      for goes_first in [false, true] {
        var changed = copy scenario
        changed.centers[center].backups.insert(if goes_first { 0 } else { list.size }, backup)
        routes = routing.routes(changed)
        after = overflow.play(changed.centers, routes)
        if after.unanswered.sum() >= before { continue }

        var seconds = 0
        for landing in after.landings {
          for tried in routes[landing.area][..landing.round] {
            seconds += landing.calls * changed.centers[tried].ring_seconds
          }
        }

        helpful.push((after.unanswered.sum(), goes_first, seconds, center, backup))
      }
    }
  }

  (_, goes_first, _, center, backup) = try helpful.min()
  Agreement { center, backup, place: if goes_first { :first } else { :last } }
}

test "the search agrees with a whole replay of every agreement, in larger regions" {
  set_time_limit(120s)
  (backups, calls) = each((2, 5), (4, 10_000_000), (20, 1000))
  most = samples.Limits {
    centers: 24,
    backups,
    capacity: calls,
    offered: calls,
    max_ring_seconds: 20,
  }

  var advised = 0, first = 0
  for seed in 0..100 {
    scenario = samples.generated(u64(seed), most)
    chosen = best(scenario)
    expect chosen == best_with_no_shortcuts(scenario)
    if chosen is not none and scenario.centers.size > 12 { advised += 1 }
    if chosen?.place == :first { first += 1 }
  }

  // Enough of the large ones have an agreement to find, and enough of those found go first.
  expect advised >= 15 and first >= 5
}
