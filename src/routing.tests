import ./samples { center }

test "a center's whole list is tried before its backups' lists" {
  centers = [
    center(backups: [2, 1]),
    center(backups: [4]),
    center(backups: [3]),
    center(),
    center(),
  ]
  expect full_route(centers, 0) == [0, 2, 1, 3, 4]
}

test "a loop of backups is followed once" {
  centers = [center(backups: [1]), center(backups: [0, 2]), center(backups: [0, 1])]
  expect full_route(centers, 0) == [0, 1, 2]
}

test "a center that can't dispatch for the area is skipped, along with its list" {
  centers = [center(backups: [1, 3]), center(backups: [2], not_for: [0]), center(), center()]
  expect full_route(centers, 0) == [0, 3]
  expect full_route(centers, 1) == [1, 2]
}

test "callers wait for exactly the limit, and no longer" {
  (limit, reached) = each((9, 1), (10, 2), (19, 2), (20, 3), (500, 3))
  centers: List<Center> = [center(backups: [1]), center(backups: [2]), center()]
  expect route(Scenario { centers, max_ring_seconds: scenario.Seconds.of(limit) }, 0).size
    == reached
}

test "no backup that could take a call is left out" (seed: u64) {
  centers = samples.generated(seed).centers
  for area in 0..centers.size {
    tried = full_route(centers, area)
    for backup in tried.flat_map(at => copy centers[at].backups) {
      expect tried.has(backup) == centers[backup].dispatches_for[area]
    }
  }
}
