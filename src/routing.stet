// The order in which an area's calls try the centers. It depends only on the plans, and not on who
// is full or closed, since a call only learns that by ringing.
import ./scenario { Center, Scenario }

// ## The rules

// A route begins at the area's own center, and never returns to a center that it has tried. Each
// later one can dispatch for the area, and is a backup of one that came before it.
pub spec fn is_sound(centers: [Center], area: Int, route: [Size]) -> Bool {
  1 <= route.size <= centers.size
    and route[0] == area
    and (every center in route { center < centers.size })
    and (every i in 0..route.size {
      every j in 0..i { route[j] != route[i] }
    })
    and (every i in 1..route.size { centers[route[i]].dispatches_for.get(area) == true })
    and (every i in 1..route.size {
      any j in 0..i { centers[route[j]].backups.has(route[i]) }
    })
}

pub spec fn are_sound(centers: [Center], routes: [List<Size>]) -> Bool {
  routes.size == centers.size and every area, route in routes { is_sound(centers, area, route) }
}

pub spec fn can_dispatch(centers: [Center], center: Int, area: Int) -> Bool {
  0 <= center < centers.size and centers[center].dispatches_for.get(area) == true
}

pub spec fn backups_of(centers: [Center], center: Int) -> [Size] {
  if 0 <= center < centers.size { centers[center].backups } else { [] }
}

// No center on the route names a backup that could take the area's calls, and isn't on it too.
pub spec fn leaves_out_no_backup(centers: [Center], area: Int, route: [Size]) -> Bool {
  every center in route {
    every backup in backups_of(centers, center) {
      if can_dispatch(centers, backup, area) { route.has(backup) }
    }
  }
}

// How long a call rings if none of these centers answers it.
pub spec fn seconds_at(centers: [Center], tried: [Size]) -> Int {
  claim result >= 0

  tried.sum(center => if center < centers.size { centers[center].ring_seconds } else { 0 })
}

// Whether a caller is still on the line after ringing at each of these centers.
pub spec fn waits_through(scenario: Scenario, tried: [Size]) -> Bool {
  limit = scenario.max_ring_seconds else return true
  seconds_at(scenario.centers, tried) <= limit
}

// The route, and then each of one list's backups that's new to it and can dispatch for the area.
pub spec fn with_list(centers: [Center], area: Size, route: [Size], list: [Size]) -> [Size] {
  claim route.is_prefix_of(result)
  claim every backup in list {
    if can_dispatch(centers, backup, area) { result.has(backup) }
  }

  backup = list.last() else return route
  before = with_list(centers, area, route, list[..list.size - 1])
  if can_dispatch(centers, backup, area) and not before.has(backup) {
    before + [backup]
  } else {
    before
  }
}

// An area's route, once it has been through the lists of its first `count` centers.
pub spec fn after_lists(centers: [Center], area: Size, count: Int) -> [Size] {
  if count <= 0 { return [area] }
  before = after_lists(centers, area, count - 1)
  center = before.get(count - 1) else return before
  with_list(centers, area, before, backups_of(centers, center))
}

// Later lists only add to the end of a route, and it's over once it has no list left to follow.
pub proof fn only_grows(centers: [Center], area: Size, count: Int, later: Int) {
  require 0 <= count <= later
  claim after_lists(centers, area, count).is_prefix_of(after_lists(centers, area, later))
  claim if after_lists(centers, area, count).size <= count {
    after_lists(centers, area, later) == after_lists(centers, area, count)
  }

  if count < later { only_grows(centers, area, count, later - 1) }
}

pub spec fn planned_full_route(centers: [Center], area: Size) -> [Size] {
  after_lists(centers, area, centers.size)
}

// As much of a route as callers reach. They get to a center if they wait through those before it.
pub spec fn reached(scenario: Scenario, full: [Size]) -> [Size] {
  claim result.is_prefix_of(full)
  claim every round in 0..full.size {
    (round < result.size) == waits_through(scenario, full[..round])
  }

  if full.is_empty() { return full }
  before = full[..full.size - 1]
  prove every round in 0..full.size {
    seconds_at(scenario.centers, full[..round]) <= seconds_at(scenario.centers, before)
  }

  if waits_through(scenario, before) { full } else { reached(scenario, before) }
}

pub spec fn planned_route(scenario: Scenario, area: Size) -> [Size] {
  reached(scenario, planned_full_route(scenario.centers, area))
}

pub spec fn planned_routes(scenario: Scenario) -> [List<Size>] {
  claim result.size == scenario.centers.size
  claim every area in 0..result.size { result[area] == planned_route(scenario, area) }

  range_list(0, scenario.centers.size).map(area => planned_route(scenario, area))
}

// ## The routes

// Every center that the area's calls could try: its own, then its backups in order, then each of
// their backups, and so on.
pub fn full_route(centers: [Center], area: Size) -> List<Size> {
  claim result == planned_full_route(centers, area)
  claim is_sound(centers, area, result)
  claim leaves_out_no_backup(centers, area, result)

  var route: List<Size> = [area], is_seen = List.filled(centers.size, false), next = 0
  is_seen[area] = true
  while next < route.size {
    // The route is sound so far, and has every backup of the lists that it has been through.
    invariant is_sound(centers, area, route) and next <= route.size
    invariant route == after_lists(centers, area, next)
    invariant is_seen.size == centers.size and every center in route { is_seen[center] }
    invariant every center in 0..centers.size {
      if is_seen[center] and can_dispatch(centers, center, area) { route.has(center) }
    }

    // Once every list has been followed, this is why no backup is left out.
    invariant every center in route[..next] {
      every backup in backups_of(centers, center) {
        if can_dispatch(centers, backup, area) { route.has(backup) }
      }
    }

    spec before = route
    list = centers[route[next]].backups
    for at, backup in list {
      invariant route == with_list(centers, area, before, list[..at])
      invariant is_sound(centers, area, route)

      if is_seen[backup] { continue }
      is_seen[backup] = true
      if centers[backup].dispatches_for[area] { route.push(backup) }
      proof pigeonhole_in_range(route, center => center, 0, centers.size)
    }

    next += 1
  }

  prove every count in next..centers.size + 1 { after_lists(centers, area, count) == route }
  route
}

// The part of the full route that callers reach before they hang up.
pub fn route(scenario: Scenario, area: Size) -> List<Size> {
  claim result == planned_route(scenario, area)
  claim is_sound(scenario.centers, area, result)

  // Nobody rings past the limit, and a route only leaves out a backup if they'd have to.
  claim every round in 0..result.size { waits_through(scenario, result[..round]) }
  claim leaves_out_no_backup(scenario.centers, area, result) or not waits_through(scenario, result)

  full = full_route(scenario.centers, area)
  limit = scenario.max_ring_seconds else return full
  var seconds = 0
  for hop, center in full {
    invariant seconds == seconds_at(scenario.centers, full[..hop])
    invariant every round in 0..hop + 1 { waits_through(scenario, full[..round]) }

    seconds += scenario.centers[center].ring_seconds
    if seconds > limit { return copy full[..hop + 1] }
  }

  full
}

// Each area's route.
pub fn routes(scenario: Scenario) -> List<List<Size>> {
  claim are_sound(scenario.centers, result)
  claim result == planned_routes(scenario)

  List.filled_by(scenario.centers.size, area => route(scenario, area))
}

// How long a call has rung by the time that it reaches its route's center for this round.
pub fn ring_seconds(centers: [Center], route: [Size], round: Size) -> Int {
  claim round <= route.size and result == seconds_at(centers, route[..round])

  route[..round].sum(center => centers[center].ring_seconds)
}
