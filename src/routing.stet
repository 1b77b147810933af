// The order in which an area's calls try the centers. It depends only on the plans, and not on who
// is full or closed, since a call only learns that by ringing.
import ./scenario { Center, Scenario }

// A route begins at the area's own center, and never returns to a center that it has tried. Each
// later one can dispatch for the area, and is a backup of one that came before it.
pub spec fn is_sound(centers: [Center], area: Int, route: [Size]) -> Bool {
  route.size >= 1
    and route[0] == area
    and (every center in route { center < centers.size })
    and (every i in 0..route.size {
      every j in 0..i { route[j] != route[i] }
    })
    and (every i in 1..route.size { centers[route[i]].dispatches_for.get(area) == true })
    and (every i in 1..route.size {
      any j in 0..i { centers[route[j]].backups.has(route[i]) }
    })
}

pub spec fn are_sound(centers: [Center], routes: [List<Size>]) -> Bool {
  routes.size == centers.size and every area, route in routes { is_sound(centers, area, route) }
}

// Every center that the area's calls could try: its own, then its backups in order, then each of
// their backups, and so on.
pub fn full_route(centers: [Center], area: Size) -> List<Size> {
  claim is_sound(centers, area, result)

  var route: List<Size> = [area], is_seen = List.filled(centers.size, false), next = 0
  is_seen[area] = true
  while next < route.size {
    invariant every center in route { is_seen[center] }

    for backup in centers[route[next]].backups {
      if is_seen[backup] { continue }
      is_seen[backup] = true
      if centers[backup].dispatches_for[area] { route.push(backup) }
    }

    next += 1
  }

  route
}

// The part of the full route that callers reach before they hang up.
pub fn route(scenario: Scenario, area: Size) -> List<Size> {
  claim is_sound(scenario.centers, area, result)

  full = full_route(scenario.centers, area)
  limit = scenario.max_ring_seconds else return full
  var seconds = 0
  for hop, center in full {
    seconds += scenario.centers[center].ring_seconds
    if seconds > limit { return copy full[..hop + 1] }
  }

  full
}

// Each area's route.
pub fn routes(scenario: Scenario) -> List<List<Size>> {
  claim are_sound(scenario.centers, result)

  List.filled_by(scenario.centers.size, area => route(scenario, area))
}

// How long a call has rung by the time that it reaches its route's center for this round.
pub fn ring_seconds(centers: [Center], route: [Size], round: Size) -> Int {
  route[..round].sum(center => centers[center].ring_seconds)
}
