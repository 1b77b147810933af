// What each round of a storm has to do, said in arithmetic. None of it runs. The code in
// overflow.stet is proved to match it, so that a proof can compare storms that were never played.
part proofs/rounds

import ./scenario { Center }

// For each area, the calls that nobody has answered yet, and for each center, its free desks.
pub spec data Standing { waiting: List<Int>, spare: List<Int> }

// How things stand once this round is over.
pub spec fn after(centers: [Center], routes: [List<Size>], round: Int) -> Standing {
  claim result.waiting.size == centers.size and result.spare.size == centers.size
  claim every desks in result.spare { desks >= 0 }

  if round <= 0 {
    return Standing {
      waiting: centers.map(center => max(center.offered - center.room(), 0)),
      spare: centers.map(center => max(center.room() - center.offered, 0)),
    }
  }

  before = after(centers, routes, round - 1)
  Standing {
    waiting: range_list(0, centers.size)
      .map(area => before.waiting[area] - before.answered_from(area, round, routes)),
    spare: range_list(0, centers.size)
      .map(center => before.spare[center] - before.answered_at(center, round, routes)),
  }
}

// How many of an area's calls are answered in this round.
pub spec fn answered_in(centers: [Center], routes: [List<Size>], area: Int, round: Int) -> Int {
  if area < 0 or area >= centers.size { return 0 }
  if round <= 0 { return min(centers[area].offered, centers[area].room()) }
  after(centers, routes, round - 1).answered_from(area, round, routes)
}

// No route is longer than the list of centers, so by this round every call has ended.
pub spec fn at_end(centers: [Center], routes: [List<Size>]) -> Standing {
  after(centers, routes, centers.size)
}

// A center answers all that ring there, or as many as it can.
pub spec fn Standing.answered_at(self, center: Int, round: Int, routes: [List<Size>]) -> Int {
  min(ringing_at(center, round, routes, @waiting, routes.size), @spare.get(center) else 0)
}

// The areas that ring at one center share its desks in proportion to their calls.
pub spec fn Standing.answered_from(self, area: Int, round: Int, routes: [List<Size>]) -> Int {
  route = routes.get(area) else return 0
  center = route.get(round) else return 0
  ahead = ringing_at(center, round, routes, @waiting, area)
  ringing = ringing_at(center, round, routes, @waiting, routes.size)
  room = @spare.get(center) else 0
  quota(ahead + (@waiting.get(area) else 0), ringing, room) - quota(ahead, ringing, room)
}

// The calls of the first `areas` areas that ring at a center in this round.
pub spec fn ringing_at(
  center: Int,
  round: Int,
  routes: [List<Size>],
  waiting: [Int],
  areas: Int,
) -> Int {
  if areas <= 0 or areas > routes.size { return 0 }
  last = areas - 1
  ringing_at(center, round, routes, waiting, last)
    + if routes[last].get(round) is some(at) and at == center {
      waiting.get(last) else 0
    } else {
      0
    }
}

// How many of the `first` calls are answered.
pub spec fn quota(first: Int, ringing: Int, room: Int) -> Int {
  claim if 0 <= first <= ringing and room >= 0 { result <= room }

  if ringing <= room or ringing <= 0 { first } else { first * room / ringing }
}

// Whether the area makes more calls than its own center can answer.
pub spec fn has_excess(centers: [Center], area: Int) -> Bool {
  0 <= area < centers.size and centers[area].offered > centers[area].room()
}
