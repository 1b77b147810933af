// What follows from the rounds' arithmetic.
part of rounds

pub proof fn nothing_happens_later(centers: [Center], routes: [List<Size>], last: Int, round: Int) {
  require 0 <= last <= round, every route in routes { route.size <= last + 1 }
  claim after(centers, routes, round) == after(centers, routes, last)

  if round > last { nothing_happens_later(centers, routes, last, round - 1) }
}

// Two storms go the same way if they have the same calls and desks, and send the excess along the
// same routes.
pub proof fn only_the_excess_travels(
  centers: [Center],
  routes: [List<Size>],
  others: [Center],
  other_routes: [List<Size>],
  round: Int,
) {
  require routes.size == centers.size
    and others.size == centers.size
    and other_routes.size == centers.size
  require every at, center in centers {
    center.offered == others[at].offered and center.room() == others[at].room()
  }

  require every area, route in routes {
    if has_excess(centers, area) { route == other_routes[area] }
  }

  claim after(centers, routes, round) == after(others, other_routes, round)
  claim every area in 0..centers.size {
    has_excess(centers, area) or after(centers, routes, round).waiting[area] == 0
  }

  if round > 0 {
    only_the_excess_travels(centers, routes, others, other_routes, round - 1)
    before = after(centers, routes, round - 1)

    // Nothing here says that a route only names real centers, so this step covers any number that
    // one could hold. Its items are Sizes, and the largest Size is 1 << 56.
    prove every center in 0..(1 << 56) + 1 {
      every areas in 0..routes.size + 1 {
        ringing_at(center, round, routes, before.waiting, areas)
          == ringing_at(center, round, other_routes, before.waiting, areas)
      }
    }

    prove every area in 0..centers.size {
      before.answered_from(area, round, routes) == before.answered_from(area, round, other_routes)
    }
  }
}

// Each answered call takes one desk, and no area has more answered than were waiting.
pub proof fn keeps_count(centers: [Center], routes: [List<Size>], round: Int) {
  require routes.size == centers.size
  claim every calls in after(centers, routes, round).waiting { calls >= 0 }
  claim after(centers, routes, round).shortfall() == after(centers, routes, 0).shortfall()

  if round <= 0 { return }
  keeps_count(centers, routes, round - 1)
  before = after(centers, routes, round - 1)
  now = after(centers, routes, round)
  all = range_list(0, centers.size)

  // What the areas are given in this round is what the centers give out.
  shares_add_up(before, routes, round, routes.size)
  sum_same(
    all,
    center => before.given_out(center, round, routes, routes.size),
    center => before.answered_at(center, round, routes),
  )
  sum_of_differences(before.waiting, now.waiting, area => before.answered_from(area, round, routes))
  sum_of_differences(before.spare, now.spare, center => before.answered_at(center, round, routes))
}

proof fn sum_of_differences(before: [Int], now: [Int], taken: fn(Int) -> Int) {
  require now.size == before.size, every at in 0..now.size { now[at] == before[at] - taken(at) }
  claim now.sum() == before.sum() - range_list(0, now.size).sum(taken)

  if now.size > 0 {
    sum_of_differences(before[..now.size - 1], now[..now.size - 1], taken)
  }
}

// The desks that a center gives to the first `areas` areas in this round.
spec fn Standing.given_out(self, center: Int, round: Int, routes: [List<Size>], areas: Int) -> Int {
  quota(
    ringing_at(center, round, routes, @waiting, areas),
    ringing_at(center, round, routes, @waiting, routes.size),
    @spare.get(center) else 0,
  )
}

proof fn shares_add_up(before: Standing, routes: [List<Size>], round: Int, areas: Int) {
  require 0 <= areas <= routes.size
    and before.spare.size == routes.size
    and before.waiting.size == routes.size
  require every calls in before.waiting { calls >= 0 }
  claim range_list(0, areas).sum(area => before.answered_from(area, round, routes))
    == range_list(0, routes.size).sum(center => before.given_out(center, round, routes, areas))

  all = range_list(0, routes.size)
  if areas == 0 { return }

  last = areas - 1
  shares_add_up(before, routes, round, last)
  if routes[last].get(round) is some(at) and at < routes.size {
    sum_differs_at(
      all,
      at,
      center => before.given_out(center, round, routes, last),
      center => before.given_out(center, round, routes, areas),
    )
  } else {
    if routes[last].get(round) is some(at) {
      ringing_grows(at, round, routes, before.waiting, areas, routes.size)
      ringing_grows(at, round, routes, before.waiting, last, last)
    }

    prove before.answered_from(last, round, routes) == 0
  }
}

proof fn ringing_grows(
  center: Int,
  round: Int,
  routes: [List<Size>],
  waiting: [Int],
  areas: Int,
  more: Int,
) {
  require 0 <= areas <= more <= routes.size, every calls in waiting { calls >= 0 }
  claim 0
    <= ringing_at(center, round, routes, waiting, areas)
    <= ringing_at(center, round, routes, waiting, more)
}

pub spec fn Standing.shortfall(self) -> Int { @waiting.sum() - @spare.sum() }
