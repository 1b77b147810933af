// Passes a storm's calls along their routes in rounds. In round 0 each area's calls ring at its own
// center, and in round n those that are still waiting ring at the nth center after it.
import ./rounds { Standing, quota, ringing_at }
import ./routing
import ./scenario { Center }

// Some of an area's calls, which a center answered.
pub data Landing { area: Size, center: Size, round: Size, calls: Int }

pub data Outcome {
  landings: List<Landing>,
  // For each area, the calls that nobody has answered.
  unanswered: List<Int>,
  // For each center, the calls that it could still answer.
  spare: List<Int>,
}

pub fn Outcome.answered(self, is_counted: fn(Landing) -> Bool) -> Int {
  @landings.sum(landing => if is_counted(landing) { landing.calls } else { 0 })
}

// How long the answered calls rang, all added together.
pub fn Outcome.total_ring_seconds(self, centers: [Center], routes: [List<Size>]) -> Int {
  @landings.sum(
    landing => landing.calls * routing.ring_seconds(centers, routes[landing.area], landing.round)
  )
}

// ## The rules

pub spec fn calls_from(landings: [Landing], area: Int) -> Int {
  landings.sum(landing => if landing.area == area { landing.calls } else { 0 })
}

pub spec fn calls_at(landings: [Landing], center: Int) -> Int {
  landings.sum(landing => if landing.center == center { landing.calls } else { 0 })
}

pub spec fn own_calls_at(landings: [Landing], center: Int) -> Int {
  landings.sum(landing => if landing.center == center and landing.area == center {
    landing.calls
  } else {
    0
  })
}

pub spec fn calls_in_round(landings: [Landing], area: Int, round: Int) -> Int {
  landings.sum(landing => if landing.area == area and landing.round == round {
    landing.calls
  } else {
    0
  })
}

pub spec fn Outcome.counts_every_call(self, centers: [Center]) -> Bool {
  @unanswered.size == centers.size and every area in 0..centers.size {
    @unanswered[area] >= 0
      and calls_from(@landings, area) + @unanswered[area] == centers[area].offered
  }
}

pub spec fn Outcome.is_within_capacity(self, centers: [Center]) -> Bool {
  @spare.size == centers.size and every center in 0..centers.size {
    @spare[center] >= 0 and calls_at(@landings, center) + @spare[center] == centers[center].room()
  }
}

pub spec fn Outcome.serves_own_first(self, centers: [Center]) -> Bool {
  every center in 0..centers.size {
    own_calls_at(@landings, center) == min(centers[center].offered, centers[center].room())
  }
}

// Each call was answered where its route had brought it in that round.
pub spec fn Outcome.follows(self, routes: [List<Size>]) -> Bool {
  every landing in @landings {
    landing.calls > 0
      and landing.area < routes.size
      and routes[landing.area].get(landing.round) == landing.center
  }
}

// If an area has unanswered calls, each center that they rang in the first `count` rounds is full.
pub spec fn Outcome.wastes_no_desk(self, routes: [List<Size>], count: Int) -> Bool {
  every area in 0..routes.size {
    every round in 0..min(count, routes[area].size) {
      @unanswered.get(area) == 0 or @spare.get(routes[area][round]) == 0
    }
  }
}

// Each area got its share in each of the first `count` rounds, and has had nothing since.
spec fn Outcome.is_fair(self, centers: [Center], routes: [List<Size>], count: Int) -> Bool {
  every area in 0..centers.size {
    every round in 0..centers.size {
      calls_in_round(@landings, area, round)
        == if round < count { rounds.answered_in(centers, routes, area, round) } else { 0 }
    }
  }
}

pub spec fn Outcome.standing(self) -> Standing { Standing { waiting: @unanswered, spare: @spare } }

// ## The rounds

// `routes` has each area's route.
pub fn play(centers: [Center], routes: [List<Size>]) -> Outcome {
  proved require routing.are_sound(centers, routes)
  claim result.counts_every_call(centers)
  claim result.is_within_capacity(centers)
  claim result.serves_own_first(centers)
  claim result.follows(routes)
  claim result.wastes_no_desk(routes, Int.max_value())
  claim result.standing() == rounds.at_end(centers, routes)
  claim every area, route in routes {
    every round in 0..route.size {
      calls_in_round(result.landings, area, round)
        == rounds.answered_in(centers, routes, area, round)
    }
  }

  var outcome = serve_own_callers(centers)
  longest = routes.map(route => route.size).max() else 1
  for round in 1..longest {
    // The rules hold between rounds too, if the calls that still wait are counted as unanswered.
    invariant outcome.keeps_the_rules(centers, routes) and outcome.wastes_no_desk(routes, round)

    // The code keeps in step with the arithmetic in rounds.stet.
    invariant outcome.standing() == rounds.after(centers, routes, round - 1)
    invariant outcome.is_fair(centers, routes, round)

    outcome.play_round(centers, routes, round)
  }

  proof rounds.nothing_happens_later(centers, routes, longest - 1, centers.size)

  outcome
}

spec fn Outcome.keeps_the_rules(self, centers: [Center], routes: [List<Size>]) -> Bool {
  @counts_every_call(centers)
    and @is_within_capacity(centers)
    and @serves_own_first(centers)
    and @follows(routes)
}

fn serve_own_callers(centers: [Center]) -> Outcome {
  claim result.counts_every_call(centers) and result.is_within_capacity(centers)
  claim result.serves_own_first(centers)
  claim every at in 0..centers.size { result.unanswered[at] == 0 or result.spare[at] == 0 }
  claim every landing in result.landings { landing.is_at_home() and landing.area < centers.size }
  claim every at, center in centers {
    result.unanswered[at] == max(center.offered - center.room(), 0)
      and result.spare[at] == max(center.room() - center.offered, 0)
  }

  var outcome = Outcome { landings: [], unanswered: [], spare: [] }
  for at, center in centers {
    invariant outcome.counts_every_call(centers[..at]) and outcome.is_within_capacity(centers[..at])
    invariant every landing in outcome.landings { landing.is_at_home() and landing.area < at }

    calls = min(center.offered, center.room())
    outcome.unanswered.push(center.offered - calls)
    outcome.spare.push(center.room() - calls)
    if calls > 0 {
      outcome.landings.push(Landing { area: at, center: at, round: 0, calls })
    }
  }

  outcome
}

spec fn Landing.is_at_home(self) -> Bool { @center == @area and @round == 0 and @calls > 0 }

fn Outcome.play_round(edit self, centers: [Center], routes: [List<Size>], round: Size) {
  proved require round >= 1 and routing.are_sound(centers, routes)
  proved require @keeps_the_rules(centers, routes) and @wastes_no_desk(routes, round)
  proved require @standing() == rounds.after(centers, routes, round - 1)
  claim @keeps_the_rules(centers, routes) and @wastes_no_desk(routes, round + 1)
  claim @standing() == rounds.after(centers, routes, round)
  claim if (old self).is_fair(centers, routes, round) { @is_fair(centers, routes, round + 1) }

  spec waiting = @unanswered
  spec before = @standing()
  ringing = ringing_in(round, routes, @unanswered)
  room = copy @spare
  var ahead = List.filled(centers.size, 0)
  for area, route in routes {
    invariant @keeps_the_rules(centers, routes) and @wastes_no_desk(routes, round)
    invariant ahead.size == centers.size
    invariant every at in 0..centers.size {
      every other in 0..centers.size {
        calls_in_round(@landings, at, other)
          == calls_in_round(old @landings, at, other)
            + if other == round and at < area { before.answered_from(at, round, routes) } else { 0 }
      }
    }

    invariant every later in area..routes.size { @unanswered[later] == waiting[later] }
    invariant every done in 0..area {
      @unanswered[done] == waiting[done] - before.answered_from(done, round, routes)
    }

    invariant every at in 0..centers.size {
      ahead[at] == ringing_at(at, round, routes, waiting, area)
    }

    invariant every at in 0..centers.size {
      @spare[at] == room[at] - quota(ahead[at], ringing[at], room[at])
    }

    invariant every done in 0..area {
      if routes[done].get(round) is some(at) { @unanswered[done] == 0 or ringing[at] > room[at] }
    }

    center = route.get(round) else continue
    calls = share(@unanswered[area], ahead[center], ringing[center], room[center])
    ahead[center] += @unanswered[area]
    if calls > 0 { @land(Landing { area, center, round, calls }) }
  }
}

fn Outcome.land(edit self, landing: Landing) {
  @unanswered[landing.area] -= landing.calls
  @spare[landing.center] -= landing.calls
  @landings.push(landing)
}

// For each center, how many calls ring there in this round.
fn ringing_in(round: Size, routes: [List<Size>], waiting: [Int]) -> List<Int> {
  claim result.size == routes.size
  claim every at in 0..routes.size {
    result[at] == ringing_at(at, round, routes, waiting, routes.size)
  }

  var ringing = List.filled(routes.size, 0)
  for area, route in routes {
    if route.get(round) is some(center) { ringing[center] += waiting[area] }
  }

  ringing
}

// ## Sharing a center's last desks

// How many of an area's `calls` a center answers, if it has `room` and `ringing` calls reach it at
// once. `ahead` of those are from the areas that have had their share. Rounding the running total,
// and not each share, makes the shares fill the center exactly.
fn share(calls: Int, ahead: Int, ringing: Int, room: Int) -> Int {
  require calls >= 0 and ahead >= 0 and room >= 0 and ahead + calls <= ringing
  claim 0 <= result <= calls
  claim quota(ahead, ringing, room) + result == quota(ahead + calls, ringing, room)

  // If there isn't room for all, the share is less than one call from its exact proportion.
  claim if ringing <= room {
    result == calls
  } else {
    (result - 1) * ringing < calls * room < (result + 1) * ringing
  }

  if ringing <= room { return calls }
  (ahead + calls) * room / ringing - ahead * room / ringing
}
