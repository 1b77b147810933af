// How a report's figures follow from the storm's outcome.
part of report

// `outcome` is what `overflow.play` claims to return for this scenario.
spec fn is_played(scenario: Scenario, codes: [Text], outcome: Outcome) -> Bool {
  centers = scenario.centers
  routes = routing.planned_routes(scenario)
  codes.size >= centers.size
    and (every i in 0..codes.size {
      every j in 0..i { codes[j] != codes[i] }
    })
    and routing.are_sound(centers, routes)
    and outcome.counts_every_call(centers)
    and outcome.follows(routes)
    and every area, route in routes {
      every round in 0..route.size {
        overflow.calls_in_round(outcome.landings, area, round)
          == rounds.answered_in(centers, routes, area, round)
      }
    }
}

spec fn Area.tells(self, scenario: Scenario, codes: [Text], outcome: Outcome, at: Size) -> Bool {
  at < scenario.centers.size
    and @adds_up(scenario.centers[at])
    and @follows_the_plans(scenario, codes, at)
    and @is_routed_safely(scenario, codes, at)
    and @hops_add_up()
    and @gives_the_reason(scenario, at)
    and outcome.unanswered.get(at) == @unanswered
    and every center in 0..min(scenario.centers.size, codes.size) {
      answered_by(@hops, codes[center]) == calls_between(outcome.landings, at, center)
    }
}

spec fn Load.tells(self, center: Center, code: Str, outcome: Outcome, at: Size) -> Bool {
  @center == code
    and @is_closed == center.is_closed
    and @capacity == center.capacity
    and @reduced_to == center.reduced_to
    and outcome.spare.get(at) == @spare
    and @own_calls == overflow.own_calls_at(outcome.landings, at)
    and @own_calls + @overflow_calls == overflow.calls_at(outcome.landings, at)
}

spec fn are_hops_of(
  hops: [Hop],
  centers: [Center],
  codes: [Text],
  outcome: Outcome,
  area: Int,
  route: [Size],
) -> Bool {
  hops.size <= route.size and every round, hop in hops {
    hop.round == round
      and codes.get(route[round]) == hop.center
      and hop.ring_seconds == routing.seconds_at(centers, route[..round])
      and hop.answered == overflow.calls_in_round(outcome.landings, area, round)
  }
}

// An area's calls that were answered in this round or a later one.
spec fn calls_since(landings: [overflow.Landing], area: Int, round: Int) -> Int {
  landings.sum(landing => if landing.area == area and landing.round >= round {
    landing.calls
  } else {
    0
  })
}

spec fn calls_between(landings: [overflow.Landing], area: Int, center: Int) -> Int {
  landings.sum(landing => if landing.area == area and landing.center == center {
    landing.calls
  } else {
    0
  })
}

// An area's calls that one center answered before this round.
spec fn calls_between_until(
  landings: [overflow.Landing],
  area: Int,
  center: Int,
  round: Int,
) -> Int {
  landings.sum(
    landing => if landing.area == area and landing.center == center and landing.round < round {
      landing.calls
    } else {
      0
    }
  )
}

proof fn hops_count_the_landings(
  hops: [Hop],
  scenario: Scenario,
  codes: [Text],
  outcome: Outcome,
  area: Size,
  center: Int,
) {
  require is_played(scenario, codes, outcome)
    and area < scenario.centers.size
    and 0 <= center < scenario.centers.size
  require are_hops_of(
    hops,
    scenario.centers,
    codes,
    outcome,
    area,
    routing.planned_route(scenario, area),
  )
  claim answered_by(hops, codes[center])
    == calls_between_until(outcome.landings, area, center, hops.size)

  if hops.is_empty() { return }
  last = hops.size - 1
  hops_count_the_landings(hops[..last], scenario, codes, outcome, area, center)
}

proof fn loads_match_the_hops(
  scenario: Scenario,
  codes: [Text],
  outcome: Outcome,
  areas: [Area],
  loads: [Load],
) {
  require is_played(scenario, codes, outcome)
    and areas.size == scenario.centers.size
    and loads.size == areas.size
  require every at, area in areas { area.tells(scenario, codes, outcome, at) }
  require every at, load in loads { load.tells(scenario.centers[at], codes[at], outcome, at) }
  claim every load in loads { load.matches_the_hops(areas) }

  prove every at, load in loads {
    every count in 0..areas.size + 1 {
      areas[..count].sum(area => answered_by(area.hops, load.center))
        == outcome.landings.sum(landing => if landing.center == at and landing.area < count {
          landing.calls
        } else {
          0
        })
    }
  }

  prove every at, load in loads {
    areas.sum(area => answered_by(area.hops, load.center))
      == overflow.calls_at(outcome.landings, at)
  } by {
    prove areas[..areas.size] == areas
    sum_same(
      outcome.landings,
      landing => if landing.center == at and landing.area < areas.size { landing.calls } else { 0 },
      landing => if landing.center == at { landing.calls } else { 0 },
    )
  }
}
