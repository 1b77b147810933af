// What `report.of` claims of a report, in terms of the figures that a planner reads.
part of report

// ## Areas

spec fn Area.adds_up(self, home: Center) -> Bool {
  @offered == home.offered
    and @answered >= 0
    and @unanswered >= 0
    and @answered + @unanswered == @offered
}

// The hops are the area's route, as far as any of its calls went, and it gets its share at each.
spec fn Area.follows_the_plans(self, scenario: Scenario, codes: [Text], at: Size) -> Bool {
  centers = scenario.centers
  route = routing.planned_route(scenario, at)
  codes.get(at) == @area
    and @hops.size <= route.size
    and (@unanswered == 0 or @hops.size == route.size)
    and every round, hop in @hops {
      hop.round == round
        and codes.get(route[round]) == hop.center
        and hop.ring_seconds == routing.seconds_at(centers, route[..round])
        and hop.answered == rounds.answered_in(centers, routing.planned_routes(scenario), at, round)
    }
}

// Calls begin at their own center, never return to one, only go on to those that can dispatch for
// them, and never ring past the limit.
spec fn Area.is_routed_safely(self, scenario: Scenario, codes: [Text], at: Size) -> Bool {
  every round, hop in @hops {
    (round == 0) == (hop.center == @area)
      and (every earlier in 0..round { @hops[earlier].center != hop.center })
      and (round == 0 or any center in 0..scenario.centers.size {
        codes.get(center) == hop.center and routing.can_dispatch(scenario.centers, center, at)
      })
      and if scenario.max_ring_seconds is some(limit) { hop.ring_seconds <= limit }
  }
}

spec fn Area.hops_add_up(self) -> Bool {
  are_chained(@hops, @offered) and @hops.sum(hop => hop.answered) == @answered
}

// The calls that arrive at each hop are those that the ones before it left.
spec fn are_chained(hops: [Hop], offered: Int) -> Bool {
  every round, hop in hops {
    hop.arrived == offered - hops[..round].sum(earlier => earlier.answered)
      and hop.arrived > 0
      and 0 <= hop.answered <= hop.arrived
  }
}

// If any of its calls went unanswered, each center that they rang is full.
spec fn Area.wastes_no_desk(self, loads: [Load]) -> Bool {
  @unanswered == 0 or every hop in @hops {
    every load in loads {
      if load.center == hop.center { load.spare == 0 }
    }
  }
}

spec fn Area.gives_the_reason(self, scenario: Scenario, at: Size) -> Bool {
  route = routing.planned_route(scenario, at)
  reason = @unanswered_because else return @unanswered == 0
  @unanswered > 0 and match reason {
    :no_backup_left => routing.leaves_out_no_backup(scenario.centers, at, route)
    :rang_too_long => not routing.waits_through(scenario, route)
      and route.size < routing.planned_full_route(scenario.centers, at).size
  }
}

// ## Centers

spec fn Load.is_allowed(self, center: Center) -> Bool {
  if center.is_closed { return @own_calls == 0 and @overflow_calls == 0 }
  @own_calls == min(center.offered, staffed_desks(center))
    and @own_calls + @overflow_calls <= staffed_desks(center)
}

spec fn staffed_desks(center: Center) -> Int {
  if center.reduced_to is some(figure) and figure < center.capacity {
    figure
  } else {
    center.capacity
  }
}

spec fn Load.describes(self, center: Center, code: Str) -> Bool {
  @center == code
    and @is_closed == center.is_closed
    and @capacity == center.capacity
    and @reduced_to == center.reduced_to
    and @spare >= 0
    and @own_calls + @overflow_calls + @spare
      == if center.is_closed { 0 } else { staffed_desks(center) }
}

spec fn Load.matches_the_hops(self, areas: [Area]) -> Bool {
  @own_calls + @overflow_calls == areas.sum(area => answered_by(area.hops, @center))
}

spec fn answered_by(hops: [Hop], center: Str) -> Int {
  hops.sum(hop => if hop.center == center { hop.answered } else { 0 })
}

// ## Advice

// There's advice if any agreement would save a call.
spec fn is_best_advice(advice: Advice?, scenario: Scenario, codes: [Text]) -> Bool {
  given =
    advice else return agreements.none_leaves_fewer(scenario, agreements.unanswered_in(scenario))
  any agreement: agreements.Agreement { given.is_about(agreement, scenario, codes) }
}

// The advice names this agreement, which can be made. It says just what that would change, and no
// other would save more. It only displaces a first choice if that saves more calls.
spec fn Advice.is_about(
  self,
  agreement: agreements.Agreement,
  scenario: Scenario,
  codes: [Text],
) -> Bool {
  left = agreements.unanswered_in(scenario) - @calls_saved
  agreement.can_be_made(scenario)
    and codes.get(agreement.center) == @center
    and codes.get(agreement.backup) == @backup
    and @place == agreement.place
    and @backup_is_closed == scenario.centers[agreement.backup].is_closed
    and @calls_saved > 0
    and agreements.none_leaves_fewer(scenario, left)
    and agreement.only_goes_first_to_save_more(scenario, left)
    and (@place is :last or not scenario.centers[agreement.center].backups.is_empty())
    and every changed: Scenario {
      if agreement.is_all_that_differs(scenario, changed) {
        agreements.unanswered_in(changed) == left
          and lists_the_changes(
            @areas,
            agreements.unanswered_by_area(scenario),
            agreements.unanswered_by_area(changed),
            codes,
          )
      }
    }
}

spec fn lists_the_changes(
  changes: [AreaChange],
  before: [Int],
  after: [Int],
  codes: [Text],
) -> Bool {
  (every change in changes {
    change.unanswered_before != change.unanswered_after
      and any at in 0..before.size { change.is_of(at, before, after, codes) }
  })
    and every at in 0..before.size {
      after.get(at) == before[at]
        or any change in changes { change.is_of(at, before, after, codes) }
    }
}

spec fn AreaChange.is_of(self, at: Int, before: [Int], after: [Int], codes: [Text]) -> Bool {
  codes.get(at) == @area
    and before.get(at) == @unanswered_before
    and after.get(at) == @unanswered_after
}
