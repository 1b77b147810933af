// Why the search's shortcuts lose nothing.
part of agreements

spec fn Agreement.leaves(self, scenario: Scenario, calls: Int) -> Bool {
  every changed: Scenario {
    if @is_all_that_differs(scenario, changed) { unanswered_in(changed) == calls }
  }
}

// Of the agreements that come before this center and backup, `chosen` leaves the fewest calls.
spec fn is_best_so_far(
  scenario: Scenario,
  chosen: Agreement?,
  lowest: Score,
  center: Int,
  backup: Int,
) -> Bool {
  size = scenario.centers.size
  (if chosen is some(agreement) {
    agreement.center < size
      and agreement.backup < size
      and agreement.leaves(scenario, lowest.unanswered)
      and lowest.unanswered < unanswered_in(scenario)
      and lowest.rank == agreement.place.rank()
  } else {
    lowest.unanswered == unanswered_in(scenario) and lowest.rank == 0 and lowest.ring_seconds == 0
  })
    and every tried in 0..size {
      every added in 0..size {
        if tried < center or (tried == center and added < backup) {
          Agreement { center: tried, backup: added, place: :first }.is_no_better(scenario, lowest)
            and Agreement { center: tried, backup: added, place: :last }.is_no_better(
              scenario, lowest,
            )
        }
      }
    }
}

// If the best so far goes first, one that goes last mustn't even tie with it.
spec fn Agreement.is_no_better(self, scenario: Scenario, lowest: Score) -> Bool {
  would_win_a_tie = @place.rank() < lowest.rank
  @leaves_at_least(scenario, lowest.unanswered + if would_win_a_tie { 1 } else { 0 })
}

pub spec fn is_new_to(centers: [Center], center: Int, backup: Size) -> Bool {
  backup != center and not routing.backups_of(centers, center).has(backup)
}

// Whether the area's calls have met `backup` by the end of the list of this round's center.
spec fn is_met_by(centers: [Center], area: Int, route: [Size], round: Int, backup: Int) -> Bool {
  backup == area or any earlier in 0..min(round + 1, route.size) {
    any named in routing.backups_of(centers, route[earlier]) { named == backup }
  }
}

// Whether the area has excess calls, which would reach `backup` sooner if `center` added it.
pub spec fn may_reroute(
  centers: [Center],
  area: Int,
  route: [Size],
  center: Size,
  backup: Int,
) -> Bool {
  round = route.find(center) else return false
  rounds.has_excess(centers, area)
    and routing.can_dispatch(centers, backup, area)
    and not is_met_by(centers, area, route, round, backup)
}

// On an empty list the two places give the same plan, so they tie.
pub proof fn goes_last_on_an_empty_list(scenario: Scenario, chosen: Agreement, changed: Scenario) {
  require chosen.can_be_made(scenario) and chosen.is_all_that_differs(scenario, changed)
  require chosen.only_goes_first_to_save_more(scenario, unanswered_in(changed))
  claim chosen.place is :last or not scenario.centers[chosen.center].backups.is_empty()
}

// ## Giving up early

proof fn nothing_helps(scenario: Scenario) {
  require not search.has_room_to_improve(scenario)
  claim none_leaves_fewer(scenario, unanswered_in(scenario))

  prove every agreement: Agreement {
    every changed: Scenario {
      if agreement.is_all_that_differs(scenario, changed) {
        unanswered_in(changed) >= unanswered_in(scenario)
      }
    }
  } by {
    search.saves_no_call(scenario, changed)
  }
}

// ## Skipping agreements and areas

proof fn changes_nothing(scenario: Scenario, agreement: Agreement) {
  require routing.are_sound(scenario.centers, routing.planned_routes(scenario))
  require every area in 0..scenario.centers.size {
    not may_reroute(
      scenario.centers,
      area,
      routing.planned_route(scenario, area),
      agreement.center,
      agreement.backup,
    )
  }

  claim agreement.leaves_at_least(scenario, unanswered_in(scenario))

  prove every changed: Scenario {
    if agreement.can_be_made(scenario) and agreement.is_all_that_differs(scenario, changed) {
      unanswered_in(changed) == unanswered_in(scenario)
    }
  } by {
    prove every area in 0..scenario.centers.size {
      if rounds.has_excess(scenario.centers, area) {
        routing.planned_route(changed, area) == routing.planned_route(scenario, area)
      }
    } by {
      keeps_its_route(scenario, changed, agreement, area)
    }

    rounds.only_the_excess_travels(
      scenario.centers,
      routing.planned_routes(scenario),
      changed.centers,
      routing.planned_routes(changed),
      scenario.centers.size,
    )
  }
}

pub proof fn keeps_its_route(
  scenario: Scenario,
  changed: Scenario,
  agreement: Agreement,
  area: Size,
) {
  require agreement.is_all_that_differs(scenario, changed)
    and is_new_to(scenario.centers, agreement.center, agreement.backup)
    and rounds.has_excess(scenario.centers, area)
  require routing.is_sound(scenario.centers, area, routing.planned_route(scenario, area))
  claim may_reroute(
    scenario.centers,
    area,
    routing.planned_route(scenario, area),
    agreement.center,
    agreement.backup,
  ) or routing.planned_route(changed, area) == routing.planned_route(scenario, area)

  route = routing.planned_route(scenario, area)
  if may_reroute(scenario.centers, area, route, agreement.center, agreement.backup) { return }

  // The two full routes agree on all that callers reach, and on the center after that.
  follows_the_same_lists(scenario, changed, agreement, area, route.size)
  routing.only_grows(scenario.centers, area, route.size, scenario.centers.size)
  routing.only_grows(changed.centers, area, route.size, scenario.centers.size)
  full = routing.planned_full_route(scenario.centers, area)
  changed_full = routing.planned_full_route(changed.centers, area)
  prove route.is_prefix_of(changed_full)
    and (route.size < full.size) == (route.size < changed_full.size)
  prove every round in 0..route.size + 1 {
    routing.waits_through(changed, changed_full[..round])
      == routing.waits_through(scenario, full[..round])
  }

  prove routing.planned_route(changed, area).size == route.size
}

// Either the route never comes to the longer list, or the new backup adds nothing to it.
proof fn follows_the_same_lists(
  scenario: Scenario,
  changed: Scenario,
  agreement: Agreement,
  area: Size,
  count: Int,
) {
  require agreement.is_all_that_differs(scenario, changed)
    and is_new_to(scenario.centers, agreement.center, agreement.backup)
    and rounds.has_excess(scenario.centers, area)
  require routing.is_sound(scenario.centers, area, routing.planned_route(scenario, area))
  require not may_reroute(
    scenario.centers,
    area,
    routing.planned_route(scenario, area),
    agreement.center,
    agreement.backup,
  )
  require 0 <= count <= routing.planned_route(scenario, area).size
  claim routing.after_lists(changed.centers, area, count)
    == routing.after_lists(scenario.centers, area, count)

  if count == 0 { return }
  follows_the_same_lists(scenario, changed, agreement, area, count - 1)
  centers = scenario.centers
  route = routing.planned_route(scenario, area)
  before = routing.after_lists(centers, area, count - 1)
  routing.only_grows(centers, area, count - 1, centers.size)
  prove before.get(count - 1) == route[count - 1]
  list = routing.backups_of(centers, route[count - 1])
  adds_the_same_backups(scenario, changed, agreement, area, before, list)

  if route[count - 1] == agreement.center {
    prove route.find(agreement.center) == count - 1
    if routing.can_dispatch(centers, agreement.backup, area) {
      prove is_met_by(centers, area, route, count - 2, agreement.backup)
      routing.only_grows(centers, area, 0, count - 1)
      prove every earlier in 0..count - 1 {
        every named in routing.backups_of(centers, route[earlier]) {
          if routing.can_dispatch(centers, named, area) { before.has(named) }
        }
      } by {
        routing.only_grows(centers, area, earlier, centers.size)
        routing.only_grows(centers, area, earlier + 1, count - 1)
        prove routing.after_lists(centers, area, earlier).get(earlier) == route[earlier]
      }

      prove before.has(agreement.backup)
    }

    is_skipped_in_either_place(changed.centers, agreement, area, before, list)
    prove routing.backups_of(changed.centers, agreement.center) == agreement.list_after(list)
  }
}

proof fn is_skipped_in_either_place(
  centers: [Center],
  agreement: Agreement,
  area: Size,
  route: [Size],
  list: [Size],
) {
  require route.has(agreement.backup) or not routing.can_dispatch(centers, agreement.backup, area)
  claim routing.with_list(centers, area, route, agreement.list_after(list))
    == routing.with_list(centers, area, route, list)

  if agreement.place is :last or list.is_empty() { return }

  is_skipped_in_either_place(centers, agreement, area, route, list[..list.size - 1])
}

proof fn adds_the_same_backups(
  scenario: Scenario,
  changed: Scenario,
  agreement: Agreement,
  area: Size,
  route: [Size],
  list: [Size],
) {
  require agreement.is_all_that_differs(scenario, changed)
  claim routing.with_list(changed.centers, area, route, list)
    == routing.with_list(scenario.centers, area, route, list)
}
