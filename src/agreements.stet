// Finds the one added agreement that would help most, by replaying the storm with each of them.
// Counting spare desks wouldn't do: a new backup changes who reaches which desks first, so it can
// help an area that never uses it, or take desks from one that had no other.
part proofs/agreements

import json { Json }
import ./rounds
import ./routing
import ./scenario { Center, Scenario, max_backups }
import ./search { Played, Score }

// `center` adds `backup` at one end of its list.
pub data Agreement { center: Size, backup: Size, place: Place }

pub type Place = first | last
pub Place is Json

pub fn Agreement.added_to(self, take scenario: Scenario) -> Scenario {
  claim @is_all_that_differs(old scenario, result)

  match @place {
    :first => scenario.centers[@center].backups.insert(0, @backup)
    :last => scenario.centers[@center].backups.push(@backup)
  }

  scenario
}

// ## The rules

// The center could put this backup in its plan: it's another center, it isn't on the list already,
// and the list has room for it.
pub spec fn Agreement.can_be_made(self, scenario: Scenario) -> Bool {
  @center < scenario.centers.size
    and @backup < scenario.centers.size
    and @backup != @center
    and not scenario.centers[@center].backups.has(@backup)
    and scenario.centers[@center].backups.size < max_backups
}

// `after` has this backup in its place on this center's list, and is otherwise the same as
// `before`.
pub spec fn Agreement.is_all_that_differs(self, before: Scenario, after: Scenario) -> Bool {
  @center < before.centers.size
    and after.max_ring_seconds == before.max_ring_seconds
    and after.centers.size == before.centers.size
    and every at, center in after.centers {
      was = before.centers[at]
      center == Center { ..was, backups: center.backups }
        and center.backups == if at == @center { @list_after(was.backups) } else { was.backups }
    }
}

pub spec fn Agreement.list_after(self, backups: [Size]) -> [Size] {
  match @place {
    :first => [@backup] + backups
    :last => backups + [@backup]
  }
}

// Each area's unanswered calls, if the whole storm is played with no shortcuts.
pub spec fn unanswered_by_area(scenario: Scenario) -> [Int] {
  rounds.at_end(scenario.centers, routing.planned_routes(scenario)).waiting
}

pub spec fn unanswered_in(scenario: Scenario) -> Int { unanswered_by_area(scenario).sum() }

// Whether at least this many calls go unanswered, whichever agreement is made.
pub spec fn none_leaves_fewer(scenario: Scenario, calls: Int) -> Bool {
  none_placed_leaves_fewer(scenario, :first, calls)
    and none_placed_leaves_fewer(scenario, :last, calls)
}

pub spec fn none_placed_leaves_fewer(scenario: Scenario, place: Place, calls: Int) -> Bool {
  every center in 0..scenario.centers.size {
    every backup in 0..scenario.centers.size {
      Agreement { center, backup, place }.leaves_at_least(scenario, calls)
    }
  }
}

pub spec fn Agreement.leaves_at_least(self, scenario: Scenario, calls: Int) -> Bool {
  every changed: Scenario {
    if @can_be_made(scenario) and @is_all_that_differs(scenario, changed) {
      unanswered_in(changed) >= calls
    }
  }
}

// If it goes first, and leaves this many calls unanswered, any that goes last would leave more.
pub spec fn Agreement.only_goes_first_to_save_more(self, scenario: Scenario, calls: Int) -> Bool {
  @place is :last or none_placed_leaves_fewer(scenario, :last, calls + 1)
}

// ## The search

// The lower wins a tie.
table Place.rank(self) -> Int {
  :last  => 0
  :first => 1
}

// The agreement that leaves the fewest calls unanswered, or none if no agreement saves a call. Of
// those that tie, any that goes last beats any that goes first, since managers would rather keep
// their first choice. Then it's the one whose answered calls ring least in all, and then the one
// with the earliest center and backup.
pub fn best(scenario: Scenario) -> Agreement? {
  claim if result is none { none_leaves_fewer(scenario, unanswered_in(scenario)) }
  claim if result is some(chosen) { chosen.can_be_made(scenario) }
  claim every changed: Scenario {
    if result is some(chosen) and chosen.is_all_that_differs(scenario, changed) {
      unanswered_in(changed) < unanswered_in(scenario)
        and none_leaves_fewer(scenario, unanswered_in(changed))
        and chosen.only_goes_first_to_save_more(scenario, unanswered_in(changed))
    }
  }

  today = search.play(scenario)
  if not today.could_improve() {
    proof nothing_helps(scenario)
    return none
  }

  var chosen: Agreement? = none, lowest = search.score_to_beat(today.unanswered.sum())
  for center in 0..scenario.centers.size {
    if scenario.centers[center].backups.size >= max_backups { continue }

    for backup, rerouted in rerouted_by_backup(scenario.centers, today.routes, center) {
      invariant is_best_so_far(scenario, chosen, lowest, center, backup)

      for done, place in Place.all {
        invariant is_best_so_far(scenario, chosen, lowest, center, backup)
        invariant every tried in Place.all[..done] {
          Agreement { center, backup, place: tried }.is_no_better(scenario, lowest)
        }

        agreement = Agreement { center, backup, place }
        if rerouted.is_empty() {
          proof changes_nothing(scenario, agreement)
          continue
        }

        score = agreement.score(scenario, today, rerouted)
        if score < lowest { (chosen, lowest) = (agreement, score) }
      }
    }
  }

  chosen
}

// For each backup that `center` could add, the areas whose excess calls would reach it sooner. In
// either place, it makes no difference to an area that never gets to this list, or has already met
// that backup. One that's on this list can't be added, so it has no areas.
pub fn rerouted_by_backup(
  centers: [Center],
  routes: [List<Size>],
  center: Size,
) -> List<List<Size>> {
  proved require routing.are_sound(centers, routes)
  claim result.size == centers.size
  claim every backup, areas in result { areas.is_empty() or is_new_to(centers, center, backup) }

  claim every backup, areas in result {
    every area in 0..routes.size {
      if may_reroute(centers, area, routes[area], center, backup) { areas.has(area) }
    }
  }

  var rerouted = List.filled(centers.size, List<Size>())
  for area, route in routes {
    if centers[area].offered <= centers[area].room() { continue }
    round = route.find(center) else continue

    var is_met = List.filled(centers.size, false)
    is_met[area] = true
    for step, tried in route[..round + 1] {
      invariant is_met.size == centers.size and every other in 0..centers.size {
        if is_met[other] { is_met_by(centers, area, route, round, other) }
      }

      invariant is_met[area] and every earlier in 0..step {
        every named in centers[route[earlier]].backups { is_met.get(named) == true }
      }

      for backup in centers[tried].backups { is_met[backup] = true }
    }

    for backup, other in centers {
      invariant every at, areas in rerouted { areas.is_empty() or is_new_to(centers, center, at) }

      if other.dispatches_for[area] and not is_met[backup] { rerouted[backup].push(area) }
    }
  }

  rerouted
}

// Its score, once the `rerouted` areas have taken it up.
fn Agreement.score(self, scenario: Scenario, today: Played, rerouted: [Size]) -> Score {
  proved require today.is_of(scenario) and is_new_to(scenario.centers, @center, @backup)
  proved require every area, route in today.routes {
    if may_reroute(scenario.centers, area, route, @center, @backup) { rerouted.has(area) }
  }

  claim @leaves(scenario, result.unanswered) and result.ring_seconds >= 0
  claim result.rank == @place.rank()

  changed = @added_to(copy scenario)
  after = today.replay(changed, rerouted)

  // These routes only differ from a whole replay's where an area has no excess to send.
  prove every area in 0..after.routes.size {
    if rounds.has_excess(scenario.centers, area) {
      after.routes[area] == routing.planned_route(changed, area)
    }
  } by {
    keeps_its_route(scenario, changed, self, area)
  }

  proof rounds.only_the_excess_travels(
    changed.centers,
    after.routes,
    changed.centers,
    routing.planned_routes(changed),
    changed.centers.size,
  )

  after.score(@place.rank())
}
