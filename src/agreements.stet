// Finds the one added agreement that would help most, by replaying the storm with each of them.
// Counting spare desks wouldn't do: a new backup changes who reaches which desks first, so it can
// help an area that never uses it, or take desks from one that had no other.
import ./overflow
import ./routing
import ./scenario { Center, Scenario }

// `center` adds `backup` to the end of its list.
pub data Agreement { center: Size, backup: Size }

pub fn Agreement.added_to(self, take scenario: Scenario) -> Scenario {
  scenario.centers[@center].backups.push(@backup)
  scenario
}

// The agreement that leaves the fewest calls unanswered, or none if no agreement saves a call. Of
// those that tie, it's the one whose answered calls ring least in all, and then the first.
pub fn best(scenario: Scenario) -> Agreement? {
  routes = routing.routes(scenario)
  before = overflow.play(scenario.centers, routes)
  if before.unanswered.sum() == 0 or before.spare.sum() == 0 { return none }

  // Nothing rings for less than 0 seconds, so the first to be chosen has to save a call.
  var chosen: Agreement? = none, least_harm = (before.unanswered.sum(), 0)
  for center in 0..scenario.centers.size {
    for backup, rerouted in rerouted_by_backup(scenario.centers, routes, center) {
      if rerouted.is_empty() { continue }

      agreement = Agreement { center, backup }
      harm = harm_after(agreement.added_to(copy scenario), copy routes, rerouted)
      if harm < least_harm { (chosen, least_harm) = (agreement, harm) }
    }
  }

  chosen
}

// For each backup that `center` could add, the areas whose excess calls would reach it sooner. It
// makes no difference to an area that never gets to this list, or has met that backup by its end.
fn rerouted_by_backup(centers: [Center], routes: [List<Size>], center: Size) -> List<List<Size>> {
  var rerouted = List.filled(centers.size, List<Size>())
  for area, route in routes {
    if centers[area].offered <= centers[area].room() { continue }
    round = route.find(center) else continue

    var is_met = List.filled(centers.size, false)
    is_met[area] = true
    for tried in route[..round + 1] {
      for backup in centers[tried].backups { is_met[backup] = true }
    }

    for backup, other in centers {
      if other.dispatches_for[area] and not is_met[backup] { rerouted[backup].push(area) }
    }
  }

  rerouted
}

// The calls that go unanswered, and the seconds that all the others ring, once the `rerouted` areas
// have taken up the scenario's new agreement.
fn harm_after(scenario: Scenario, take routes: List<List<Size>>, rerouted: [Size]) -> (Int, Int) {
  proved require routing.are_sound(scenario.centers, routes)

  for area in rerouted { routes[area] = routing.route(scenario, area) }
  outcome = overflow.play(scenario.centers, routes)
  (outcome.unanswered.sum(), outcome.total_ring_seconds(scenario.centers, routes))
}
