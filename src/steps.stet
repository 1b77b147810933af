// Finds the one step that would help most over several storms, at no area's expense. Throughout,
// `storms` has the same plans under each of the storms.
import ./agreements { Agreement, Place }
import ./overflow
import ./routing
import ./scenario { Scenario, max_backups }

// `center` adds `backup` to its list if there's a `place`, and `backup` starts dispatching for that
// center's area if there's `new_dispatch`.
pub data Step { center: Size, backup: Size, place: Place?, new_dispatch: Bool }

pub data Pair { center: Size, backup: Size }

pub fn Step.take_in(self, edit scenario: Scenario) {
  if @new_dispatch { scenario.centers[@backup].dispatches_for[@center] = true }
  if @place is some(place) {
    scenario = Agreement { center: @center, backup: @backup, place }.added_to(scenario)
  }
}

// Whether the plans have room for all that it does, and don't have any of it already.
fn Step.fits(self, scenario: Scenario) -> Bool {
  list = scenario.centers[@center].backups
  @backup != @center
    and (@place is none or (list.size < max_backups and not list.has(@backup)))
    and not (@new_dispatch and scenario.centers[@backup].dispatches_for[@center])
}

// ## The search

data Kind { place: Place?, new_dispatch: Bool }

// In the order that wins a tie. New dispatching costs money, and managers would rather keep their
// lists, or at least their first choice.
const kinds: List<Kind> = [
  Kind { place: :last, new_dispatch: false },
  Kind { place: :first, new_dispatch: false },
  Kind { place: none, new_dispatch: true },
  Kind { place: :last, new_dispatch: true },
  Kind { place: :first, new_dispatch: true },
]

// Of the steps that leave no area worse off in any storm, the one that saves the most calls in all,
// or none if none saves a call. A tie goes to the earliest of the `kinds`, then to the one whose
// answered calls ring least, and then to the earliest center and backup.
pub fn best(storms: [Scenario], ruled_out: Set<Pair>) -> Step? {
  size = storms[0].centers.size
  today = storms.map(storm => play(storm, routing.routes(storm)))

  // A harm is the calls left unanswered, the kind's rank, and the seconds of ringing. Nothing can
  // beat this one on the last two, so whatever is chosen has to save a call.
  var chosen: Step? = none, least_harm = (today.sum(played => played.unanswered.sum()), 0, 0)
  for center in 0..size {
    rerouted = List.filled_by(storms.size, at => {
      agreements.rerouted_by_backup(storms[at].centers, today[at].routes, center)
    })

    for backup in 0..size {
      if ruled_out.has(Pair { center, backup }) { continue }

      for rank, kind in kinds {
        step = Step { center, backup, place: kind.place, new_dispatch: kind.new_dispatch }
        (unanswered, seconds) = harm_after(step, storms, today, rerouted) else continue
        harm = (unanswered, rank, seconds)
        if harm < least_harm { (chosen, least_harm) = (step, harm) }
      }
    }
  }

  chosen
}

// Each area's route and unanswered calls in one storm, and the seconds that all the others ring.
data Played { routes: List<List<Size>>, unanswered: List<Int>, seconds: Int }

fn play(storm: Scenario, take routes: List<List<Size>>) -> Played {
  outcome = overflow.play(storm.centers, routes)
  seconds = outcome.total_ring_seconds(storm.centers, routes)
  Played { routes, unanswered: outcome.unanswered, seconds }
}

// The unanswered calls and the seconds of ringing in all the storms, once the step is taken. It's
// none if the step can't be taken, or would leave an area worse off. For each storm and backup,
// `rerouted` has the areas that would be affected if the step's center added that backup.
fn harm_after(
  step: Step,
  storms: [Scenario],
  today: [Played],
  rerouted: [List<List<Size>>],
) -> (Int, Int)? {
  var unanswered = 0, seconds = 0
  for at, storm in storms {
    if not step.fits(storm) { return none }

    harm = try today[at].harm_after(step, storm, rerouted[at][step.backup])
    unanswered += harm.0
    seconds += harm.1
  }

  (unanswered, seconds)
}

fn Played.harm_after(self, step: Step, storm: Scenario, rerouted: [Size]) -> (Int, Int)? {
  // New dispatching only affects the center's own area.
  var areas: List<Size> = if step.place is none { [] } else { copy rerouted }
  if step.new_dispatch { areas.push(step.center) }
  if areas.is_empty() { return (@unanswered.sum(), @seconds) }

  var changed = copy storm, routes = copy @routes
  step.take_in(edit changed)
  for area in areas { routes[area] = routing.route(changed, area) }

  after = play(changed, routes)
  for area, calls in after.unanswered {
    if calls > @unanswered[area] { return none }
  }

  (after.unanswered.sum(), after.seconds)
}
