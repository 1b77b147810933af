// Finds the one step that would help most over several storms, at no area's expense. Throughout,
// `storms` has the same plans under each of the storms.
part proofs/steps

import ./agreements { Agreement, Place, unanswered_by_area, unanswered_in }
import ./rounds
import ./routing
import ./scenario { Center, Scenario, max_backups }
import ./search { Played, Score }

// `center` adds `backup` to its list if there's a `place`, and `backup` starts dispatching for that
// center's area if there's `new_dispatch`.
pub data Step { center: Size, backup: Size, place: Place?, new_dispatch: Bool }

pub data Pair { center: Size, backup: Size }

pub fn Step.taken_in(self, take scenario: Scenario) -> Scenario {
  proved require @can_be_taken(scenario)
  claim result == @after(old scenario)

  if @place is some(place) {
    scenario = Agreement { center: @center, backup: @backup, place }.added_to(scenario)
  }

  if @new_dispatch { scenario.centers[@backup].dispatches_for[@center] = true }
  scenario
}

// ## The rules

// It's between two centers and does something. A backup that it adds has room on the list and isn't
// on it already, and dispatching that it calls new is new.
pub spec fn Step.can_be_taken(self, scenario: Scenario) -> Bool {
  @center < scenario.centers.size
    and @backup < scenario.centers.size
    and @backup != @center
    and (@place is not none or @new_dispatch)
    and (if @place is some(place) {
      Agreement { center: @center, backup: @backup, place }.can_be_made(scenario)
    })
    and if @new_dispatch {
      scenario.centers[@backup].dispatches_for.get(@center) == false
    }
}

// The plans once it's taken. Nothing else in them changes.
pub spec fn Step.after(self, scenario: Scenario) -> Scenario {
  claim result.centers.size == scenario.centers.size

  if not @can_be_taken(scenario) { return scenario }
  listed = @with_backup(scenario)
  if not @new_dispatch { return listed }

  backup = listed.centers[@backup]
  changed = Center { ..backup, dispatches_for: backup.dispatches_for.with_item_at(@center, true) }
  Scenario { ..listed, centers: listed.centers.with_item_at(@backup, changed) }
}

spec fn Step.with_backup(self, scenario: Scenario) -> Scenario {
  place = @place else return scenario
  agreement = Agreement { center: @center, backup: @backup, place }
  if not agreement.can_be_made(scenario) { return scenario }

  center = scenario.centers[@center]
  changed = Center { ..center, backups: agreement.list_after(center.backups) }
  Scenario { ..scenario, centers: scenario.centers.with_item_at(@center, changed) }
}

pub spec fn Step.harms_no_area(self, storm: Scenario) -> Bool {
  every area in 0..storm.centers.size {
    unanswered_by_area(@after(storm))[area] <= unanswered_by_area(storm)[area]
  }
}

spec fn Step.suits(self, storms: [Scenario]) -> Bool {
  every storm in storms { @can_be_taken(storm) and @harms_no_area(storm) }
}

pub spec fn Step.is_allowed(self, storms: [Scenario], ruled_out: Set<Pair>) -> Bool {
  not ruled_out.has(Pair { center: @center, backup: @backup }) and @suits(storms)
}

pub spec fn unanswered_in_all(storms: [Scenario]) -> Int {
  storms.sum(storm => unanswered_in(storm))
}

// The calls that go unanswered in all the storms, once it's taken.
pub spec fn Step.leaves(self, storms: [Scenario]) -> Int {
  storms.sum(storm => unanswered_in(@after(storm)))
}

// The lower wins a tie. Whether there's new dispatching comes first, and then the place.
spec fn Step.tie_rank(self) -> Int {
  (if @new_dispatch { 3 } else { 0 }) + match @place {
    none => 0
    some(:last) => 1
    some(:first) => 2
  }
}

// It's allowed, and saves a call. No other would save more, or as many and win the tie.
pub spec fn Step.is_best(self, storms: [Scenario], ruled_out: Set<Pair>) -> Bool {
  @is_allowed(storms, ruled_out)
    and @leaves(storms) < unanswered_in_all(storms)
    and every other: Step {
      if other.is_allowed(storms, ruled_out) {
        other.leaves(storms) > @leaves(storms)
          or (other.leaves(storms) == @leaves(storms) and other.tie_rank() >= @tie_rank())
      }
    }
}

pub spec fn none_helps(storms: [Scenario], ruled_out: Set<Pair>) -> Bool {
  every step: Step {
    if step.is_allowed(storms, ruled_out) { step.leaves(storms) >= unanswered_in_all(storms) }
  }
}

// ## The search

data Kind { place: Place?, new_dispatch: Bool }

// In the order that wins a tie. New dispatching costs money, and managers would rather keep their
// lists, or at least their first choice.
const kinds: List<Kind> = [
  Kind { place: :last, new_dispatch: false },
  Kind { place: :first, new_dispatch: false },
  Kind { place: none, new_dispatch: true },
  Kind { place: :last, new_dispatch: true },
  Kind { place: :first, new_dispatch: true },
]

// Of the steps that leave no area worse off in any storm, the one that saves the most calls in all,
// or none if none saves a call. A tie goes to the earliest of the `kinds`, then to the one whose
// answered calls ring least, and then to the earliest center and backup.
pub fn best(storms: [Scenario], ruled_out: Set<Pair>) -> Step? {
  require every storm in storms { storm.centers.size == storms[0].centers.size }
  claim if result is some(step) {
    step.is_best(storms, ruled_out)
  } else {
    none_helps(storms, ruled_out)
  }

  // Trying the steps can take minutes, so nobody waits for that when the totals rule them all out.
  claim before Step.score(_, _, _, _, _) {
    any storm in storms { search.has_room_to_improve(storm) }
  }

  today = storms.map(storm => search.play(storm))
  if not today.any(played => played.could_improve()) {
    proof nothing_helps(storms, ruled_out)
    return none
  }

  // The search starts from what a whole replay of today's plans would give.
  prove today.sum(played => played.unanswered.sum()) == unanswered_in_all(storms) by {
    prove today.map(played => played.unanswered.sum()) == storms.map(storm => unanswered_in(storm))
  }

  size = storms[0].centers.size
  var chosen: Step? = none
  var lowest = search.score_to_beat(today.sum(played => played.unanswered.sum()))
  for center in 0..size {
    invariant is_best_so_far(storms, ruled_out, chosen, lowest, center, 0, 0)

    rerouted = List.filled_by(storms.size, at => {
      agreements.rerouted_by_backup(storms[at].centers, today[at].routes, center)
    })

    for backup in 0..size {
      invariant is_best_so_far(storms, ruled_out, chosen, lowest, center, backup, 0)

      if ruled_out.has(Pair { center, backup }) { continue }

      for rank, kind in kinds {
        invariant is_best_so_far(storms, ruled_out, chosen, lowest, center, backup, rank)

        step = Step { center, backup, place: kind.place, new_dispatch: kind.new_dispatch }
        score = step.score(rank, storms, today, rerouted) else continue
        if score < lowest { (chosen, lowest) = (step, score) }
      }
    }
  }

  chosen
}

// Its score over all the storms, where `rank` is its kind's. It's none if the step can't be taken,
// or would leave an area worse off. For each storm and backup, `rerouted` has the areas that would
// be affected if the step's center added that backup.
fn Step.score(
  self,
  rank: Int,
  storms: [Scenario],
  today: [Played],
  rerouted: [List<List<Size>>],
) -> Score? {
  proved require @place is not none or @new_dispatch
  proved require every storm in storms { max(@center, @backup) < storm.centers.size }
  proved require today.size == storms.size and rerouted.size == storms.size
  proved require every at, storm in storms {
    today[at].is_of(storm) and lists_the_rerouted(rerouted[at], storm, @center)
  }

  claim (result is not none) == @suits(storms)
  claim if result is some(score) {
    score.unanswered == @leaves(storms) and score.rank == rank and score.ring_seconds >= 0
  }

  var unanswered = 0, ring_seconds = 0
  for at, storm in storms {
    // The step suits each storm so far, and the total is what a whole replay of those would give.
    invariant @suits(storms[..at]) and unanswered == @leaves(storms[..at]) and ring_seconds >= 0

    if not @fits(storm) { return none }

    score = try @score_in_one_storm(rank, storm, today[at], rerouted[at][@backup])
    unanswered += score.unanswered
    ring_seconds += score.ring_seconds
  }

  Score { unanswered, rank, ring_seconds }
}

// Whether the plans have room for all that it does, and don't have any of it already.
fn Step.fits(self, scenario: Scenario) -> Bool {
  list = scenario.centers[@center].backups
  @backup != @center
    and (@place is none or (list.size < max_backups and not list.has(@backup)))
    and not (@new_dispatch and scenario.centers[@backup].dispatches_for[@center])
}

// It's none if the step would leave an area worse off in this storm.
fn Step.score_in_one_storm(
  self,
  rank: Int,
  storm: Scenario,
  today: Played,
  rerouted: [Size],
) -> Score? {
  proved require today.is_of(storm) and @can_be_taken(storm)
  proved require has_the_rerouted(rerouted, storm, @center, @backup)
  claim (result is not none) == @harms_no_area(storm)
  claim if result is some(score) {
    score.unanswered == unanswered_in(@after(storm)) and score.ring_seconds >= 0
  }

  // New dispatching only affects the center's own area.
  var areas: List<Size> = if @place is none { [] } else { copy rerouted }
  if @new_dispatch { areas.push(@center) }
  if areas.is_empty() {
    proof rerouting_is_enough(self, storm, areas, today.routes)
    return today.score(rank)
  }

  after = today.replay(@taken_in(storm), areas)
  proof rerouting_is_enough(self, storm, areas, after.routes)
  for area, calls in after.unanswered {
    if calls > today.unanswered[area] { return none }
  }

  after.score(rank)
}
