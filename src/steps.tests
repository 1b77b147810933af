import ./model
import ./overflow
import ./samples { center }
import ./scenario { Center }

fn best_for(centers: List<Center>) -> Step? { best([Scenario { centers }], Set()) }

test "a backup that the calls skip on another center's list only has to start dispatching" {
  chosen = best_for([
    center(offered: 5, backups: [1]),
    center(backups: [2]),
    center(capacity: 5, not_for: [0]),
  ])
  expect chosen == Step { center: 0, backup: 2, place: none, new_dispatch: true }
}

test "a center adds a backup that can't dispatch for it, for the areas that come through" {
  chosen = best_for([
    center(offered: 5, backups: [2]),
    center(offered: 5, backups: [2]),
    center(),
    center(capacity: 10, not_for: [2]),
  ])
  expect chosen == Step { center: 2, backup: 3, place: :last, new_dispatch: false }
}

test "going first beats new dispatching on a tie, but not if that saves one more call" {
  desks = each(5, 6)
  centers: List<Center> = [
    center(offered: 9, backups: [1, 2]),
    center(capacity: desks, not_for: [0]),
    center(),
    center(capacity: 5),
  ]
  expect best([Scenario { centers, max_ring_seconds: 10 }], Set())
    == if desks == 5 {
      Step { center: 0, backup: 3, place: :first, new_dispatch: false }
    } else {
      Step { center: 0, backup: 1, place: none, new_dispatch: true }
    }
}

test "no step is chosen at another area's expense, however many calls it would save" {
  centers: List<Center> = [
    center(offered: 1, backups: [2]),
    center(offered: 900),
    center(backups: [3]),
    center(capacity: 900),
  ]

  // The second area's callers would hang up before they got there behind the first's.
  storm = Scenario { centers, max_ring_seconds: 20 }
  expect best([storm], Set()) is none and agreements.best(storm) is not none
}

test "a step never gives a backup an area other than the center's own" {
  centers: List<Center> = [
    center(offered: 5, backups: [1]),
    center(),
    center(capacity: 5, not_for: [0, 1]),
  ]
  expect best([Scenario { centers }], Set.of([Pair { center: 0, backup: 2 }])) is none
}

expect best_for([]) is none

fn Step.as_deal(self) -> model.Deal {
  place = @place?.name else ""
  model.Deal { center: @center, backup: @backup, place, new_dispatch: @new_dispatch }
}

test "the step agrees with a model that follows each call, and tries every step" {
  set_time_limit(120s)
  var found = Map<Kind, Int>()
  for seed in 0..2000 {
    season = samples.season(u64(seed))
    ruled_out = Set.of(season.ruled_out.map(((center, backup)) => Pair { center, backup }))
    chosen = best(season.storms, ruled_out)
    expect chosen.map(step => step.as_deal()) == model.best_deal(season.storms, season.ruled_out)

    step = chosen else continue
    found.increment(Kind { place: step.place, new_dispatch: step.new_dispatch })
  }

  // Each kind of step is among them.
  expect found.size == 5 and found.all((_, count) => count >= 20)
}

// Replays each whole storm for every step. It's quick enough for regions and volumes that are
// beyond the model, and it checks how ties are broken by ringing and by code.
fn best_with_no_shortcuts(storms: [Scenario]) -> model.Deal? {
  plans = storms[0].centers
  (before, _) = replay_all(storms)
  var helpful = List<((Int, Bool, Int, Int, Int, Int), model.Deal)>()
  for center, plan in plans {
    for backup in 0..plans.size {
      for order, place in ["", "last", "first"] {
        if backup == center { continue }
        if place != "" and (plan.backups.has(backup) or plan.backups.size == 20) { continue }
        for new_dispatch in [false, true] {
          deal = model.Deal { center, backup, place, new_dispatch }
          (after, seconds) = replay_all(storms.map(storm => model.with_deal(storm, deal)))
          if after == before or any at in 0..after.size { after[at] > before[at] } { continue }
          helpful.push(((after.sum(), new_dispatch, order, seconds, center, backup), deal))
        }
      }
    }
  }

  helpful.min_by(entry => entry.0).map(entry => entry.1)
}

// For each storm in turn, each area's unanswered calls. Then the ringing of all the others.
fn replay_all(storms: [Scenario]) -> (List<Int>, Int) {
  var unanswered = List<Int>(), seconds = 0
  for storm in storms {
    routes = routing.routes(storm)
    outcome = overflow.play(storm.centers, routes)
    unanswered.extend(outcome.unanswered)
    for landing in outcome.landings {
      for tried in routes[landing.area][..landing.round] {
        seconds += landing.calls * storm.centers[tried].ring_seconds
      }
    }
  }

  (unanswered, seconds)
}

test "the search agrees with a whole replay of every step, in larger regions" {
  set_time_limit(120s)
  (backups, calls) = each((2, 5), (4, 10_000_000), (20, 1000))
  most = samples.Limits {
    centers: 24,
    backups,
    capacity: calls,
    offered: calls,
    max_ring_seconds: 20,
  }

  var advised = 0
  for seed in 0..40 {
    storms = samples.season(u64(seed), most).storms
    chosen = best(storms, Set())
    expect chosen.map(step => step.as_deal()) == best_with_no_shortcuts(storms)
    if chosen is not none and storms[0].centers.size > 12 { advised += 1 }
  }

  // Enough of the large ones have a step to find.
  expect advised >= 10
}
