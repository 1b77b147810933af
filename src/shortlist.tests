import ./model
import ./samples { Season }

// Not in the order of their codes.
const storm_codes: List<Text> = ["gale", "flood", "surge", "blizzard", "heat"]

// As if the storm only gave figures for the areas that make calls.
fn silent_areas(storm: Scenario) -> List<Text> {
  areas = List.filled_by(storm.centers.size, area => area)
  areas.filter(area => storm.centers[area].offered == 0).map(area => samples.codes[area])
}

fn question_for(season: Season, max_steps: Size) -> Question {
  Question {
    storms: List.filled_by(season.storms.size, at => AskedStorm {
      code: storm_codes[at],
      scenario: season.storms[at],
      centers_left_out: silent_areas(season.storms[at]),
    }),
    codes: copy samples.codes[..season.storms[0].centers.size],
    ruled_out: Set.of(season.ruled_out.map(((center, backup)) => Pair { center, backup })),
    max_steps,
  }
}

fn by_model(season: Season, max_steps: Size) -> Shortlist {
  size = season.storms[0].centers.size
  var storms = copy season.storms, advised = List<Advice>()
  for _ in 0..max_steps {
    deal = model.best_deal(storms, season.ruled_out) else break
    before = model.lost_calls(storms)
    storms = storms.map(storm => model.with_deal(storm, deal))
    after = model.lost_calls(storms)
    changed = List.filled_by(after.size, at => at).filter(at => after[at] != before[at])
    closing =
      List.filled_by(storms.size, at => at).filter(at => storms[at].centers[deal.backup].is_closed)
    advised.push(Advice {
      center: samples.codes[deal.center],
      backup: samples.codes[deal.backup],
      place: Place.from_name(deal.place),
      new_dispatch: deal.new_dispatch,
      calls_saved: changed.sum(at => before[at] - after[at]),
      backup_closed_in: closing.map(at => storm_codes[at]),
      areas: changed.map(at => AreaChange {
        storm: storm_codes[at / size],
        area: samples.codes[at % size],
        unanswered_before: before[at],
        unanswered_after: after[at],
      }),
    })
  }

  Shortlist {
    steps: advised,
    storms: List.filled_by(storms.size, at => StormChange {
      storm: storm_codes[at],
      unanswered_before: model.lost_calls([season.storms[at]]).sum(),
      unanswered_after: model.lost_calls([storms[at]]).sum(),
      centers_left_out: silent_areas(season.storms[at]),
    }),
    stopped_because: match (model.lost_calls(storms).sum(), max_steps - advised.size) {
      (0, _) => :all_answered
      (_, 0) => :max_steps
      else => :no_step_helps
    },
  }
}

test "shortlists agree with a model that follows each call, and tries every step" {
  set_time_limit(120s)
  var reasons = Map<Reason, Int>(), long = 0, closed = 0
  for seed in 0..3000 {
    season = samples.season(u64(seed))
    max_steps = Size(1 + seed % 10)
    found = of(question_for(season, max_steps))
    expect found == by_model(season, max_steps)

    reasons.increment(found.stopped_because)
    if found.steps.size >= 5 { long += 1 }
    if found.steps.any(step => step.backup_closed_in.size >= 2) { closed += 1 }
  }

  // Each way of stopping is among them, and so are the rarer kinds of list.
  expect reasons.size == 3 and reasons.all((_, count) => count >= 50)
  expect long >= 50 and closed >= 10
}
