// What a planner is told about several storms together: the steps to take, in order. Throughout,
// `storms` has the same plans under each of the storms, and `codes` has each center's code.
part shortlist_rules

import json { Json }
import ./agreements { Place, unanswered_by_area, unanswered_in }
import ./overflow
import ./report
import ./routing
import ./scenario { Scenario }
import ./steps { Pair, Step }

pub data Shortlist { steps: List<Advice>, storms: List<StormChange>, stopped_because: Reason }

pub Shortlist is Json

// What would change if this step were taken, after those before it.
pub data Advice {
  center: Text,
  backup: Text,
  place: Place?,
  new_dispatch: Bool,
  calls_saved: Int,
  backup_closed_in: List<Text>,
  areas: List<AreaChange>,
}

pub Advice is Json { writes_null = true }

pub data AreaChange { storm: Text, area: Text, unanswered_before: Int, unanswered_after: Int }

// Today, and after all the steps.
pub data StormChange {
  storm: Text,
  unanswered_before: Int,
  unanswered_after: Int,
  centers_left_out: List<Text>,
}

pub type Reason = all_answered | max_steps | no_step_helps

// One of the storms that were asked about, under today's plans.
pub data AskedStorm {
  code: Text,
  scenario: Scenario,
  // The centers whose calls it doesn't give.
  centers_left_out: List<Text>,
}

pub data Question {
  storms: List<AskedStorm>,
  codes: List<Text>,
  ruled_out: Set<Pair>,
  max_steps: Size,
}

fn Question.is_well_formed(self) -> Bool {
  @storms.all(storm => storm.scenario.centers.size == @codes.size) and report.are_distinct(@codes)
}

// Each step is the best one, given that those before it have been taken.
pub fn of(question: Question) -> Shortlist {
  require question.is_well_formed()
  claim result.steps.size <= question.max_steps
  claim question.is_answered_by(result.steps)
  claim result.has_the_totals(question) and result.gives_the_reason(question)

  // No county pays for a step, and no manager who has said no is asked again.
  claim every step in result.steps {
    (every area in step.areas { area.unanswered_after < area.unanswered_before })
      and every pair in question.ruled_out {
        question.codes.get(pair.center) != step.center
          or question.codes.get(pair.backup) != step.backup
      }
  }

  var storms = question.storms.map(storm => storm.scenario), advised = List<Advice>()
  while advised.size < question.max_steps and unanswered_in_all(storms) != 0 {
    invariant advised.size <= question.max_steps and question.is_answered_by(advised)
    invariant storms == question.storms_after(advised) and question.has_the_shape_of(storms)

    step = steps.best(storms, question.ruled_out) else break
    changed = storms.map(storm => step.taken_in(storm))
    advised.push(question.describe(step, storms, changed))
    storms = changed
  }

  stopped_because: Reason = if unanswered_in_all(storms) == 0 {
    :all_answered
  } else if advised.size == question.max_steps {
    :max_steps
  } else {
    :no_step_helps
  }

  totals = List.filled_by(storms.size, at => StormChange {
    storm: question.storms[at].code,
    unanswered_before: replay(question.storms[at].scenario).sum(),
    unanswered_after: replay(storms[at]).sum(),
    centers_left_out: question.storms[at].centers_left_out,
  })

  Shortlist { steps: advised, storms: totals, stopped_because }
}

fn Question.describe(self, step: Step, before: [Scenario], after: [Scenario]) -> Advice {
  proved require @is_well_formed() and @has_the_shape_of(before)
  proved require after == before.map(storm => step.after(storm))
  claim @step_of(result) == step and result.describes(step, self, before)

  var closed_in = List<Text>(), areas = List<AreaChange>()
  for at, storm in @storms {
    invariant lists_the_closures(closed_in, step, self, before[..at])
    invariant lists_the_changes(areas, step, self, before[..at])

    if before[at].centers[step.backup].is_closed { closed_in.push(storm.code) }
    (was, now) = (replay(before[at]), replay(after[at]))
    changes = List.filled_by(@codes.size, area => AreaChange {
      storm: storm.code,
      area: @codes[area],
      unanswered_before: was[area],
      unanswered_after: now[area],
    })

    areas.append(changes.filter(change => change.unanswered_after != change.unanswered_before))
  }

  Advice {
    center: @codes[step.center],
    backup: @codes[step.backup],
    place: step.place,
    new_dispatch: step.new_dispatch,
    calls_saved: unanswered_in_all(before) - unanswered_in_all(after),
    backup_closed_in: closed_in,
    areas,
  }
}

// Each area's unanswered calls. The figures come from the whole storm, as a report's do, and not
// from the search.
fn replay(storm: Scenario) -> List<Int> {
  claim result == unanswered_by_area(storm)

  overflow.play(storm.centers, routing.routes(storm)).unanswered
}

fn unanswered_in_all(storms: [Scenario]) -> Int {
  claim result == steps.unanswered_in_all(storms)

  storms.sum(storm => replay(storm).sum())
}
