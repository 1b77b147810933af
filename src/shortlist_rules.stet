// What `shortlist.of` claims of a shortlist, in terms of the figures that a planner reads.
part of shortlist

// The step that a center's manager would take on reading the advice.
spec fn Question.step_of(self, advice: Advice) -> Step? {
  center = try @codes.find(advice.center)
  backup = try @codes.find(advice.backup)
  Step { center, backup, place: advice.place, new_dispatch: advice.new_dispatch }
}

// The storms, with the plans as they'd be once these steps were taken in order.
spec fn Question.storms_after(self, advised: [Advice]) -> [Scenario] {
  claim result.size == @storms.size

  last = advised.last() else return @storms.map(storm => storm.scenario)
  before = @storms_after(advised[..advised.size - 1])
  step = @step_of(last) else return before
  before.map(storm => step.after(storm))
}

spec fn Question.has_the_shape_of(self, storms: [Scenario]) -> Bool {
  storms.size == @storms.size and every storm in storms { storm.centers.size == @codes.size }
}

// ## Steps

// Each is the best step after those before it, and says just what it would change.
spec fn Question.is_answered_by(self, advised: [Advice]) -> Bool {
  every done, advice in advised { advice.is_right(self, @storms_after(advised[..done])) }
}

spec fn Advice.is_right(self, question: Question, storms: [Scenario]) -> Bool {
  step = question.step_of(self) else return false
  step.is_best(storms, question.ruled_out) and @describes(step, question, storms)
}

spec fn Advice.describes(self, step: Step, question: Question, storms: [Scenario]) -> Bool {
  @calls_saved == steps.unanswered_in_all(storms) - step.leaves(storms)
    and lists_the_closures(@backup_closed_in, step, question, storms)
    and lists_the_changes(@areas, step, question, storms)
}

spec fn lists_the_closures(
  closed_in: [Text],
  step: Step,
  question: Question,
  storms: [Scenario],
) -> Bool {
  (every code in closed_in {
    any at in 0..storms.size {
      question.storms.get(at)?.code == code and closes(storms[at], step.backup)
    }
  })
    and every at, storm in storms {
      if closes(storm, step.backup) {
        any code in closed_in { question.storms.get(at)?.code == code }
      }
    }
}

spec fn closes(storm: Scenario, center: Size) -> Bool {
  center < storm.centers.size and storm.centers[center].is_closed
}

spec fn lists_the_changes(
  changes: [AreaChange],
  step: Step,
  question: Question,
  storms: [Scenario],
) -> Bool {
  (every change in changes {
    change.unanswered_before != change.unanswered_after and any at in 0..storms.size {
      any area in 0..storms[at].centers.size { change.is_of(step, question, storms[at], at, area) }
    }
  })
    and every at, storm in storms {
      every area in 0..storm.centers.size {
        unanswered_by_area(step.after(storm))[area] == unanswered_by_area(storm)[area]
          or any change in changes { change.is_of(step, question, storm, at, area) }
      }
    }
}

spec fn AreaChange.is_of(
  self,
  step: Step,
  question: Question,
  storm: Scenario,
  at: Int,
  area: Int,
) -> Bool {
  question.storms.get(at)?.code == @storm
    and question.codes.get(area) == @area
    and unanswered_by_area(storm).get(area) == @unanswered_before
    and unanswered_by_area(step.after(storm)).get(area) == @unanswered_after
}

// ## The end of the list

spec fn Shortlist.has_the_totals(self, question: Question) -> Bool {
  @storms.size == question.storms.size and every at, total in @storms {
    total.storm == question.storms[at].code
      and total.unanswered_before == unanswered_in(question.storms[at].scenario)
      and total.unanswered_after == unanswered_in(question.storms_after(@steps)[at])
      and total.centers_left_out == question.storms[at].centers_left_out
  }
}

spec fn Shortlist.gives_the_reason(self, question: Question) -> Bool {
  storms = question.storms_after(@steps)
  left = steps.unanswered_in_all(storms)
  match @stopped_because {
    :all_answered => left == 0
    :max_steps => left != 0 and @steps.size == question.max_steps
    :no_step_helps => left != 0
      and @steps.size < question.max_steps
      and steps.none_helps(storms, question.ruled_out)
  }
}
