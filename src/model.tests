// A slow model of a storm, which follows one call at a time. It shares no code with the real one.
import ./scenario { Scenario }

pub data Call {
  area: Size,
  tried: List<Size> = [],
  // How long it had rung when it reached the last center that it tried.
  seconds: Int = 0,
  fate: Fate = :ringing,
}

pub type Fate = ringing | answered | hung_up | stranded

fn next_center(scenario: Scenario, call: Call) -> Size? {
  if call.tried.is_empty() { return call.area }
  for tried in call.tried {
    for backup in scenario.centers[tried].backups {
      if not call.tried.has(backup) and scenario.centers[backup].dispatches_for[call.area] {
        return backup
      }
    }
  }

  none
}

fn Call.move_on(edit self, scenario: Scenario) {
  next = next_center(scenario, self) else {
    @fate = :stranded
    return
  }

  seconds = @seconds + (@tried.last().map(at => Int(scenario.centers[at].ring_seconds)) else 0)
  if scenario.max_ring_seconds is some(limit) and seconds > limit {
    @fate = :hung_up
    return
  }

  @seconds = seconds
  @tried.push(next)
}

pub fn follow_calls(scenario: Scenario) -> List<Call> {
  var calls = List<Call>()
  for area, center in scenario.centers { calls.grow_by(center.offered, Call { area }) }
  var desks =
    scenario.centers.map(center => if center.is_closed { 0 } else { Int(center.capacity) })

  while calls.any(call => call.fate is :ringing) {
    for edit call in calls {
      if call.fate is :ringing { call.move_on(scenario) }
    }

    for at in 0..desks.size {
      // Each ringing call earns its fraction of a desk, and the one that completes a desk gets it.
      ringing = calls.count(call => call.fate is :ringing and call.tried.last() == at)
      free = desks[at]
      var earned = 0
      for edit call in calls {
        if call.fate is not :ringing or call.tried.last() != at { continue }
        earned += free
        if earned >= ringing {
          earned -= ringing
          desks[at] -= 1
          call.fate = :answered
        }
      }
    }
  }

  calls
}

pub data Suggestion { center: Int, backup: Int, goes_first: Bool, calls_saved: Int }

// Tries every pair of centers, with the backup at each end of the list.
pub fn best_agreement(scenario: Scenario) -> Suggestion? {
  before = follow_calls(scenario).count(call => call.fate is :answered)
  var helpful = List<(Int, Bool, Int, Int, Int)>()
  for center in 0..scenario.centers.size {
    list = scenario.centers[center].backups
    for backup in 0..scenario.centers.size {
      if backup == center or list.has(backup) or list.size == 20 { continue }
      for goes_first in [false, true] {
        var changed = copy scenario
        changed.centers[center].backups.insert(if goes_first { 0 } else { list.size }, backup)
        answered = follow_calls(changed).filter(call => call.fate is :answered)
        if answered.size > before {
          seconds = answered.sum(call => call.seconds)
          helpful.push((before - answered.size, goes_first, seconds, center, backup))
        }
      }
    }
  }

  (change, goes_first, _, center, backup) = try helpful.min()
  Suggestion { center, backup, goes_first, calls_saved: -change }
}
