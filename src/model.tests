// A slow model of a storm, which follows one call at a time. It shares no code with the real one.
import ./scenario { Scenario }

pub data Call {
  area: Size,
  tried: List<Size> = [],
  // How long it had rung when it reached the last center that it tried.
  seconds: Int = 0,
  fate: Fate = :ringing,
}

pub type Fate = ringing | answered | hung_up | stranded

fn next_center(scenario: Scenario, call: Call) -> Size? {
  if call.tried.is_empty() { return call.area }
  for tried in call.tried {
    for backup in scenario.centers[tried].backups {
      if not call.tried.has(backup) and scenario.centers[backup].dispatches_for[call.area] {
        return backup
      }
    }
  }

  none
}

fn Call.move_on(edit self, scenario: Scenario) {
  next = next_center(scenario, self) else {
    @fate = :stranded
    return
  }

  seconds = @seconds + (@tried.last().map(at => Int(scenario.centers[at].ring_seconds)) else 0)
  if scenario.max_ring_seconds is some(limit) and seconds > limit {
    @fate = :hung_up
    return
  }

  @seconds = seconds
  @tried.push(next)
}

pub fn follow_calls(scenario: Scenario) -> List<Call> {
  var calls = List<Call>()
  for area, center in scenario.centers { calls.grow_by(center.offered, Call { area }) }
  var desks =
    scenario.centers.map(center => if center.is_closed { 0 } else { Int(center.capacity) })
  for at, center in scenario.centers {
    if center.reduced_to is some(left) and left < desks[at] { desks[at] = left }
  }

  while calls.any(call => call.fate is :ringing) {
    for edit call in calls {
      if call.fate is :ringing { call.move_on(scenario) }
    }

    for at in 0..desks.size {
      // Each ringing call earns its fraction of a desk, and the one that completes a desk gets it.
      ringing = calls.count(call => call.fate is :ringing and call.tried.last() == at)
      free = desks[at]
      var earned = 0
      for edit call in calls {
        if call.fate is not :ringing or call.tried.last() != at { continue }
        earned += free
        if earned >= ringing {
          earned -= ringing
          desks[at] -= 1
          call.fate = :answered
        }
      }
    }
  }

  calls
}

pub data Suggestion { center: Int, backup: Int, goes_first: Bool, calls_saved: Int }

// Tries every pair of centers, with the backup at each end of the list.
pub fn best_agreement(scenario: Scenario) -> Suggestion? {
  before = follow_calls(scenario).count(call => call.fate is :answered)
  var helpful = List<(Int, Bool, Int, Int, Int)>()
  for center in 0..scenario.centers.size {
    list = scenario.centers[center].backups
    for backup in 0..scenario.centers.size {
      if backup == center or list.has(backup) or list.size == 20 { continue }
      for goes_first in [false, true] {
        var changed = copy scenario
        changed.centers[center].backups.insert(if goes_first { 0 } else { list.size }, backup)
        answered = follow_calls(changed).filter(call => call.fate is :answered)
        if answered.size > before {
          seconds = answered.sum(call => call.seconds)
          helpful.push((before - answered.size, goes_first, seconds, center, backup))
        }
      }
    }
  }

  (change, goes_first, _, center, backup) = try helpful.min()
  Suggestion { center, backup, goes_first, calls_saved: -change }
}

// `place` is "first", "last", or "" if the list doesn't change.
pub data Deal { center: Size, backup: Size, place: Text, new_dispatch: Bool }

pub fn with_deal(take scenario: Scenario, deal: Deal) -> Scenario {
  if deal.place == "first" { scenario.centers[deal.center].backups.insert(0, deal.backup) }
  if deal.place == "last" { scenario.centers[deal.center].backups.push(deal.backup) }
  if deal.new_dispatch {
    scenario.centers[deal.backup].dispatches_for[deal.center] = true
  }

  scenario
}

// For each storm in turn, each area's unanswered calls.
pub fn lost_calls(storms: [Scenario]) -> List<Int> {
  storms.flat_map(storm => {
    lost = follow_calls(storm).filter(call => call.fate is not :answered)
    List.filled_by(storm.centers.size, area => Int(lost.count(call => call.area == area)))
  })
}

// Tries every deal between every pair of centers, in every storm.
pub fn best_deal(storms: [Scenario], ruled_out: [(Size, Size)]) -> Deal? {
  plans = storms[0].centers
  before = lost_calls(storms)
  var helpful = List<((Int, Bool, Int, Int, Int, Int), Deal)>()
  for center in 0..plans.size {
    list = plans[center].backups
    for backup in 0..plans.size {
      if backup == center or ruled_out.has((center, backup)) { continue }
      for order, place in ["", "last", "first"] {
        if place != "" and (list.has(backup) or list.size == 20) { continue }
        for new_dispatch in [false, true] {
          if new_dispatch and plans[backup].dispatches_for[center] { continue }
          deal = Deal { center, backup, place, new_dispatch }
          changed = storms.map(storm => with_deal(storm, deal))
          after = lost_calls(changed)
          if after == before or any at in 0..after.size { after[at] > before[at] } { continue }

          calls = changed.flat_map(storm => follow_calls(storm))
          seconds = calls.sum(call => if call.fate is :answered { call.seconds } else { 0 })
          helpful.push(((after.sum(), new_dispatch, order, seconds, center, backup), deal))
        }
      }
    }
  }

  helpful.min_by(entry => entry.0).map(entry => entry.1)
}
