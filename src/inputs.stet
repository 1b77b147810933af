// Turns stored plans and storms into the input of a report or a shortlist. Throughout, `region` has
// every center's plan, in order of code.
import ./plans { Plan }
import ./scenario { Center, Scenario }
import ./storms { Storm }

// ## The rules

pub spec fn closes(storm: Storm, center: Str) -> Bool {
  any closed in storm.closed { closed == center }
}

// The center has this plan's figures, and those that the storm gives it.
pub spec fn stands_for(center: Center, plan: Plan, region: [Plan], storm: Storm) -> Bool {
  center.capacity == plan.capacity
    and center.ring_seconds == plan.ring_seconds
    and center.offered == (storm.calls.get(plan.code) else 0)
    and center.is_closed == closes(storm, plan.code)
    and center.reduced_to == storm.reduced_to.get(plan.code)
    and center.backups.size == plan.backups.size
    and (every rank, backup in center.backups {
      backup < region.size and region[backup].code == plan.backups[rank]
    })
    and center.dispatches_for.size == region.size
    and every area, home in region {
      center.dispatches_for[area] == (home.code == plan.code or plan.dispatches_for.has(home.code))
    }
}

// Each center either has a figure in the storm's `calls` or is listed, and nothing else is listed.
pub spec fn are_left_out(codes: [Text], storm: Storm, region: [Plan]) -> Bool {
  (every plan in region { storm.calls.has(plan.code) != codes.has(plan.code) })
    and every code in codes {
      any plan in region { plan.code == code }
    }
}

// ## The input

pub fn scenario_of(region: [Plan], codes: [Text], storm: Storm) -> Scenario {
  proved require codes == region.map(plan => plan.code)
  claim result.max_ring_seconds == storm.max_ring_seconds and result.centers.size == region.size
  claim every at, center in result.centers { stands_for(center, region[at], region, storm) }

  centers = region.map(plan => Center {
    capacity: plan.capacity,
    ring_seconds: plan.ring_seconds,
    backups: plan.backups.map(backup => codes.find(backup) else panic("a backup is a center")),
    dispatches_for: codes.map(area => area == plan.code or plan.dispatches_for.has(area)),
    offered: storm.calls.get(plan.code) else 0,
    is_closed: storm.closed.any(closed => closed == plan.code),
    reduced_to: storm.reduced_to.get(plan.code),
  })

  Scenario { centers, max_ring_seconds: storm.max_ring_seconds }
}

// These make no calls, so they look idle, though the planner never said that they would be.
pub fn left_out_of(storm: Storm, region: [Plan]) -> List<Text> {
  claim are_left_out(result, storm, region)

  region.map(plan => plan.code).filter(code => not storm.calls.has(code))
}

pub fn without_plans(region: [Plan]) -> List<Text> {
  region.filter(plan => plan.submitted_at is none).map(plan => plan.code)
}
