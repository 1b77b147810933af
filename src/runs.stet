// Runs a stored storm against the plans as they stand.
import format { Flat }
import json { Json }
import server/db
import server/http
import server/verbs { Verbs }
import ./access { Bearer, Planner }
import ./names { Code }
import ./plans { Plan }
import ./report { Report }
import ./scenario { Center, Scenario }
import ./storms { Storm }

pub fn add_routes(edit router: http.Router<Bearer>) {
  // A large and tangled region has tens of thousands of agreements to try, each in two places.
  router.with(http.Options { time_limit: 10m }, group => {
    group.read("GET /storms/:code/report", run_storm)
  })
}

data Run is Json { storm: Text, centers_without_plans: List<Text>, report: Flat<Report> }

fn run_storm(planner: Planner, request: http.Request, code: Code) -> Run {
  // The snapshot ends before the work begins, so that the work holds no connection.
  (storm, region) =
    db.snapshot(tx => (storms.load(planner, edit tx, code), plans.load_all(edit tx)))
  Run {
    storm: code,
    centers_without_plans: region.filter(plan => plan.submitted_at is none).map(plan => plan.code),
    report: Flat(request.compute(() => report_on(region, storm))),
  }
}

fn report_on(region: [Plan], storm: Storm) -> Report {
  // These go by the codes in the stored rows, so they'd notice a mix-up of positions.
  claim result.areas.size == region.size and result.centers.size == region.size
  claim every at, load in result.centers {
    load.center == region[at].code
      and load.own_calls + load.overflow_calls + load.spare
        == if closes(storm, load.center) { 0 } else { region[at].capacity }
  }

  claim every at, area in result.areas {
    area.area == region[at].code and area.offered == (storm.calls.get(area.area) else 0)
  }

  claim every area in result.areas {
    every round in 1..area.hops.size { is_allowed_by(region, area, round) }
  }

  codes = region.map(plan => plan.code)
  report.of(scenario_of(region, codes, storm), codes)
}

spec fn closes(storm: Storm, center: Str) -> Bool {
  any closed in storm.closed { closed == center }
}

// The hop is to a center whose plan lists the area, and it adds the last center's ringing time.
spec fn is_allowed_by(region: [Plan], area: report.Area, round: Int) -> Bool {
  require 1 <= round < area.hops.size

  (last, hop) = (area.hops[round - 1], area.hops[round])
  (any plan in region {
    plan.code == hop.center and plan.dispatches_for.has(area.area)
  })
    and (any plan in region {
      plan.code == last.center and hop.ring_seconds == last.ring_seconds + plan.ring_seconds
    })
}

spec fn stands_for(center: Center, plan: Plan, region: [Plan], storm: Storm) -> Bool {
  center.capacity == plan.capacity
    and center.ring_seconds == plan.ring_seconds
    and center.offered == (storm.calls.get(plan.code) else 0)
    and center.is_closed == closes(storm, plan.code)
    and center.backups.size == plan.backups.size
    and (every rank, backup in center.backups {
      backup < region.size and region[backup].code == plan.backups[rank]
    })
    and center.dispatches_for.size == region.size
    and every area, home in region {
      center.dispatches_for[area] == (home.code == plan.code or plan.dispatches_for.has(home.code))
    }
}

fn scenario_of(region: [Plan], codes: [Text], storm: Storm) -> Scenario {
  proved require codes == region.map(plan => plan.code)
  claim result.max_ring_seconds == storm.max_ring_seconds and result.centers.size == region.size
  claim every at, center in result.centers { stands_for(center, region[at], region, storm) }

  centers = region.map(plan => Center {
    capacity: plan.capacity,
    ring_seconds: plan.ring_seconds,
    backups: plan.backups.map(backup => codes.find(backup) else panic("a backup is a center")),
    dispatches_for: codes.map(area => area == plan.code or plan.dispatches_for.has(area)),
    offered: storm.calls.get(plan.code) else 0,
    is_closed: storm.closed.any(closed => closed == plan.code),
  })

  Scenario { centers, max_ring_seconds: storm.max_ring_seconds }
}
