// Runs a stored storm against the plans as they stand.
import format { Flat }
import json { Json }
import server/db
import server/http
import server/verbs { Verbs }
import ./access { Planner }
import ./names { Code }
import ./plans { Plan }
import ./report { Report }
import ./scenario { Center, Scenario }
import ./storms { Storm }

pub fn add_routes(edit router: http.Router<Text>) {
  // A large and tangled region has tens of thousands of agreements to try.
  router.with(http.Options { time_limit: 5m }, group => {
    group.read("GET /storms/:code/report", run_storm)
  })
}

data Run is Json { storm: Text, centers_without_plans: List<Text>, report: Flat<Report> }

fn run_storm(planner: Planner, request: http.Request, code: Code) -> Run {
  // The snapshot ends before the work begins, so that the work holds no connection.
  (storm, region) =
    db.snapshot(tx => (storms.load(planner, edit tx, code), plans.load_all(edit tx)))
  codes = region.map(plan => plan.code)
  Run {
    storm: code,
    centers_without_plans: region.filter(plan => plan.submitted_at is none).map(plan => plan.code),
    report: Flat(request.compute(() => report.of(scenario_of(region, codes, storm), codes))),
  }
}

fn scenario_of(region: [Plan], codes: [Text], storm: Storm) -> Scenario {
  centers = region.map(plan => Center {
    capacity: plan.capacity,
    ring_seconds: plan.ring_seconds,
    backups: plan.backups.map(backup => codes.find(backup) else panic("a backup is a center")),
    dispatches_for: codes.map(area => area == plan.code or plan.dispatches_for.has(area)),
    offered: storm.calls.get(plan.code) else 0,
    is_closed: storm.closed.any(closed => closed == plan.code),
  })

  Scenario { centers, max_ring_seconds: storm.max_ring_seconds }
}
