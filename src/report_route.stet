// Serves a stored storm's report, from the plans as they stand.
import format { Flat }
import json { Json }
import server/http
import server/verbs { Verbs }
import ./access { Bearer, Planner }
import ./inputs
import ./names { Code }
import ./plans { Plan }
import ./report { Report }
import ./storms { Storm }
import ./time_limits

pub fn add_routes(edit router: http.Router<Bearer>) {
  router.with(time_limits.long_route(), group => group.read("GET /storms/:code/report", run_storm))
}

data Run is Json {
  storm: Text,
  centers_without_plans: List<Text>,
  centers_left_out: List<Text>,
  report: Flat<Report>,
}

fn run_storm(planner: Planner, request: http.Request, code: Code) -> Run {
  (storm, region) = time_limits.snapshot(tx => {
    (storms.load(planner, edit tx, code), plans.load_all(edit tx))
  })

  Run {
    storm: code,
    centers_without_plans: inputs.without_plans(region),
    centers_left_out: inputs.left_out_of(storm, region),
    report: Flat(request.compute(() => report_on(region, storm))),
  }
}

fn report_on(region: [Plan], storm: Storm) -> Report {
  // These go by the codes in the stored rows, so they'd notice a mix-up of positions.
  claim result.areas.size == region.size and result.centers.size == region.size
  claim every at, load in result.centers {
    load.center == region[at].code
      and load.own_calls + load.overflow_calls + load.spare == desks_left(storm, region[at])
  }

  // The plan's figure and the storm's are shown as they were given, and only `closed` closes.
  claim every at, load in result.centers {
    load.capacity == region[at].capacity
      and load.reduced_to == storm.reduced_to.get(load.center)
      and load.is_closed == inputs.closes(storm, load.center)
  }

  // Whatever a storm says, nobody is counted on for more calls than either figure.
  claim every load in result.centers {
    answered = load.own_calls + load.overflow_calls
    answered <= load.capacity and if load.reduced_to is some(figure) { answered <= figure }
  }

  claim every at, area in result.areas {
    area.area == region[at].code and area.offered == (storm.calls.get(area.area) else 0)
  }

  claim every area in result.areas {
    every round in 1..area.hops.size { is_allowed_by(region, area, round) }
  }

  codes = region.map(plan => plan.code)
  report.of(inputs.scenario_of(region, codes, storm), codes)
}

spec fn desks_left(storm: Storm, plan: Plan) -> Int {
  if inputs.closes(storm, plan.code) { return 0 }
  figure = storm.reduced_to.get(plan.code) else return plan.capacity
  min(figure, plan.capacity)
}

// The hop is to a center whose plan lists the area, and it adds the last center's ringing time.
spec fn is_allowed_by(region: [Plan], area: report.Area, round: Int) -> Bool {
  require 1 <= round < area.hops.size

  (last, hop) = (area.hops[round - 1], area.hops[round])
  (any plan in region {
    plan.code == hop.center and plan.dispatches_for.has(area.area)
  })
    and (any plan in region {
      plan.code == last.center and hop.ring_seconds == last.ring_seconds + plan.ring_seconds
    })
}
