// Runs stored storms against the plans as they stand.
import error
import format { Flat }
import json { Json }
import server/http
import server/verbs { Verbs }
import ./access { Bearer, Planner }
import ./centers { Roster }
import ./inputs
import ./names { Code }
import ./plans { Plan }
import ./report { Report }
import ./shortlist { Question, Shortlist }
import ./steps { Pair }
import ./storms { Storm }
import ./time_limits

pub fn add_routes(edit router: http.Router<Bearer>) {
  router.with(time_limits.long_route(), group => {
    group.read("GET /storms/:code/report", run_storm)
    group.read("POST /shortlist", make_shortlist)
  })
}

// ## Reports

data Run is Json {
  storm: Text,
  centers_without_plans: List<Text>,
  centers_left_out: List<Text>,
  report: Flat<Report>,
}

fn run_storm(planner: Planner, request: http.Request, code: Code) -> Run {
  (storm, region) = time_limits.snapshot(tx => {
    (storms.load(planner, edit tx, code), plans.load_all(edit tx))
  })

  Run {
    storm: code,
    centers_without_plans: inputs.without_plans(region),
    centers_left_out: inputs.left_out_of(storm, region),
    report: Flat(request.compute(() => report_on(region, storm))),
  }
}

fn report_on(region: [Plan], storm: Storm) -> Report {
  // These go by the codes in the stored rows, so they'd notice a mix-up of positions.
  claim result.areas.size == region.size and result.centers.size == region.size
  claim every at, load in result.centers {
    load.center == region[at].code
      and load.own_calls + load.overflow_calls + load.spare == desks_left(storm, region[at])
  }

  // The plan's figure and the storm's are shown as they were given, and only `closed` closes.
  claim every at, load in result.centers {
    load.capacity == region[at].capacity
      and load.reduced_to == storm.reduced_to.get(load.center)
      and load.is_closed == inputs.closes(storm, load.center)
  }

  // Whatever a storm says, nobody is counted on for more calls than either figure.
  claim every load in result.centers {
    answered = load.own_calls + load.overflow_calls
    answered <= load.capacity and if load.reduced_to is some(figure) { answered <= figure }
  }

  claim every at, area in result.areas {
    area.area == region[at].code and area.offered == (storm.calls.get(area.area) else 0)
  }

  claim every area in result.areas {
    every round in 1..area.hops.size { is_allowed_by(region, area, round) }
  }

  codes = region.map(plan => plan.code)
  report.of(inputs.scenario_of(region, codes, storm), codes)
}

spec fn desks_left(storm: Storm, plan: Plan) -> Int {
  if inputs.closes(storm, plan.code) { return 0 }
  figure = storm.reduced_to.get(plan.code) else return plan.capacity
  min(figure, plan.capacity)
}

// The hop is to a center whose plan lists the area, and it adds the last center's ringing time.
spec fn is_allowed_by(region: [Plan], area: report.Area, round: Int) -> Bool {
  require 1 <= round < area.hops.size

  (last, hop) = (area.hops[round - 1], area.hops[round])
  (any plan in region {
    plan.code == hop.center and plan.dispatches_for.has(area.area)
  })
    and (any plan in region {
      plan.code == last.center and hop.ring_seconds == last.ring_seconds + plan.ring_seconds
    })
}

// ## Shortlists

type StormList = List<Code> where 1 <= it.size <= 5
type StepCount = Int where 1 <= it <= 10
type PairList = List<NamedPair> where it.size <= 200

data NamedPair { center: Code, backup: Code }
data Wanted is Json { storms: StormList, max_steps: StepCount, ruled_out: PairList = [] }
data Answer is Json { shortlist: Flat<Shortlist>, centers_without_plans: List<Text> }

fn make_shortlist(planner: Planner, request: http.Request, wanted: Wanted) -> Answer {
  (season, region) = time_limits.snapshot(tx => {
    season = storms.load_list(planner, edit tx, "storms", wanted.storms)
    check_pairs(centers.roster(edit tx), wanted.ruled_out)
    (season, plans.load_all(edit tx))
  })

  found = time_limits.limit_search(() => {
    request.compute(() => shortlist.of(question_of(region, season, wanted)))
  })

  Answer { shortlist: Flat(found), centers_without_plans: inputs.without_plans(region) }
}

fn check_pairs(roster: Roster, ruled_out: [NamedPair]) {
  for at, pair in ruled_out {
    roster.check("ruled_out[{at}].center", pair.center)
    roster.check("ruled_out[{at}].backup", pair.backup)
    if pair.backup == pair.center {
      fail error.with_field(
        error.bad_request("can't be its own backup", code: "own_backup"),
        "ruled_out[{at}].backup",
      )
    }
  }
}

fn question_of(region: [Plan], season: [Storm], wanted: Wanted) -> Question {
  claim result.codes == region.map(plan => plan.code) and result.storm_codes == wanted.storms
  claim result.max_steps == wanted.max_steps and result.storms.size == season.size
  claim every at, storm in result.storms {
    storm.max_ring_seconds == season[at].max_ring_seconds
      and storm.centers.size == region.size
      and every own, center in storm.centers {
        inputs.stands_for(center, region[own], region, season[at])
      }
  }

  claim result.centers_left_out.size == season.size
  claim every at, codes in result.centers_left_out {
    inputs.are_left_out(codes, season[at], region)
  }

  // Just the pairs that were named are ruled out, each in its own direction.
  claim every named in wanted.ruled_out {
    any pair in result.ruled_out { named.is_of(pair, result.codes) }
  }

  claim every pair in result.ruled_out {
    any named in wanted.ruled_out { named.is_of(pair, result.codes) }
  }

  codes = region.map(plan => plan.code)
  ruled_out = wanted.ruled_out.map(pair => Pair {
    center: codes.find(pair.center) else panic("the pairs were checked"),
    backup: codes.find(pair.backup) else panic("the pairs were checked"),
  })

  Question {
    storms: season.map(storm => inputs.scenario_of(region, codes, storm)),
    storm_codes: wanted.storms.map(code => Text(code)),
    centers_left_out: season.map(storm => inputs.left_out_of(storm, region)),
    codes,
    ruled_out: Set.of(ruled_out),
    max_steps: wanted.max_steps,
  }
}

spec fn NamedPair.is_of(self, pair: Pair, codes: [Text]) -> Bool {
  codes.get(pair.center) == @center and codes.get(pair.backup) == @backup
}
