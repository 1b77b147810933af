// What a planner may ask of a shortlist, and the question that it puts to the search.
import json { Json }
import ./centers { Roster }
import ./inputs
import ./names { Code }
import ./plans { Plan }
import ./refusals
import ./shortlist { AskedStorm, Question }
import ./steps { Pair }
import ./storms { Storm }

type StormList = List<Code> where 1 <= it.size <= 5
type StepCount = Int where 1 <= it <= 10
type PairList = List<NamedPair> where it.size <= 200

pub data NamedPair { center: Code, backup: Code }
pub data Wanted is Json { storms: StormList, max_steps: StepCount, ruled_out: PairList = [] }

pub fn check_pairs(roster: Roster, ruled_out: [NamedPair]) {
  for at, pair in ruled_out {
    roster.check("ruled_out[{at}].center", pair.center)
    roster.check("ruled_out[{at}].backup", pair.backup)
    if pair.backup == pair.center {
      fail refusals.bad_field(
        "ruled_out[{at}].backup",
        "can't be its own backup",
        code: "own_backup",
      )
    }
  }
}

// `season` has the stored storm for each code that's wanted.
pub fn question_of(region: [Plan], season: [Storm], wanted: Wanted) -> Question {
  require season.size == wanted.storms.size
  claim result.codes == region.map(plan => plan.code) and result.max_steps == wanted.max_steps
  claim result.storms.size == season.size
  claim every at, asked in result.storms {
    asked.code == wanted.storms[at]
      and asked.scenario.max_ring_seconds == season[at].max_ring_seconds
      and asked.scenario.centers.size == region.size
      and every own, center in asked.scenario.centers {
        inputs.stands_for(center, region[own], region, season[at])
      }
  }

  claim every at, asked in result.storms {
    inputs.are_left_out(asked.centers_left_out, season[at], region)
  }

  // Just the pairs that were named are ruled out, each in its own direction.
  claim every named in wanted.ruled_out {
    any pair in result.ruled_out { named.is_of(pair, result.codes) }
  }

  claim every pair in result.ruled_out {
    any named in wanted.ruled_out { named.is_of(pair, result.codes) }
  }

  codes = region.map(plan => plan.code)
  ruled_out = wanted.ruled_out.map(pair => Pair {
    center: codes.find(pair.center) else panic("the pairs were checked"),
    backup: codes.find(pair.backup) else panic("the pairs were checked"),
  })

  storms = List.filled_by(season.size, at => AskedStorm {
    code: wanted.storms[at],
    scenario: inputs.scenario_of(region, codes, season[at]),
    centers_left_out: inputs.left_out_of(season[at], region),
  })

  Question { storms, codes, ruled_out: Set.of(ruled_out), max_steps: wanted.max_steps }
}

spec fn NamedPair.is_of(self, pair: Pair, codes: [Text]) -> Bool {
  codes.get(pair.center) == @center and codes.get(pair.backup) == @backup
}
