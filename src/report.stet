// What a planner is told about a storm. Throughout, `codes` has each center's code.
part report_rules, proofs/report

import json { Json }
import ./agreements
import ./overflow { Outcome }
import ./rounds
import ./routing
import ./scenario { Calls, Center, Scenario }

pub data Report {
  offered: Int,
  answered: Int,
  unanswered: Int,
  best_agreement: Advice? = none,
  shared_backups: List<SharedBackup> = [],
  areas: List<Area>,
  centers: List<Load>,
}

pub Report is Json { writes_null = true }

// What became of one area's calls.
pub data Area {
  area: Text,
  offered: Int,
  answered: Int,
  unanswered: Int,
  unanswered_because: Reason?,
  hops: List<Hop>,
}

pub type Reason = no_backup_left | rang_too_long

// In this round, `arrived` of an area's calls reached a center, after ringing for `ring_seconds`.
pub data Hop { round: Int, center: Text, ring_seconds: Int, arrived: Int, answered: Int }

// The calls that one center answered.
pub data Load {
  center: Text,
  is_closed: Bool,
  // The plan's figure, and the storm's if it has one.
  capacity: Int,
  reduced_to: Calls? = none,
  own_calls: Int,
  overflow_calls: Int,
  spare: Int,
}

// A center that the excess of several areas rang.
pub data SharedBackup {
  center: Text,
  areas: List<Text>,
  room_after_own_calls: Int,
  arrived: Int,
  turned_away: Int,
}

// What would change if `center` added `backup` at this end of its list.
pub data Advice {
  center: Text,
  backup: Text,
  place: agreements.Place,
  // A closed center can still help, since calls go on to its own backups.
  backup_is_closed: Bool,
  calls_saved: Int,
  areas: List<AreaChange>,
}

pub data AreaChange { area: Text, unanswered_before: Int, unanswered_after: Int }

pub fn of(scenario: Scenario, codes: [Text]) -> Report {
  require codes.size >= scenario.centers.size and are_distinct(codes)
  claim result.offered == scenario.centers.sum(center => center.offered)
  claim result.answered + result.unanswered == result.offered
  claim result.areas.size == scenario.centers.size and result.centers.size == scenario.centers.size
  claim every at, area in result.areas { area.adds_up(scenario.centers[at]) }
  claim every at, load in result.centers { load.is_allowed(scenario.centers[at]) }
  claim every at, area in result.areas { area.follows_the_plans(scenario, codes, at) }
  claim every at, area in result.areas { area.is_routed_safely(scenario, codes, at) }
  claim every area in result.areas { area.hops_add_up() }
  claim every at, load in result.centers { load.describes(scenario.centers[at], codes[at]) }
  claim every load in result.centers { load.matches_the_hops(result.areas) }
  claim every area in result.areas { area.wastes_no_desk(result.centers) }
  claim every at, area in result.areas { area.gives_the_reason(scenario, at) }
  claim result.unanswered == agreements.unanswered_in(scenario)
  claim is_best_advice(result.best_agreement, scenario, codes)

  centers = scenario.centers
  routes = routing.routes(scenario)
  outcome = overflow.play(centers, routes)

  var report = Report { offered: 0, answered: 0, unanswered: 0, areas: [], centers: [] }
  for at, center in centers {
    invariant report.offered == centers[..at].sum(done => done.offered)
    invariant report.areas.size == at and report.centers.size == at

    // Each entry tells what the outcome holds for it, and the claims follow from the outcome's.
    invariant (every done, area in report.areas { area.tells(scenario, codes, outcome, done) })
      and every done, load in report.centers {
        load.tells(centers[done], codes[done], outcome, done)
      }

    area = describe_area(scenario, codes, outcome, at, routes[at])
    report.offered += area.offered
    report.answered += area.answered
    report.unanswered += area.unanswered
    report.areas.push(area)
    report.centers.push(describe_load(center, codes[at], outcome, at))
  }

  proof loads_match_the_hops(scenario, codes, outcome, report.areas, report.centers)
  report.shared_backups = shared_backups(report.areas, report.centers)
  report.best_agreement = advise(scenario, codes, outcome)
  report
}

pub fn are_distinct(codes: [Text]) -> Bool {
  every i in 0..codes.size {
    every j in 0..i { codes[j] != codes[i] }
  }
}

fn describe_area(
  scenario: Scenario,
  codes: [Text],
  outcome: Outcome,
  area: Size,
  route: [Size],
) -> Area {
  proved require is_played(scenario, codes, outcome) and area < scenario.centers.size
  proved require route == routing.planned_route(scenario, area)
  claim result.tells(scenario, codes, outcome, area)

  unanswered = outcome.unanswered[area]
  hops = hops_of(scenario.centers, codes, outcome, area, route)
  prove every center in 0..scenario.centers.size {
    answered_by(hops, codes[center]) == calls_between(outcome.landings, area, center)
  } by {
    hops_count_the_landings(hops, scenario, codes, outcome, area, center)
  }

  Area {
    area: codes[area],
    offered: scenario.centers[area].offered,
    answered: outcome.answered(landing => landing.area == area),
    unanswered,
    unanswered_because: if unanswered > 0 {
      why_route_ends(scenario.centers, area, route)
    } else {
      none
    },
    hops,
  }
}

fn why_route_ends(centers: [Center], area: Size, route: [Size]) -> Reason {
  if route.size < routing.full_route(centers, area).size { :rang_too_long } else { :no_backup_left }
}

// The area's route, as far as any of its calls went.
fn hops_of(
  centers: [Center],
  codes: [Text],
  outcome: Outcome,
  area: Size,
  route: [Size],
) -> List<Hop> {
  proved require outcome.counts_every_call(centers) and area < centers.size
  proved require every landing in outcome.landings {
    landing.calls > 0 and if landing.area == area { landing.round < route.size }
  }

  claim are_hops_of(result, centers, codes, outcome, area, route)
  claim are_chained(result, centers[area].offered)
  claim result.sum(hop => hop.answered) == overflow.calls_from(outcome.landings, area)
  claim every landing in outcome.landings {
    if landing.area == area { landing.round < result.size }
  }

  claim result.size == route.size or outcome.unanswered[area] == 0

  landings = outcome.landings.filter(landing => landing.area == area)
  var hops = List<Hop>(), arrived: Int = centers[area].offered
  for round, center in route {
    invariant hops.size == round and are_hops_of(hops, centers, codes, outcome, area, route)
    invariant are_chained(hops, centers[area].offered)
    invariant arrived == centers[area].offered - hops.sum(hop => hop.answered)
    invariant arrived == outcome.unanswered[area] + calls_since(outcome.landings, area, round)

    if arrived == 0 { break }
    answered = landings.sum(landing => if landing.round == round { landing.calls } else { 0 })
    prove answered == overflow.calls_in_round(outcome.landings, area, round)
    ring_seconds = routing.ring_seconds(centers, route, round)
    hops.push(Hop { round, center: codes[center], ring_seconds, arrived, answered })
    arrived -= answered
  }

  hops
}

fn describe_load(center: Center, code: Str, outcome: Outcome, at: Size) -> Load {
  claim result.tells(center, code, outcome, at)

  own_calls = outcome.answered(landing => landing.center == at and landing.area == at)
  Load {
    center: code,
    is_closed: center.is_closed,
    capacity: center.capacity,
    reduced_to: center.reduced_to,
    own_calls,
    overflow_calls: outcome.answered(landing => landing.center == at) - own_calls,
    spare: outcome.spare[at],
  }
}

// Those that turned away the most calls come first.
fn shared_backups(areas: [Area], loads: [Load]) -> List<SharedBackup> {
  var backups = Map.of(
    loads,
    load => (
      load.center,
      SharedBackup {
        center: load.center,
        areas: [],
        room_after_own_calls: load.overflow_calls + load.spare,
        arrived: 0,
        turned_away: 0,
      },
    ),
  )

  for area in areas {
    for hop in area.hops {
      if hop.round == 0 { continue }
      edit backup = backups.get(hop.center) else panic("a hop is to one of the centers")
      backup.areas.push(area.area)
      backup.arrived += hop.arrived
      backup.turned_away += hop.arrived - hop.answered
    }
  }

  backups.values().filter(backup => backup.areas.size >= 2).sorted_by(backup => -backup.turned_away)
}

// The figures come from a replay of the whole storm, and not from the search's shortcuts.
fn advise(scenario: Scenario, codes: [Text], before: Outcome) -> Advice? {
  proved require before.unanswered == agreements.unanswered_by_area(scenario)
  claim is_best_advice(result, scenario, codes)

  agreement = try agreements.best(scenario)
  changed = agreement.added_to(scenario)
  after = overflow.play(changed.centers, routing.routes(changed))
  areas = List.filled_by(changed.centers.size, area => AreaChange {
    area: codes[area],
    unanswered_before: before.unanswered[area],
    unanswered_after: after.unanswered[area],
  })

  advice = Advice {
    center: codes[agreement.center],
    backup: codes[agreement.backup],
    place: agreement.place,
    backup_is_closed: scenario.centers[agreement.backup].is_closed,
    calls_saved: before.unanswered.sum() - after.unanswered.sum(),
    areas: areas.filter(area => area.unanswered_after != area.unanswered_before),
  }

  prove every other: Scenario {
    if agreement.is_all_that_differs(scenario, other) { other == changed }
  }

  proof agreements.goes_last_on_an_empty_list(scenario, agreement, changed)
  prove after.unanswered == agreements.unanswered_by_area(changed)
  prove lists_the_changes(advice.areas, before.unanswered, after.unanswered, codes)
  advice
}
