// Why the search for a step tries them all, and why its shortcuts lose nothing.
part of steps

// Of the steps that come before this center, backup and kind, `chosen` has the `lowest` score.
spec fn is_best_so_far(
  storms: [Scenario],
  ruled_out: Set<Pair>,
  chosen: Step?,
  lowest: Score,
  center: Int,
  backup: Int,
  rank: Int,
) -> Bool {
  (if chosen is some(step) {
    step.is_allowed(storms, ruled_out)
      and lowest.unanswered == step.leaves(storms)
      and lowest.unanswered < unanswered_in_all(storms)
      and lowest.rank == step.kind_rank()
  } else {
    lowest.unanswered == unanswered_in_all(storms) and lowest.rank == 0 and lowest.ring_seconds == 0
  })
    and every tried: Step {
      if tried.comes_before(center, backup, rank) and tried.is_allowed(storms, ruled_out) {
        tried.leaves(storms) > lowest.unanswered
          or (tried.leaves(storms) == lowest.unanswered and tried.kind_rank() >= lowest.rank)
      }
    }
}

// Its position in `kinds`, which leaves out the steps that do nothing.
spec fn Step.kind_rank(self) -> Int {
  @tie_rank() - if @new_dispatch or @place is not none { 1 } else { 0 }
}

spec fn Step.comes_before(self, center: Int, backup: Int, rank: Int) -> Bool {
  @center < center
    or (@center == center and (@backup < backup or (@backup == backup and @kind_rank() < rank)))
}

// ## Giving up early

proof fn nothing_helps(storms: [Scenario], ruled_out: Set<Pair>) {
  require every storm in storms { not search.has_room_to_improve(storm) }
  claim none_helps(storms, ruled_out)

  prove every step: Step { step.leaves(storms) >= unanswered_in_all(storms) } by {
    prove every storm in storms { unanswered_in(storm) <= unanswered_in(step.after(storm)) } by {
      search.saves_no_call(storm, step.after(storm))
    }
  }
}

// ## Skipping areas

spec fn lists_the_rerouted(by_backup: [List<Size>], storm: Scenario, center: Size) -> Bool {
  every backup, areas in by_backup { has_the_rerouted(areas, storm, center, backup) }
}

spec fn has_the_rerouted(areas: [Size], storm: Scenario, center: Size, backup: Int) -> Bool {
  every area, route in routing.planned_routes(storm) {
    if agreements.may_reroute(storm.centers, area, route, center, backup) { areas.has(area) }
  }
}

// If only `areas` take up the step, each area has the unanswered calls that a whole replay gives.
proof fn rerouting_is_enough(step: Step, storm: Scenario, areas: [Size], routes: [List<Size>]) {
  require step.can_be_taken(storm)
    and routing.are_sound(storm.centers, routing.planned_routes(storm))
  require step.place is none or has_the_rerouted(areas, storm, step.center, step.backup)
  require not step.new_dispatch or areas.has(step.center)
  require routes.size == storm.centers.size and every area, route in routes {
    route == routing.planned_route(if areas.has(area) { step.after(storm) } else { storm }, area)
  }

  claim rounds.at_end(storm.centers, routes).waiting == unanswered_by_area(step.after(storm))
  claim rounds.at_end(step.after(storm).centers, routes).waiting
    == unanswered_by_area(step.after(storm))

  changed = step.after(storm)
  prove every area in 0..routes.size {
    if rounds.has_excess(storm.centers, area) and not areas.has(area) {
      routing.planned_route(changed, area) == routing.planned_route(storm, area)
    }
  } by {
    keeps_its_route(step, storm, area)
  }

  all = routing.planned_routes(changed)
  rounds.only_the_excess_travels(storm.centers, routes, changed.centers, all, routes.size)
  rounds.only_the_excess_travels(changed.centers, routes, changed.centers, all, routes.size)
}

proof fn keeps_its_route(step: Step, storm: Scenario, area: Size) {
  require step.can_be_taken(storm) and rounds.has_excess(storm.centers, area)
  require routing.is_sound(storm.centers, area, routing.planned_route(storm, area))
  require step.place is none
    or not agreements.may_reroute(
      storm.centers,
      area,
      routing.planned_route(storm, area),
      step.center,
      step.backup,
    )
  require not step.new_dispatch or area != step.center
  claim routing.planned_route(step.after(storm), area) == routing.planned_route(storm, area)

  listed = step.with_backup(storm)
  if step.place is some(place) {
    agreement = Agreement { center: step.center, backup: step.backup, place }
    agreements.keeps_its_route(storm, listed, agreement, area)
  }

  changed = step.after(storm)
  follows_the_same_lists(listed, changed, area, listed.centers.size)
  reaches_as_far(listed, changed, area, routing.planned_full_route(listed.centers, area))
}

// Whether two sets of plans only differ in who dispatches for other areas than this one.
spec fn look_alike_to(area: Size, one: Scenario, other: Scenario) -> Bool {
  one.max_ring_seconds == other.max_ring_seconds
    and one.centers.size == other.centers.size
    and every at, center in one.centers {
      center.backups == other.centers[at].backups
        and center.ring_seconds == other.centers[at].ring_seconds
        and center.dispatches_for.get(area) == other.centers[at].dispatches_for.get(area)
    }
}

proof fn follows_the_same_lists(one: Scenario, other: Scenario, area: Size, count: Int) {
  require look_alike_to(area, one, other)
  claim routing.after_lists(one.centers, area, count)
    == routing.after_lists(other.centers, area, count)

  if count <= 0 { return }
  follows_the_same_lists(one, other, area, count - 1)
  before = routing.after_lists(one.centers, area, count - 1)
  center = before.get(count - 1) else return
  adds_the_same_backups(one, other, area, before, routing.backups_of(one.centers, center))
}

proof fn adds_the_same_backups(
  one: Scenario,
  other: Scenario,
  area: Size,
  route: [Size],
  list: [Size],
) {
  require look_alike_to(area, one, other)
  claim routing.with_list(one.centers, area, route, list)
    == routing.with_list(other.centers, area, route, list)

  if not list.is_empty() {
    adds_the_same_backups(one, other, area, route, list[..list.size - 1])
  }
}

proof fn reaches_as_far(one: Scenario, other: Scenario, area: Size, full: [Size]) {
  require look_alike_to(area, one, other)
  claim routing.reached(one, full) == routing.reached(other, full)

  if full.is_empty() { return }
  before = full[..full.size - 1]
  reaches_as_far(one, other, area, before)
}
