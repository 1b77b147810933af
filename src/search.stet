// What the searches for an agreement and for a step have in common. Each tries every candidate
// change to the plans, and keeps the one with the lowest score.
part proofs/search

import ./overflow
import ./rounds
import ./routing
import ./scenario { Scenario }

// ## Scores

// Scores are compared field by field, in this order.
pub data Score {
  // The calls that still go unanswered with the candidate.
  unanswered: Int,
  // How its kind of change ranks in a tie, counting from 0.
  rank: Int,
  // How long the answered calls ring, all added together.
  ring_seconds: Int,
}

Score is Ordered

// No candidate can beat this on rank or ringing, so one that beats it has saved a call.
pub fn score_to_beat(unanswered: Int) -> Score { Score { unanswered, rank: 0, ring_seconds: 0 } }

// ## Playing a storm, and playing it again

// How a storm went.
pub data Played {
  // Each area's route, and its unanswered calls.
  routes: List<List<Size>>,
  unanswered: List<Int>,
  // For each center, the calls that it could still answer.
  spare: List<Int>,
  // How long the answered calls rang, all added together.
  ring_seconds: Int,
}

// It's how the storm goes if the calls take its routes, whether or not the plans give those.
pub spec fn Played.follows_its_routes(self, storm: Scenario) -> Bool {
  end = rounds.at_end(storm.centers, @routes)
  routing.are_sound(storm.centers, @routes)
    and @unanswered == end.waiting
    and @spare == end.spare
    and @ring_seconds >= 0
}

// It's the whole storm, played with no shortcuts.
pub spec fn Played.is_of(self, storm: Scenario) -> Bool {
  @routes == routing.planned_routes(storm) and @follows_its_routes(storm)
}

pub fn play(storm: Scenario) -> Played {
  claim result.is_of(storm)

  play_along(storm, routing.routes(storm))
}

// Plays the storm again with `changed` plans, but only works out new routes for these areas.
pub fn Played.replay(self, changed: Scenario, areas: [Size]) -> Played {
  proved require routing.are_sound(changed.centers, @routes)
  claim result.follows_its_routes(changed)
  claim every area, route in result.routes {
    route == if areas.has(area) { routing.planned_route(changed, area) } else { @routes[area] }
  }

  var routes = copy @routes
  for area in areas { routes[area] = routing.route(changed, area) }

  play_along(changed, routes)
}

fn play_along(storm: Scenario, take routes: List<List<Size>>) -> Played {
  proved require routing.are_sound(storm.centers, routes)
  claim result.routes == old routes and result.follows_its_routes(storm)

  outcome = overflow.play(storm.centers, routes)
  ring_seconds = outcome.total_ring_seconds(storm.centers, routes)
  Played { routes, unanswered: outcome.unanswered, spare: outcome.spare, ring_seconds }
}

pub fn Played.score(self, rank: Int) -> Score {
  Score { unanswered: @unanswered.sum(), rank, ring_seconds: @ring_seconds }
}

// ## Giving up early

// It ends with both a call that's unanswered and a desk that's spare.
pub spec fn has_room_to_improve(storm: Scenario) -> Bool {
  end = rounds.at_end(storm.centers, routing.planned_routes(storm))
  end.waiting.sum() != 0 and end.spare.sum() != 0
}

// No candidate changes the calls or the desks, so none can help once either has run out.
pub fn Played.could_improve(self) -> Bool { @unanswered.sum() != 0 and @spare.sum() != 0 }
