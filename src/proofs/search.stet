// Why a search may give up when the calls or the desks have run out.
part of search

// `changed` has the same calls and desks as `storm`, and any plans at all.
pub proof fn saves_no_call(storm: Scenario, changed: Scenario) {
  require not has_room_to_improve(storm) and changed.centers.size == storm.centers.size
  require every at, center in changed.centers {
    center.offered == storm.centers[at].offered and center.room() == storm.centers[at].room()
  }

  claim rounds.at_end(changed.centers, routing.planned_routes(changed)).waiting.sum()
    >= rounds.at_end(storm.centers, routing.planned_routes(storm)).waiting.sum()

  rounds.keeps_count(storm.centers, routing.planned_routes(storm), storm.centers.size)
  rounds.keeps_count(changed.centers, routing.planned_routes(changed), changed.centers.size)
  prove rounds.after(changed.centers, routing.planned_routes(changed), 0)
    == rounds.after(storm.centers, routing.planned_routes(storm), 0)
}
