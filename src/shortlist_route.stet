// Serves a shortlist for some stored storms, from the plans as they stand.
import format { Flat }
import json { Json }
import server/http
import server/verbs { Verbs }
import ./access { Bearer, Planner }
import ./centers
import ./inputs
import ./plans
import ./shortlist { Shortlist }
import ./shortlist_request { Wanted }
import ./storms
import ./time_limits

pub fn add_routes(edit router: http.Router<Bearer>) {
  router.with(time_limits.long_route(), group => group.read("POST /shortlist", make_shortlist))
}

data Answer is Json { shortlist: Flat<Shortlist>, centers_without_plans: List<Text> }

fn make_shortlist(planner: Planner, request: http.Request, wanted: Wanted) -> Answer {
  (season, region) = time_limits.snapshot(tx => {
    season = storms.load_list(planner, edit tx, "storms", wanted.storms)
    shortlist_request.check_pairs(centers.roster(edit tx), wanted.ruled_out)
    (season, plans.load_all(edit tx))
  })

  found = time_limits.limit_search(() => {
    request.compute(() => shortlist.of(shortlist_request.question_of(region, season, wanted)))
  })

  Answer { shortlist: Flat(found), centers_without_plans: inputs.without_plans(region) }
}
