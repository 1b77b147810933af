# Notes

## Open questions
None.

## Rules that must always hold
1. No call is lost or counted twice: answered and unanswered calls add up exactly to the calls offered.
2. A center serves its own callers first.
3. A center never answers more than its capacity, or than a storm reduces it to, and a closed one answers nothing.
4. No call returns to a center that it has tried, or goes to one that can't dispatch for its area.
5. Nobody goes unanswered while a center that they rang has room, or before they've rung every backup that they can reach within the storm's ringing limit. Nobody rings past that limit.
6. If a center puts the suggested backup where the advice says, its plan is accepted, and exactly `calls_saved` fewer calls go unanswered. No backup that any center could add, first or last, would save more. If there's no advice, none would save a call.
7. Nobody changes a center's plan except its own managers and the planners.
8. Once a token is replaced or its account is deleted, no request starts work with it, even one that was already on its way.
9. If the centers take a shortlist's steps in order, and stop after any of them, their plans are accepted and each storm's report shows exactly the unanswered calls promised.
10. No step of a shortlist leaves any area worse off in any of its storms, or is between a pair that was ruled out.
11. No allowed step would save more than the one chosen, and `no_step_helps` means that none would save a call. A shortlist is never cut short to save time.
12. Reducing a center in one storm changes no plan, and no other storm's figures, even within one shortlist.
13. Reports and shortlists name every center that a storm's `calls` leaves out.
14. A submission with a tag never overwrites a later plan, even when several arrive at once.

## Other rules
- A call tries its own center's whole list before its backups' lists.
- A hop to a closed center takes a round and its ringing time, like a hop to a full one, and its list is still followed.
- A center that can't dispatch for an area costs that area's calls no time, and they don't follow its list. A plan may still name it, since it may serve other areas' calls that come through.
- A center always dispatches for its own area, whether or not its plan lists it.
- Calls that reach a backup in an earlier round get its desks first, however long they have rung.
- Capacities and a storm's volumes cover one period, such as the worst hour, so a desk that takes a call isn't freed in a later round.
- Areas that ring together share a center's last desks in proportion to their calls. Where a share isn't whole, the running total is rounded down in the order of the areas' codes. So of two equal areas, the later code gets an odd desk.
- A call that would be answered after exactly `max_ring_seconds` is answered.
- An agreement adds one backup to one center's list, first or last, and the others keep their order. Places in the middle aren't tried, and nor is moving a backup that the list already names. On an empty list, its `place` is `"last"`.
- A report's agreement changes nothing else in any plan, so it doesn't let a backup dispatch for a new area. A shortlist's step may.
- A list has at most 20 backups, and a full one gets no new backup, first or last, from a report or a shortlist.
- The best agreement saves the most calls in the region as a whole. It may push another backup past the ringing limit, or take desks from another area, and `calls_saved` and `areas` count those losses. If none saves a call, it's null.
- Of agreements that save equally many, any that goes last beats any that goes first. After that, a tie goes to the least total ringing of answered calls, and then to the first center and backup by code.
- The advice may name a closed center, for the sake of its backups, and `backup_is_closed` says whether it does.
- A step that only adds dispatching may name a backup that isn't on the center's own list, if the area's calls skip it on another center's. It's still a step between the area's center and that backup, and that's the pair that rules it out.
- A step may add a backup that doesn't dispatch for the center's own area, for the sake of other areas' calls that come through.
- Ruling out a pair only stops steps between those two. The center's calls may still reach that backup through another's list.
- A step may name a center that has no plan yet. Its figures take that center to keep no capacity and a 15-second ring.
- A backup is listed as shared if calls from two or more other areas rang it in that storm. Those that turned away the most come first.
- Until its plan is submitted, a center has no capacity and no backups, and rings for 15 seconds. Reports name such centers.
- A storm's `reduced_to` never adds desks (rule 3). A figure above the plan's capacity is accepted and shown, since plans change, but the center answers no more than its capacity.
- A storm may both close and reduce a center. It's then closed, and its figure is still shown.
- A center that's reduced to 0 doesn't count as closed, in a report or a shortlist.
- A stored storm's `calls` has just the centers that it was given. But one that was stored before there was `centers_left_out` has 0 for each closed center that it left out, so those aren't named.
- Reports aren't stored, so the same storm's report changes when the plans do.
- A center can't be deleted while another center's backups name it, or a storm does in `calls`, `closed` or `reduced_to`. Deleting it deletes its managers' accounts, and takes its area off other centers' `dispatches_for`.
- Deleting a center ends the tags of the plans that dispatched for it, since it changes those plans. A center that's added again doesn't take its old tags.
- `If-Match` may list several tags, and `*` matches any plan, as in HTTP. One that's empty, weak or unquoted gets 412.
- A stale tag's 412 comes after a 401, 403 or 404 and a malformed body's 400, and before the 400 for a center that a plan may not name.
- `GET /centers/:code` never answers 304, since its tag doesn't cover the name or `backup_for`.
- Deleting a planner doesn't end the tokens that they issued to others.
- A token that an older copy of the server issues, as during an upgrade, has `token_issued_by` `"unknown"`.
- The health check fails if the database takes over four seconds to answer it. It only reads, so a database that refuses writes passes.
- A report or a shortlist gives the database 30 seconds in all, counted from when its token has been looked up. A stored token is looked up twice, and each of those has 30 seconds of its own.
- One database holds one region.
