# Notes

## Open questions
None.

## Rules that must always hold
1. No call is lost or counted twice: answered and unanswered calls add up exactly to the calls offered.
2. A center serves its own callers first. It never answers more than its capacity, or than a storm reduces it to, and a closed one answers nothing.
3. No call returns to a center that it has tried, or goes to one that can't dispatch for its area.
4. Nobody goes unanswered while a center that they rang has room, or before they've rung every backup that they can reach within the storm's ringing limit. Nobody rings past that limit.
5. Advice does what it says. If the centers make a report's agreement, or take a shortlist's steps in order and stop after any of them, their plans are accepted and each storm's report shows exactly the unanswered calls promised.
6. No agreement or allowed step would save more than the one advised. No advice, or `no_step_helps`, means that none would save a call. A shortlist is never cut short to save time.
7. No step of a shortlist leaves any area worse off in any of its storms, or is between a pair that was ruled out.
8. Reducing a center in one storm changes no plan, and no other storm's figures, even within one shortlist.
9. Reports and shortlists name every center that a storm's `calls` leaves out.
10. Nobody changes a center's plan except its own managers and the planners.
11. Once a token is replaced or its account is deleted, no request starts work with it, even one that was already on its way.
12. A submission with a tag never overwrites a later plan, even when several arrive at once.

## Other rules
- A hop to a closed center takes a round and its ringing time, like a hop to a full one, and its list is still followed. Skipping a center takes neither.
- A plan may name a backup that doesn't dispatch for the center's own area, and a step may add one, since it may serve other areas' calls that come through.
- Calls that reach a backup in an earlier round get its desks first, however long they have rung. A desk that takes a call isn't freed in a later round.
- Where an area's share of a center's last desks isn't whole, the running total is rounded down in the order of the areas' codes. So of two equal areas, the later code gets an odd desk.
- A step that only adds dispatching may name a backup that isn't on the center's own list, if the area's calls skip it on another center's. It's still a step between the area's center and that backup.
- Ruling out a pair only stops steps between those two. The center's calls may still reach that backup through another's list.
- A step may name a center that has no plan yet, and takes it to keep the figures that such a center has.
- A stored storm shows `reduced_to` as `{}` if it has none, and a center's figure even if it's also closed.
- A stored storm's `calls` has just the centers that it was given. But one from before there was `centers_left_out` has 0 for each closed center that it left out, so those aren't named.
- A center can't be deleted while another center's backups name it, or a storm does in `calls`, `closed` or `reduced_to`.
- Deleting a center deletes its managers' accounts, and takes its area off other centers' `dispatches_for`, which ends those plans' tags. A center that's added again doesn't take its old tags.
- `If-Match` may list several tags, and `*` matches any plan, as in HTTP. One that's empty, weak or unquoted gets 412.
- A stale tag's 412 comes after a 401, 403 or 404 and a malformed body's 400, and before the 400 for a center that a plan may not name.
- `GET /centers/:code` never answers 304, since its tag doesn't cover the name or `backup_for`.
- The health check fails if the database takes over four seconds to answer it. It only reads, so a database that refuses writes passes.
- A report's or a shortlist's 30 seconds for the database cover all of its waits together. Each earlier lookup of a stored token has 30 seconds of its own.
