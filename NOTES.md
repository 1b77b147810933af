# Notes

## Open questions
- **Which comes first, a center's second backup or its first backup's backups?** The spec doesn't say. Here a call tries all of its own center's list first, then those backups' lists, and so on. The other order would send a caller across the region while the manager's second choice sat idle.
- **Does an added agreement also let the backup dispatch for a new area?** Here it doesn't, since that takes radio and computer links that a signature can't supply. An agreement only adds one backup to the end of one center's list.
- **May an agreement put its backup ahead of others on the list?** Here it only goes last. So if callers hang up before the end of a list, a report can suggest nothing although naming an idle center first would save every call.
- **May the suggested backup be a center that the storm has closed?** Here it may, since calls go on to that center's own backups, and one agreement can reach several of them that way. The advice doesn't say that it's closed.
- **Should a center be able to name more than 20 backups?** The spec sets no limit. Here a center whose list is full is never advised to add to it, so a report may suggest nothing where a 21st backup would have saved calls, and doesn't say so.
- **Who gets a backup's last desks when several areas ring in the same round?** Here they share them in proportion to their calls.
- **What period does a capacity cover?** Here capacities and a storm's volumes count calls in the same period, such as the worst hour, and a desk that takes a call isn't freed in a later round.
- **Should a planner's deletion end the tokens that they handed out?** Here it doesn't. A planner sees each token that they issue, and can go on using it, so replace those too when one leaves. Ending them automatically would also sign out the people who rightly hold them.

## Rules that must always hold
1. No call is lost or counted twice: answered and unanswered calls add up exactly to the calls offered.
2. A center serves its own callers first.
3. A center never answers more than its capacity, and a closed one answers nothing.
4. No call returns to a center that it has tried, or goes to one that can't dispatch for its area.
5. Nobody goes unanswered while a center that they rang has room, or before they've rung every backup that they can reach within the storm's ringing limit. Nobody rings past that limit.
6. The suggested agreement is one that its center can put in its plan. It saves as many calls as the report says, and no other that can be made would save more.
7. Nobody changes a center's plan except its own managers and the planners.
8. Once a token is replaced or its account is deleted, no request starts work with it, even one that was already on its way.

## Other rules
- A hop to a closed center takes a round and its ringing time, like a hop to a full one, and its list is still followed.
- A center that can't dispatch for an area costs that area's calls no time, and they don't follow its list. A plan may still name it, since it may serve other areas' calls that come through.
- A center always dispatches for its own area, whether or not its plan lists it.
- Calls that reach a backup in an earlier round get its desks first, however long they have rung.
- Where a proportional share isn't whole, the running total is rounded down in the order of the areas' codes. So of two equal areas, the later code gets an odd desk.
- A call that would be answered after exactly `max_ring_seconds` is answered.
- The best agreement saves the most calls in the region as a whole, even if it leaves one area worse off, which the report shows. A tie goes to the least total ringing of answered calls, and then to the first center and backup by code. If none saves a call, it's null.
- A backup is listed as shared if calls from two or more other areas rang it in that storm. Those that turned away the most come first.
- Until its plan is submitted, a center has no capacity and no backups, and rings for 15 seconds. Reports name such centers.
- An area that a storm leaves out makes no calls.
- Reports aren't stored, so the same storm's report changes when the plans do.
- A center can't be deleted while a storm or another center's backups name it. Deleting it deletes its managers' accounts, and takes its area off other centers' `dispatches_for`.
- One database holds one region.
