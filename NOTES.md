# Notes

## Open questions
- **Which comes first, a center's second backup or its first backup's backups?** The spec doesn't say. Here a call tries all of its own center's list first, then those backups' lists, and so on. The other order would send a caller across the region while the manager's second choice sat idle.
- **Does an added agreement also let the backup dispatch for a new area?** Here it doesn't, since that takes radio and computer links that a signature can't supply. An agreement only adds one backup to the end of one center's list.
- **Who gets a backup's last desks when several areas ring in the same round?** Here they share them in proportion to their calls.
- **What period does a capacity cover?** Here capacities and a storm's volumes count calls in the same period, such as the worst hour, and a desk that takes a call isn't freed in a later round.

## Rules that must always hold
1. No call is lost or counted twice: answered and unanswered calls add up exactly to the calls offered.
2. A center serves its own callers first.
3. A center never answers more than its capacity, and a closed one answers nothing.
4. No call returns to a center that it has tried, or goes to one that can't dispatch for its area.
5. Nobody goes unanswered while a center that they rang has room.
6. The suggested agreement saves as many calls as the report says, and no other would save more.
7. Nobody changes a center's plan except its own managers and the planners.
