# Reviews

## 2027-01-08, of 764b1cf
I found no wrong figure, lost data or way past the access rules. One request takes minutes where seconds would do.

### What I tried
All of it went through the built program, on Postgres.
- 1,336 random regions of up to 9 centers, with closures, reductions, ringing limits, missing plans, ruled-out pairs, ties and odd codes. Their 3,994 reports and 1,336 shortlists matched, field for field, a separate model of the rules in README.md and NOTES.md.
- Odd names and JSON, repeated keys, figures out of range, paging through 250 storms and accounts, and repeats with an idempotency key. A stranger, a wrong token and a manager each tried the routes.
- Up to 200 callers submitting plans at once, storms read while they were replaced, and 260 centers racing for 200 places. One copy deleted a center while another put it in a storm.
- Ten kills during writes, and an upgrade from the build before `reduced_to`.
- Regions of 200 centers, with up to 16 long shortlists at once. Other requests were still answered, and a caller who hung up stopped the work. I didn't run the scripts in slow/.

### Bug: a shortlist takes minutes, or is refused, when no desk is free anywhere
- **Input.** There are 200 centers, `c000` to `c199`. Each has capacity 100, rings for 20 seconds, names the next three as backups (wrapping around) and dispatches for every area. Storms `s0` to `s4` have 150 to 154 calls from every area, and no ringing limit. Then `POST /shortlist` with `{"storms": ["s0", "s1", "s2", "s3", "s4"], "max_steps": 1}`.
- **Right answer.** No steps and `no_step_helps`, within seconds. Every center is full with its own callers, so no step can save a call. Each storm's report takes 0.2 seconds to show no spare desk and no advice.
- **What it did.** It worked for 300 seconds, and then gave 422 `ask_for_less`. For one such storm alone it gave the right answer after 45 seconds, or after 95 with 19 backups each.
- **How bad.** It's minor. README.md warns that long routes are slow, and allows the 422. But the planner waits five minutes and gets nothing, where the answer needs no search. This machine took about twice README.md's times.

### For the owner to decide
README.md or NOTES.md gives the rule behind each of the first five. I tried them, and they could hurt a user.
1. **A deleted planner can keep their access.** Planner A added a planner B, and kept B's token. After A was deleted, that token still replaced `bay`'s plan. `GET /accounts` doesn't show who issued a token, so to follow README.md's advice you may have to replace them all. Should it show that, or should those tokens end?
2. **Nothing advises reordering a list.** `a` has 50 calls, no desks and backups `["b", "c"]`. Both dispatch for it, `b` has no desks and `c` has 50 free. With 20-second rings and a 30-second limit, all 50 go unanswered. The report has no advice and the shortlist says `no_step_helps`, though putting `c` first would save every call. Should a move count as an agreement?
3. **A report's advice can cost another area its calls.** `a` has 50 calls and no backups. `h` has 10, which pass through `x` to `u`. Only `u` has desks, 50, and it dispatches for both. The report advises that `a` adds `u`, which saves 40 and leaves all of `h`'s calls unanswered, as its `areas` shows. The shortlist refuses that same step. Should a report refuse it too?
4. **A shortlist can stop well short of the best set.** `a` and `b` each have 50 calls and no desks. `u` has 50 desks and dispatches for both, `v` has 40 and dispatches for `a`, and `b` won't add `v`. The shortlist gives `u` to `a`, saves 50 and says `no_step_helps`. Giving `v` to `a` and `u` to `b` would save 90. Is README.md's warning enough?
5. **A mistyped reduction is accepted.** In README.md's example, `{"metro": 900}` for 90 leaves 60 unanswered and not 70. The report shows the 900, but no warning. Should it flag a figure above the capacity?
6. **An older copy ignores reductions.** With the build before `reduced_to` still running on the same database, README.md's `ice` had 60 unanswered from that copy and 70 from the new one. The old copy gave 500 for a storm that names a center only in `reduced_to`. Should README.md say to upgrade every copy first?

## 2027-01-08, of 1432650
I found no new bug. The code hasn't changed since the review above, so its slow shortlist and its six questions are still open. As the issue asked, I didn't check README.md's account of what's proved.

### What I tried
I looked where that review didn't. All of it went through the built program, on Postgres.
- **Larger regions,** with full lists, figures up to 10,000,000 and many ties, against a new model of the rules. In regions of 12 to 26 centers, 589 reports and 198 shortlists matched, with up to 10 steps and 200 ruled-out pairs. In regions of 60 to 200, 615 reports matched in everything but the advice, which I didn't model at that size.
- **A failing database.** I cut its connections at random during 714 plan submissions and 714 new accounts. No accepted plan was lost, no plan was mixed, and retries with an idempotency key made no second account. While it was unreachable, requests got 503, and they worked again once it was back. Over a slow link, 60 managers submitting at once were all accepted.
- **Changes during a long report,** on one core with 256 MB. Other requests were answered at once, and a planner who was deleted meanwhile got 401 and no report. Stopping the server during a shortlist gave 503, and no partial list.
- **Access and input.** A manager tried to reach another center through the query, the body and encoded paths. Two planners deleted each other at once, 60 times, and one always remained. I also tried a center deleted and added again, one idempotency key from several callers, misspelled fields, codes such as `null` and `1e5`, and a region with no centers.
- **Time.** Both scripts in slow/ pass. The shortlist for 200 centers that must be answered took under 30 seconds, with backups in a ring, through hubs or at random. Reports in which every area shares a long chain of backups took under 50.

### For the owner to decide
I saw each of these. None breaks a rule in SPEC.md, README.md or NOTES.md, but each could hurt a user. They begin from README.md's example.
1. **A center that a storm leaves out looks idle, and gets advised.** Give `upland` 80 calls in `gale`, and the report has no advice. Then add a center `west`, with capacity 100, that dispatches for `bay` and `hill`. The stored storm has no calls for it, so the report now says that `metro` adding `west` saves all 60. The only sign is `west`'s `offered` of 0. That happens to every stored storm when a center is added. Should reports and shortlists name such centers, as they do those without plans?
2. **Taking the advice can undo a manager's change.** A planner reads `metro`'s plan, and its manager then lowers the capacity from 100 to 50. The planner submits the plan that they read, with `upland` added. It's accepted, the capacity is 100 again, and `gale` shows 0 unanswered where it would have shown 50. An `If-Match` header is ignored. Should a plan that has changed since it was read be refused?
3. **A ruled-out backup can still be given the area's calls.** With `bay` to `upland` and `hill` to `upland` both ruled out, `gale`'s shortlist has `metro` add `upland`, which then answers 60 calls from just those two areas. NOTES.md allows it, but the answer doesn't point it out. If a manager's no can mean "don't send our calls there", should it?
4. **`GET /healthz` says `ok` while the database is unreachable,** and other requests get 503. And when the database went silent without closing its connections, one report was still waiting after nine minutes, though other requests failed in ten seconds. Should the health check include the database?
5. **Restoring a backup brings ended tokens back.** I dumped the database, deleted a planner and restored the dump. The report was the same, and that planner's token worked again. Should README.md say to repeat such deletions and replace tokens after a restore?
