# Reviews

## 2027-01-08, of 764b1cf
I found no wrong figure, lost data or way past the access rules. One request takes minutes where seconds would do.

### What I tried
All of it went through the built program, on Postgres.
- 1,336 random regions of up to 9 centers, with closures, reductions, ringing limits, missing plans, ruled-out pairs, ties and odd codes. Their 3,994 reports and 1,336 shortlists matched, field for field, a separate model of the rules in README.md and NOTES.md.
- Odd names and JSON, repeated keys, figures out of range, paging through 250 storms and accounts, and repeats with an idempotency key. A stranger, a wrong token and a manager each tried the routes.
- Up to 200 callers submitting plans at once, storms read while they were replaced, and 260 centers racing for 200 places. One copy deleted a center while another put it in a storm.
- Ten kills during writes, and an upgrade from the build before `reduced_to`.
- Regions of 200 centers, with up to 16 long shortlists at once. Other requests were still answered, and a caller who hung up stopped the work. I didn't run the scripts in slow/.

### Bug: a shortlist takes minutes, or is refused, when no desk is free anywhere
- **Input.** There are 200 centers, `c000` to `c199`. Each has capacity 100, rings for 20 seconds, names the next three as backups (wrapping around) and dispatches for every area. Storms `s0` to `s4` have 150 to 154 calls from every area, and no ringing limit. Then `POST /shortlist` with `{"storms": ["s0", "s1", "s2", "s3", "s4"], "max_steps": 1}`.
- **Right answer.** No steps and `no_step_helps`, within seconds. Every center is full with its own callers, so no step can save a call. Each storm's report takes 0.2 seconds to show no spare desk and no advice.
- **What it did.** It worked for 300 seconds, and then gave 422 `ask_for_less`. For one such storm alone it gave the right answer after 45 seconds, or after 95 with 19 backups each.
- **How bad.** It's minor. README.md warns that long routes are slow, and allows the 422. But the planner waits five minutes and gets nothing, where the answer needs no search. This machine took about twice README.md's times.

### For the owner to decide
README.md or NOTES.md gives the rule behind each of the first five. I tried them, and they could hurt a user.
1. **A deleted planner can keep their access.** Planner A added a planner B, and kept B's token. After A was deleted, that token still replaced `bay`'s plan. `GET /accounts` doesn't show who issued a token, so to follow README.md's advice you may have to replace them all. Should it show that, or should those tokens end?
2. **Nothing advises reordering a list.** `a` has 50 calls, no desks and backups `["b", "c"]`. Both dispatch for it, `b` has no desks and `c` has 50 free. With 20-second rings and a 30-second limit, all 50 go unanswered. The report has no advice and the shortlist says `no_step_helps`, though putting `c` first would save every call. Should a move count as an agreement?
3. **A report's advice can cost another area its calls.** `a` has 50 calls and no backups. `h` has 10, which pass through `x` to `u`. Only `u` has desks, 50, and it dispatches for both. The report advises that `a` adds `u`, which saves 40 and leaves all of `h`'s calls unanswered, as its `areas` shows. The shortlist refuses that same step. Should a report refuse it too?
4. **A shortlist can stop well short of the best set.** `a` and `b` each have 50 calls and no desks. `u` has 50 desks and dispatches for both, `v` has 40 and dispatches for `a`, and `b` won't add `v`. The shortlist gives `u` to `a`, saves 50 and says `no_step_helps`. Giving `v` to `a` and `u` to `b` would save 90. Is README.md's warning enough?
5. **A mistyped reduction is accepted.** In README.md's example, `{"metro": 900}` for 90 leaves 60 unanswered and not 70. The report shows the 900, but no warning. Should it flag a figure above the capacity?
6. **An older copy ignores reductions.** With the build before `reduced_to` still running on the same database, README.md's `ice` had 60 unanswered from that copy and 70 from the new one. The old copy gave 500 for a storm that names a center only in `reduced_to`. Should README.md say to upgrade every copy first?
