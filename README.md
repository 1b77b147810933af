# Emergency Call Overflow Plans

When a dispatch center is full or closed, its emergency calls go to its backups, and then to theirs. Each center's plan can look sound while they all lean on the same few desks. This service finds that out before a storm does.

Each center's manager submits its plan, and a regional planner poses a storm. The storm's report says where the calls land, which go unanswered and which single added agreement would help most. A shortlist advises several agreements that work together, for up to five storms. It's an HTTP service, and keeps its data in Postgres.

## Running a storm

You need Stet, Postgres 14 or later, and curl 7.82 or later. Run the examples in order, in one bash shell, from the top of the project. First build the service, and start it on a development database.

```sh
stet build
export ADMIN_TOKEN=$(openssl rand -hex 16)
kit/bin/with-database tmp/main &
until curl -sf 127.0.0.1:8080/healthz; do sleep 1; done
```

`ADMIN_TOKEN` signs in as a planner. Use it to add four centers. Each center serves one area, which goes by the center's code.

```sh
api() { curl -s --fail-with-body -X "$1" "127.0.0.1:8080$2" -H "Authorization: Bearer $ADMIN_TOKEN" "${@:3}"; }
for center in bay hill metro upland; do api PUT /centers/$center --json "{\"name\": \"$center\"}"; done
```

Each center needs a plan, which has four parts:
- `capacity` is how many calls the center can answer in the period that you're planning for, such as a storm's worst hour.
- `ring_seconds` is how long a call that it doesn't answer rings there before it moves on.
- `backups` lists the centers that those calls try next, in order.
- `dispatches_for` lists the other areas that it can send help to, and so whose calls it can take. A center always dispatches for its own.

Here Bay and Hill both count on Metro, and nobody has asked Upland.

```sh
api PUT /centers/bay/plan    --json '{"capacity": 40, "ring_seconds": 15, "backups": ["metro"], "dispatches_for": []}'
api PUT /centers/hill/plan   --json '{"capacity": 30, "ring_seconds": 15, "backups": ["metro"], "dispatches_for": []}'
api PUT /centers/metro/plan  --json '{"capacity": 100, "ring_seconds": 20, "backups": [], "dispatches_for": ["bay", "hill"]}'
api PUT /centers/upland/plan --json '{"capacity": 80, "ring_seconds": 20, "backups": [], "dispatches_for": ["bay", "hill"]}'
```

A storm says how many calls each area makes in that period, and which centers are closed. Pose one that closes Bay, and ask for its report.

```sh
api PUT /storms/gale --json '{"name": "Gale", "calls": {"bay": 60, "hill": 50, "metro": 80, "upland": 20}, "closed": ["bay"]}'
api GET /storms/gale/report
```

The report has these fields, and then the figures for each area and center.

```json
{"storm": "gale", "centers_without_plans": [], "centers_left_out": [],
 "offered": 210, "answered": 150, "unanswered": 60,
 "best_agreement": {"center": "metro", "backup": "upland", "place": "last",
   "backup_is_closed": false, "calls_saved": 60, "areas": [
   {"area": "bay", "unanswered_before": 45, "unanswered_after": 0},
   {"area": "hill", "unanswered_before": 15, "unanswered_after": 0}]},
 "shared_backups": [
   {"center": "metro", "areas": ["bay", "hill"], "room_after_own_calls": 20, "arrived": 80, "turned_away": 60}]}
```

So 80 calls overflow to Metro, which only has room for 20. If Metro added Upland as a backup, the other 60 would be answered too.

### Leaving a center short-handed

A storm's `reduced_to` gives the number of calls that a center can still answer in it. If Metro is reduced to 90, its report shows that 70 calls go unanswered.

```sh
api PUT /storms/ice --json '{"name": "Ice", "calls": {"bay": 60, "hill": 50, "metro": 80, "upland": 20}, "closed": ["bay"], "reduced_to": {"metro": 90}}'
api GET /storms/ice/report
```

```json
{"storm": "ice", "offered": 210, "answered": 140, "unanswered": 70}
```

### Asking for a shortlist

Say that a flood is likely too, and that Metro would rather not add Upland.

```sh
api PUT /storms/flood --json '{"name": "Flood", "calls": {"metro": 130}}'
api POST /shortlist --json '{"storms": ["gale", "flood"], "max_steps": 3, "ruled_out": [{"center": "metro", "backup": "upland"}]}'
```

Two steps would answer every call. Bay puts Upland first on its list. Then Metro adds Bay, which starts dispatching for Metro's area.

```json
{"steps": [
  {"center": "bay", "backup": "upland", "place": "first", "new_dispatch": false, "calls_saved": 60,
   "backup_closed_in": [], "areas": [
    {"storm": "gale", "area": "bay", "unanswered_before": 45, "unanswered_after": 0},
    {"storm": "gale", "area": "hill", "unanswered_before": 15, "unanswered_after": 0}]},
  {"center": "metro", "backup": "bay", "place": "last", "new_dispatch": true, "calls_saved": 30,
   "backup_closed_in": ["gale"], "areas": [
    {"storm": "flood", "area": "metro", "unanswered_before": 30, "unanswered_after": 0}]}],
 "storms": [
  {"storm": "gale", "unanswered_before": 60, "unanswered_after": 0, "centers_left_out": []},
  {"storm": "flood", "unanswered_before": 30, "unanswered_after": 0,
   "centers_left_out": ["bay", "hill", "upland"]}],
 "stopped_because": "all_answered", "centers_without_plans": []}
```

### Taking the advice

Reports and shortlists change nothing, so someone has to submit the new plan. Say that Metro agrees to add Upland after all. A submission replaces the whole plan, and one that's made from an old copy would undo any change since. So first read the plan, and keep its `ETag`.

```sh
api GET /centers/metro --etag-save tmp/metro.tag
```

Then submit that plan with the backup added, and with the tag in `If-Match`. The gale's report now has every call answered.

```sh
api PUT /centers/metro/plan -H "If-Match: $(cat tmp/metro.tag)" \
  --json '{"capacity": 100, "ring_seconds": 20, "backups": ["upland"], "dispatches_for": ["bay", "hill"]}'
api GET /storms/gale/report
```

```json
{"storm": "gale", "offered": 210, "answered": 210, "unanswered": 0, "best_agreement": null}
```

When you've finished, `kill %1` stops the service.

## The details

### How calls move

In round 0, every center answers its own area. In each later round, the calls that are left ring at one more center. They try their own center's backups in order, then those backups' backups, and so on. They skip a center that they've tried. They also skip one that can't dispatch for their area, and don't follow its list. Areas that ring at a center together share its last desks in proportion to their calls.

Each hop adds the `ring_seconds` of the center that didn't answer. If the storm has a `max_ring_seconds`, callers wait for exactly that long, and hang up rather than ring for longer.

A storm's `reduced_to` applies to all of its figures and advice, and to no plan or other storm. It never adds desks, so a figure above the plan's capacity is shown but has no effect, and a closed center still answers nothing. A center that's reduced to 0 doesn't count as closed.

### Reading a report

A report isn't stored, so it always uses the plans as they stand.
- `areas` follows each area's calls hop by hop, with how long they had rung, how many arrived and how many were answered. If any were left, the reason is `no_backup_left` or `rang_too_long`.
- `centers` has each center's own calls, overflow calls and spare desks. Its `capacity` is the plan's, and it only has `reduced_to` if the storm reduces it.
- `shared_backups` has the centers that two or more other areas rang. Those that turned away the most calls come first.
- `centers_without_plans` names those that haven't submitted one. They have no capacity and no backups, and ring for 15 seconds.
- **Check `centers_left_out` before you trust the advice.** It lists by code the centers that the storm's `calls` doesn't name, even if it closes or reduces them. They make no calls, so all of their desks look free. That happens to a center that's added after the storm was posed. Put the storm again with a figure for each, which may be 0.

### How the best agreement is chosen

An agreement adds one backup to one center's list, `first` or `last`, and changes nothing else. The advice never puts a backup in the middle, moves one that's already listed or adds to a list of 20. So a null `best_agreement` means that no new first or last backup would save a call, though some other change might.

The best agreement saves the most calls in the whole region. It may push another backup past the ringing limit, or take desks from another area, and `calls_saved` and `areas` count those losses. On a tie, going last beats going first. After that, the least total ringing of answered calls wins, and then the first center and backup by code.

The advice may name a closed center, since calls go on to its backups. Then `backup_is_closed` is true.

### How a shortlist is chosen

A request has 1 to 5 different `storms`, a `max_steps` of 1 to 10, and optionally up to 200 `ruled_out` pairs. No step is between a ruled-out pair, in that direction.

A step does one or both of two things. The center adds the backup to its list, as in an agreement, and `place` is null if it doesn't. The backup starts dispatching for that center's own area, if `new_dispatch` is true.

Each step is chosen as if the earlier ones had been taken, and each storm is played separately. A step has to save a call, and may not leave any area with more unanswered calls in any storm. Of those steps, the one that saves most over all the storms is chosen. On a tie, one without new dispatching wins. Then `place` decides, in the order null, `last` and `first`, and then ringing and codes decide as they do for an agreement.

`stopped_because` is `all_answered` if no call is left unanswered. Otherwise it's `max_steps` if there are that many steps, and `no_step_helps` if there aren't. Storms come in the order asked, and areas by code within each.

**Choosing step by step may miss the best set of agreements.** An early step can use desks that two later ones would have used better, and steps that only help together are never found. So `no_step_helps` only means that no single allowed step would save a call.

### Routes and limits

Every route but `GET /healthz` needs a bearer token.

| Route | Who may call it | What it does |
|-|-|-|
| `GET /centers`, `GET /centers/:code` | Anyone signed in | Shows plans, and whose backup each center is |
| `PUT /centers/:code/plan` | Its managers, or a planner | Replaces the center's plan |
| `PUT`, `DELETE /centers/:code` | A planner | Adds, renames or deletes a center |
| `GET /storms`, and `GET`, `PUT`, `DELETE /storms/:code` | A planner | Lists, shows, replaces or deletes storms |
| `GET /storms/:code/report` | A planner | Gives a storm's report |
| `POST /shortlist` | A planner | Advises steps for several storms |
| `POST /accounts` | A planner | Adds an account, as in `{"name": "Ann", "role": "manager", "center": "bay"}`. A `planner` has no center |
| `POST /accounts/:id/token` | A planner | Gives the account a token, and ends its last one |
| `GET /accounts`, `DELETE /accounts/:id` | A planner | Lists accounts and who issued their tokens, or deletes one |

Storms and accounts are listed 100 at a time. Pass a reply's `next` as `?after=` to get more.

Every center has its own `ETag`, even before it has a plan, so a step that changes two plans needs two. If the plan has changed or been submitted again since you read the tag, a submission with it gets 412 with the code `plan_changed`, and nothing changes. Then read the plan and run the report again, since the advice may be different. Renaming the center, or changing another's plan, doesn't count. A submission without `If-Match` replaces whatever is there.

A code has up to 40 lowercase letters, digits or hyphens. A region has up to 200 centers, each with up to 20 backups. A number of calls is a whole number from 0 to 10,000,000, and a time is 1 to 86,400 seconds. A bad figure gets a 400 that names its field, and so does an unknown center, with the code `unknown_center`.

## Running the service

To use a database of your own, set `DATABASE_URL` and `ADMIN_TOKEN`, and run `tmp/main`. One database holds one region. The service listens on `HOST` and `PORT`, which default to 127.0.0.1 and 8080, and prints `ready` once it does.

### Long requests

Give your client and any proxy time for these. A report on 200 swamped centers takes about a second if each dispatches for ten areas. If each dispatches for all of them, the worst regions that were tried took up to two and a half minutes. The service allows a report ten minutes.

A shortlist of five steps for three storms takes well under a second for 30 centers. It takes about 15 seconds for 200 centers with three backups each, 20-second rings and a 60-second limit, or a minute for ten steps and five storms. Longer routes can take much longer. After five minutes the reply is 422 with the code `ask_for_less`, and never a list that's cut short. Then ask for fewer storms or steps, or give the storms a ringing limit.

### When the database fails

`GET /healthz` gives 200 while the database answers. If that's unreachable or silent, it gives 503 within 10 seconds, and other requests get 503 or 504 within about 30. That includes reports and shortlists, whose longer limits are only for calculating. No restart is needed once the database is back.

On a very slow database, a report or a shortlist with a stored token, which is any but `ADMIN_TOKEN`, can wait for more than 30 seconds. That's because the token is looked up twice before those seconds begin.

### Upgrading and restoring

Stop older copies of the service before an upgrade, since they can give wrong answers from newer data. One ignored `reduced_to`, and gave 60 unanswered calls for the ice storm above, where 70 is right.

Restoring a backup of the database brings back deleted accounts and replaced tokens, so delete and replace those again.

### When a planner leaves

A planner has seen every token that they issued, and deleting their account doesn't end those. In `GET /accounts`, `token_issued_by` is the id, as text, of the planner who issued an account's current token, even after they're deleted. It's `"admin"` for `ADMIN_TOKEN`, and `"unknown"` if the token came from a version that didn't record issuers. An account with no token doesn't have it.

1. Note the planner's id, and delete their account. If they knew `ADMIN_TOKEN`, change that too.
2. Go through every page of `GET /accounts`. Note each account whose `token_issued_by` is that id or `"unknown"`, and `"admin"` too if they knew that token.
3. **A planner's token that they saw could have issued more.** So for each planner that you've noted, also note the accounts whose tokens that one issued, and so on.
4. Replace each of those tokens, planners' first, and delete any account that you don't recognize. Then list them again, in case one was issued meanwhile.

Replacing a planner's token or deleting their account breaks that trail, and anyone who has seen the token could have done so. If in doubt, use `ADMIN_TOKEN` to replace every token.

## What's proved, and what's only tested

The proofs cover the calculation, and turning plans and storms into its input. They hold whenever the calculation finishes, and have two gaps:
- **Getting the right input to the calculation is only tested.** That includes reading the plans and storms from the database, matching each storm to the code that was asked for, and handing them over unchanged, with the storm's ringing limit.
- **The order of backups and the sharing of desks are proved against definitions,** in src/routing.stet and src/rounds.stet, and "would save more" is measured by those too. That they say what this page does is tested, against a separate model that follows one call at a time.

### Proved of every report
- Answered and unanswered calls add up exactly to the calls offered, for the region and for each area, and the hops add up to each area's and center's totals.
- An open center answers its own callers first, and never exceeds its capacity or its `reduced_to`. A closed one answers nothing. `spare` is exact, and shares of the last desks are in proportion to within a call.
- Calls move as described above. They never return to a center, go to one that can't dispatch for them or ring past the limit.
- Unanswered calls have rung every backup that they could reach within the limit, each of those is full, and the reason given is right.
- The agreement adds a new backup to a list that has room. Its saving, its areas and `backup_is_closed` are exact.
- No other agreement would save more, and if there's no advice, none would save a call. A backup only goes first if that saves more than any that goes last, and never on an empty list.
- When the input is built, each center gets its own plan, calls, closure and reduction. The report shows its capacity and those three as they were given.
- The list of centers left out is exact. Putting it in the report, in order of code, is only tested.

### Proved of every shortlist
- Each step can be taken after those before it. It's between two different centers, what it adds is new, and a list that it adds to has room.
- No step leaves any area worse off in any of the storms, or is between a pair that was ruled out.
- Each step saves a call. No other that meets those two rules would save more, or save as many and win the tie on dispatching or place.
- Each step's saving, areas and `backup_closed_in` are exact, and so are each storm's totals and `centers_left_out`.
- There are at most `max_steps` steps, and `stopped_because` is right. No step is even tried once no storm has both an unanswered call and a spare desk.
- Building the input changes no plan, storm, ruled-out pair or `max_steps`. A storm's reductions apply in that storm alone, and no step changes them.

### Who may change a plan
It's proved that someone who isn't a planner is only admitted to edit a plan if looking up their account gave the center in the path. The compiler checks that only the handlers listed in src/main.stet write to the database, and that a statement takes its tables from src/access.stet.

A proof can't see what SQL does, so signing in, that lookup and the rows that a statement changes are only tested. One test tries every route as a manager, and fails if a planner's route lets them in, or if another center's plan or any account changes. Another ends the caller's token while a request to each route is still arriving, and expects a refusal.

### Only tested
- Ties on ringing and codes, the shared backups, and that a step's lists are in order and have no repeats, are compared with the model on 3,000 small regions. Larger ones are compared with a replay of every agreement and step.
- Storing plans and storms, `centers_without_plans` and the JSON are tested on generated regions, through the routes. Those also take their advice and their steps, which have to be accepted and do just what was promised.
- Generated histories with several callers at once check that a tag stops a stale submission, and that `token_issued_by` is right.
- Other tests cover bad requests, requests made at once, older data, and every route while the database is unreachable or silent. They also check that storing a reduction changes no plan or other storm.
- Only scripts show that the calculation finishes, and how soon. They run the largest regions, and this page's examples, through the built program. AGENTS.md says how to run the slowest.

### Checked at run time
Inputs are checked as they arrive. Each report and shortlist checks that no two centers have the same code, and that each backup is a center. Indexes and overflow are checked where they aren't proved safe.
