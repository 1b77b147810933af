# Emergency Call Overflow Plans

An HTTP service on Postgres that follows unanswered emergency calls from each dispatch center to its backups. Managers submit their centers' capacities and backups, and a planner poses a storm. The report says where the calls land, which go unanswered, which backups several areas lean on, and which single added agreement would help most. A shortlist gives several agreements that work together, for up to five storms.

## Running it

    stet build
    export ADMIN_TOKEN=$(openssl rand -hex 16)
    kit/bin/with-database tmp/main &

That uses a development database, for which Postgres 14 or later has to be installed. To use your own, set `DATABASE_URL` and run `tmp/main`. It listens on `HOST` and `PORT`, which default to 127.0.0.1 and 8080, and prints `ready` once it does. `ADMIN_TOKEN` signs in as a planner.

`GET /healthz` gives 200 while the database answers. If that's unreachable or silent, it gives 503 within 10 seconds, and other requests get 503 or 504 within about 30. That includes reports and shortlists, whose longer limits are only for calculating. No restart is needed once the database is back.

## An example

Bay and Hill both count on Metro, and nobody has asked Upland.

    api() { curl -s -X "$1" "127.0.0.1:8080$2" -H "Authorization: Bearer $ADMIN_TOKEN" ${3:+--json "$3"}; }

    for center in bay hill metro upland; do api PUT /centers/$center "{\"name\": \"$center\"}"; done
    api PUT /centers/bay/plan    '{"capacity": 40, "ring_seconds": 15, "backups": ["metro"], "dispatches_for": []}'
    api PUT /centers/hill/plan   '{"capacity": 30, "ring_seconds": 15, "backups": ["metro"], "dispatches_for": []}'
    api PUT /centers/metro/plan  '{"capacity": 100, "ring_seconds": 20, "backups": [], "dispatches_for": ["bay", "hill"]}'
    api PUT /centers/upland/plan '{"capacity": 80, "ring_seconds": 20, "backups": [], "dispatches_for": ["bay", "hill"]}'
    api PUT /storms/gale '{"name": "Gale", "calls": {"bay": 60, "hill": 50, "metro": 80, "upland": 20}, "closed": ["bay"]}'
    api GET /storms/gale/report

The report begins:

    {"storm": "gale", "centers_without_plans": [], "centers_left_out": [],
     "offered": 210, "answered": 150, "unanswered": 60,
     "best_agreement": {"center": "metro", "backup": "upland", "place": "last",
       "backup_is_closed": false, "calls_saved": 60, "areas": [
       {"area": "bay", "unanswered_before": 45, "unanswered_after": 0},
       {"area": "hill", "unanswered_before": 15, "unanswered_after": 0}]},
     "shared_backups": [
       {"center": "metro", "areas": ["bay", "hill"], "room_after_own_calls": 20, "arrived": 80, "turned_away": 60}],

Then `areas` follows each area's calls hop by hop, with how long they had rung, how many arrived and how many were answered. If any were left, it says why: `no_backup_left` or `rang_too_long`. Last, `centers` has each center's own calls, overflow calls and spare capacity.

**Check `centers_left_out` before you trust the advice.** It has the centers that the storm's `calls` doesn't name, in order of code, such as one that was added after the storm was posed. They make no calls, so all of their desks look free. Put the storm again with a figure for each. A center that's given 0 isn't left out, and one that's only closed or reduced is.

## How calls move

Each center serves one area, which goes by the center's code. In round 0, every center answers its own area. In each later round, the calls that are left ring at one more center: first their own center's backups in order, then those backups' backups, and so on. They skip a center that they've tried, or that can't dispatch for their area. Each hop adds the `ring_seconds` of the center that didn't answer. If the storm has a `max_ring_seconds`, callers hang up rather than ring for longer.

## Short-handed centers

A storm may have a `reduced_to`, which gives the number of calls that some centers can still answer in it. Each figure is a whole number from 0 to 10,000,000. To go on with the example:

    api PUT /storms/ice '{"name": "Ice", "calls": {"bay": 60, "hill": 50, "metro": 80, "upland": 20}, "closed": ["bay"], "reduced_to": {"metro": 90}}'
    api GET /storms/ice/report

Now 70 calls go unanswered, and Metro's entry in `centers` is:

    {"center": "metro", "is_closed": false, "capacity": 100, "reduced_to": 90, "own_calls": 80, "overflow_calls": 10, "spare": 0}

Only the centers that the storm reduces have `reduced_to` there, and `capacity` is still the plan's. The whole report works with the storm's figures, including `spare`, `room_after_own_calls` and the advice, and so does that storm's part in a shortlist. No plan or other storm changes.

A storm never adds desks. If its figure is above the plan's capacity, the center answers no more than its capacity, and if it also closes the center, that answers nothing. A center that's reduced to 0 doesn't count as closed.

`GET /storms/:code` shows `reduced_to`, as `{}` if there is none, and putting the storm again without it removes it. A bad figure gets 400, naming the field, and so does an unknown center, with `unknown_center`. A center can't be deleted while a storm reduces it.

## The advice

An agreement adds one backup to one center's list, and `place` says whether it goes `first` or `last`. The others keep their order, and nothing else in any plan changes. Only those two places are tried: the advice never puts a backup in the middle, moves one that's already listed or adds to a list of 20. So a null `best_agreement` means that no new first or last backup would save a call, and some other change still might.

The best agreement saves the most calls in the whole region. Going first can push another backup past the ringing limit, or take desks from another area, and `calls_saved` and `areas` count those losses. Of agreements that save equally many, any that goes last beats any that goes first, so on an empty list it's `last`. After that, the least total ringing of answered calls wins, and then the first center and backup by code.

The advice may name a center that the storm has closed, since calls go on to its backups. Then `backup_is_closed` is true.

## Taking the advice safely

A submission replaces the whole plan, so one that's made from an old copy would undo whatever the manager has changed since. `GET /centers/:code` gives an `ETag`, even for a center with no plan yet. Send it back in `If-Match`, with its quotes. To have Metro add Upland:

    curl -si 127.0.0.1:8080/centers/metro -H "Authorization: Bearer $ADMIN_TOKEN"

That shows the plan, and a header such as `etag: "5d41402abc4b2a76b9719d911017c592"`. Submit that same plan with the backup added, and with the tag that you got:

    curl -si -X PUT 127.0.0.1:8080/centers/metro/plan -H "Authorization: Bearer $ADMIN_TOKEN" \
      -H 'If-Match: "5d41402abc4b2a76b9719d911017c592"' \
      --json '{"capacity": 100, "ring_seconds": 20, "backups": ["upland"], "dispatches_for": ["bay", "hill"]}'

If the plan has changed or been submitted again since you read it, the reply is 412 with the code `plan_changed`, and nothing changes. Then read the plan again, and run the report again too, since the advice may be different. Renaming the center, or changing another's plan, doesn't count. A submission without the header replaces whatever is there.

A shortlist's step may change two plans, and each has its own tag. The examples below are from before Metro adds Upland.

## The shortlist

`POST /shortlist` advises steps to take in order, and changes nothing. It takes 1 to 5 different `storms`, a `max_steps` of 1 to 10, and optionally up to 200 `ruled_out` pairs. To go on with the example, say that a flood is likely too, and that Metro won't add Upland.

    api PUT /storms/flood '{"name": "Flood", "calls": {"metro": 130}}'
    api POST /shortlist '{"storms": ["gale", "flood"], "max_steps": 3, "ruled_out": [{"center": "metro", "backup": "upland"}]}'

The answer is:

    {"steps": [
      {"center": "bay", "backup": "upland", "place": "first", "new_dispatch": false, "calls_saved": 60,
       "backup_closed_in": [], "areas": [
        {"storm": "gale", "area": "bay", "unanswered_before": 45, "unanswered_after": 0},
        {"storm": "gale", "area": "hill", "unanswered_before": 15, "unanswered_after": 0}]},
      {"center": "metro", "backup": "bay", "place": "last", "new_dispatch": true, "calls_saved": 30,
       "backup_closed_in": ["gale"], "areas": [
        {"storm": "flood", "area": "metro", "unanswered_before": 30, "unanswered_after": 0}]}],
     "storms": [
      {"storm": "gale", "unanswered_before": 60, "unanswered_after": 0, "centers_left_out": []},
      {"storm": "flood", "unanswered_before": 30, "unanswered_after": 0,
       "centers_left_out": ["bay", "hill", "upland"]}],
     "stopped_because": "all_answered", "centers_without_plans": []}

A step does one or both of two things. The center adds the backup to its list, `first` or `last`, as in a report's advice, and `place` is null if it doesn't. The backup starts dispatching for that center's own area, if `new_dispatch` is true. No step is between a ruled-out pair, in that direction.

Each step is chosen as if the earlier ones had been taken, and each storm is played separately. A step has to save a call, and may not leave any area with more unanswered calls in any of the storms. Of those steps, the one that saves most over all the storms is chosen. On a tie, one without new dispatching wins. Then `place` decides (null, `last`, `first`), then the least total ringing of answered calls, and then the first center and backup by code.

`stopped_because` is `all_answered` if no call is left unanswered, else `max_steps` if there are that many steps, else `no_step_helps`. Storms come in the order asked, and areas by code within each. Each storm has its `centers_left_out`, as in its report.

**Choosing step by step may miss the best set of agreements.** An early step can use desks that two later ones would have used better, and steps that only help together are never found. So `no_step_helps` means that no single allowed step would save a call, and some other change still might.

**Time.** For three storms and five steps, 30 centers take well under a second. 200 centers with three backups each, 20-second rings and a 60-second limit take about 15 seconds, or a minute for five storms and ten steps. Once no storm has both an unanswered call and a spare desk, the list ends without a further search. Otherwise, many centers with longer routes can take much longer. After five minutes the search stops, and the reply is 422 with the code `ask_for_less`, and never a list cut short. Then ask for fewer storms or steps, or give the storms a ringing limit. Give your client and any proxy time for that.

## Routes

Each but `GET /healthz` needs a bearer token.

| Route | Who | What it does |
|-|-|-|
| `GET /centers`, `GET /centers/:code` | Anyone signed in | Shows plans, and whose backup each center is. A single one has an `ETag` |
| `PUT /centers/:code/plan` | Its managers, or a planner | Replaces the center's plan, unless `If-Match` has a stale tag |
| `PUT`, `DELETE /centers/:code` | A planner | Adds, renames or deletes a center |
| `GET /storms`, and `GET`, `PUT`, `DELETE /storms/:code` | A planner | Lists, shows, poses or deletes storms |
| `GET /storms/:code/report` | A planner | Runs the storm against the plans as they stand |
| `POST /shortlist` | A planner | Advises steps for several storms, against the plans as they stand |
| `POST /accounts` | A planner | Adds an account, as in `{"name": "Ann", "role": "manager", "center": "bay"}`. A `planner` has no center |
| `POST /accounts/:id/token` | A planner | Gives the account a token, and ends its last one |
| `GET /accounts`, `DELETE /accounts/:id` | A planner | Lists accounts and who issued their tokens, or deletes one |

Storms and accounts are listed in pages: pass a reply's `next` as `?after=`.

A code has up to 40 lowercase letters, digits or hyphens. A region has up to 200 centers, each with up to 20 backups. A capacity or an area's volume is at most 10,000,000 calls, and a time is 1 to 86,400 seconds. A report on 200 swamped centers takes about a second if each dispatches for ten areas. If each dispatches for all of them, it takes one to two and a half minutes in the worst regions that were tried, so give your client and any proxy time for that. The service allows a report ten minutes.

## When a planner leaves

A planner has seen every token that they issued, and deleting their account doesn't end those. In `GET /accounts`, each account that has a token has `token_issued_by`. It's the id, as text, of the planner who issued the current token, even after they're deleted. It's `"admin"` for `ADMIN_TOKEN`, and `"unknown"` for a token from before issuers were recorded.

1. Note the planner's id, and delete their account. If they knew `ADMIN_TOKEN`, change that too.
2. Go through every page of `GET /accounts`. Note each account whose `token_issued_by` is that id or `"unknown"`, and `"admin"` too if they knew that token.
3. **A planner's token that they saw could have issued more,** and those show that other planner's id. So for each planner that you've noted, also note the accounts whose tokens that one issued, and so on.
4. Replace each of those tokens by `POST /accounts/:id/token`, planners' first, and delete any account that you don't recognize. Then list them again, in case one was issued meanwhile.

The field only tells of the current token. Someone who has seen a planner's token can break that trail, by replacing that token or deleting its account, and so can an earlier replacement of yours. If in doubt, replace every token with `ADMIN_TOKEN`.

## What's proved, and what's tested

The proofs cover the calculation, and turning plans and storms into its input. They have two gaps, which reports and shortlists share:
- **Getting the right input to the calculation is only tested.** That includes reading the plans and storms from the database, matching each storm to the code that was asked for, and handing them over unchanged, with the storm's ringing limit.
- **The order of backups and the sharing of desks are proved against definitions,** in src/routing.stet and src/rounds.stet, and "would save more" is measured by those too. That they say what this page does is tested, against a separate model that follows one call at a time.

### Proved of every report
These hold for any plans and storm on which the calculation finishes, and they're about the figures in the report itself (src/report_rules.stet).
- **Counts.** Answered and unanswered calls add up exactly to the calls offered, for each area and for the region. The calls that arrive at a hop are those that the earlier hops left, and the hops add up to each area's total and to each center's.
- **Desks.** An open center answers as many of its own callers as its capacity and the storm's `reduced_to` allow, and never exceeds either. `spare` is what's left of the lower one. A closed one answers nothing. Areas that ring together share a center's last desks in proportion, to within a call.
- **Hops.** An area's calls never return to a center, and only go on to a named backup that can dispatch for the area. They try the backups in the order given above. Each hop adds the last center's ringing time, and none is past the storm's limit.
- **Unanswered calls.** They have rung every backup that they could reach within the limit, each of those is full, and the report gives the right reason. Calls can't reach a backup through a center that doesn't dispatch for their area.
- **The agreement.** It adds another center to a list that has room for it and doesn't name it yet. It saves exactly the calls that the report says, and the areas listed are those that it changes. `backup_is_closed` says whether that backup is closed.
- **No better agreement.** No other new backup, added first or last to any list that has room, would save more. If there's no advice, none would save a call. A backup is only advised first if that saves more than any that goes last, and never on an empty list.
- **Plans and storms.** When the input is built, each center gets its own capacity, ringing time, backups, areas, calls, closure and reduction. The report shows the plan's `capacity` and the storm's calls and `reduced_to`. It calls a center closed just when it's in `closed`.
- **Centers left out.** The list that's worked out for a storm has every center that its `calls` doesn't name, and nothing else. Putting that in the report, in order of code, is only tested.

### Proved of every shortlist
These hold whenever the calculation finishes (src/shortlist_rules.stet, and the rules in src/steps.stet). Calls are counted as in a report, and each step is judged with those before it taken.
- **Each step can be taken.** It's between two different centers. A backup that it adds isn't on the list yet, and the list has room. Dispatching that it calls new is new.
- **No harm.** No step leaves any area with more unanswered calls in any of the storms, or is between a pair that was ruled out.
- **The choice.** A step is allowed if it meets those two rules. Each step saves a call, and no allowed step would save more. None that saves as many would win the tie on dispatching or place.
- **The figures.** `calls_saved` and each storm's totals are exact. The areas listed are those that the step changes, with the right figures, and `backup_closed_in` names just the storms that close the backup.
- **The end.** There are at most `max_steps` steps, and `stopped_because` gives the right reason. `no_step_helps` means that no single allowed step would save a call. No step is even tried once no storm has both an unanswered call and a spare desk.
- **The request.** Building the input changes no plan, storm, ruled-out pair or `max_steps`. A storm's reductions apply in that storm alone, and no step changes them. Each storm's `centers_left_out` has just the centers that its `calls` doesn't name.

### Who may change a plan
It's proved that someone who isn't a planner is only admitted to edit a plan if looking up their account gave the center in the path. The compiler checks that only the handlers listed in src/main.stet write to the database, and that a statement takes its tables from src/access.stet.

A proof can't see what SQL does, so signing in, that lookup and the rows that a statement changes are only tested. One test finds every route, including any that's added later, and tries it as a manager. It fails if a planner's route lets them in, or if another center's plan or any account changes. It watches the tables that hold those today, so a new table needs a query there. Another ends the caller's token while a request to each route is still arriving, and expects a refusal.

### Only tested
- Which agreement is suggested when several in the same place save as many calls. It's compared with the model on 3,000 regions of up to 6 centers, and with a replay of every agreement on 300 regions of up to 24.
- That a plan which takes the advice is accepted. Generated regions take theirs through the routes, and the next report has to show exactly the saving.
- Which step is chosen when several tie on calls, dispatching and place, and the order of a step's `areas` and `backup_closed_in`, and that they have no repeats. Whole shortlists are compared with the model on 3,000 regions of up to 6 centers, and the first step with a replay of every step on 120 regions of up to 24.
- That plans which take a shortlist's steps are accepted, and that the reports then show what was promised. Generated regions take their steps through the routes, and each area in each storm is checked after every step.
- The list of shared backups, which is compared with the model on regions of up to 16 centers.
- Storing plans and storms, reading them back, `centers_without_plans` and the JSON. Generated regions of up to 8 centers are entered through the routes, and have to get the report that they would in memory.
- That storing a storm's reductions changes no plan or other storm, and that storms from before there were reductions have none.
- That a submission with a tag never overwrites a later plan. Generated histories submit plans, and rename and delete centers, while several callers at once use tags that they read earlier.
- That `token_issued_by` names whoever issued the token that works, in generated histories of planners who issue tokens and delete accounts.
- That valid requests are accepted and bad ones refused, and that requests made at once don't mix.
- That nothing claims to work, or keeps its caller waiting, without the database. One test finds every route, and calls it while the database is unreachable and while it's silent.
- That the calculation finishes, and how soon. Scripts run the largest region, and shortlists for 30 and 200 centers, through the built program. The slowest storms take minutes, and so does a shortlist that runs out of time, so they're in scripts of their own, which you run by hand after `stet build`:

      PROGRAM=tmp/main PORT=8080 URL=http://127.0.0.1:8080 DATA=$(mktemp -d) kit/bin/with-database slow/longest_search.py
      PROGRAM=tmp/main PORT=8080 URL=http://127.0.0.1:8080 DATA=$(mktemp -d) kit/bin/with-database slow/longest_shortlist.py

### Checked at run time
Inputs are checked as they arrive. Each report and shortlist checks that no two centers have the same code, and that each backup is a center. Indexes and overflow are checked where they aren't proved safe.
