"""Times and checks what the built server answers, for the scripts in test/ and slow/.

Each trial sets up its own region, so they can be run in any order.
"""
from harness import call, set_up, submit, timed_call
from regions import CODES, MOST_BACKUPS, MOST_CALLS, all_swamped_but_one, at_random


def run_report(*, areas_each, backups_each, choose_backups=at_random, max_ring_seconds=None):
    """Runs a storm that swamps all but the last center of the largest region."""
    region = all_swamped_but_one(
        areas_each=areas_each,
        backups_each=backups_each,
        choose_backups=choose_backups,
        max_ring_seconds=max_ring_seconds,
    )
    set_up(region)
    report, _ = timed_call(region.label, "GET", "/storms/worst/report")

    *swamped, idle = CODES
    assert report["offered"] == len(swamped) * MOST_CALLS
    assert report["answered"] == report["unanswered"] == len(swamped) * MOST_CALLS // 2
    if backups_each < MOST_BACKUPS:
        assert report["best_agreement"]["backup"] == idle
        assert report["best_agreement"]["place"] == ("first" if max_ring_seconds else "last")
        assert report["best_agreement"]["calls_saved"] == MOST_CALLS // 2
    else:
        assert report["best_agreement"] is None
    plans = {plan["code"]: plan for plan in call("GET", "/centers")["items"]}
    assert report["areas"][-1]["hops"] == []
    for area in report["areas"][:-1]:
        tried = [hop["center"] for hop in area["hops"]]
        assert tried[0] == area["area"] and len(set(tried)) == len(tried)
        assert all(area["area"] in plans[center]["dispatches_for"] for center in tried[1:])


def ask_for_shortlist(region, *, max_steps, status=200):
    """Asks about all of the region's storms, and returns the reply and the seconds that it took."""
    set_up(region)
    wanted = {"storms": list(region.storms), "max_steps": max_steps}
    label = f"{region.label}, max_steps {max_steps}"
    return timed_call(label, "POST", "/shortlist", wanted, status=status)


def take(step):
    center, backup = (call("GET", f"/centers/{step[role]}") for role in ("center", "backup"))
    if step["place"]:
        position = 0 if step["place"] == "first" else len(center["backups"])
        center["backups"].insert(position, step["backup"])
    if step["new_dispatch"]:
        backup["dispatches_for"].append(step["center"])
    for plan in (center, backup):
        submit(plan["code"], plan)


def run_shortlist(region, *, max_steps):
    """Expects that many steps, and takes them. Returns the seconds that the request took."""
    shortlist, seconds = ask_for_shortlist(region, max_steps=max_steps)
    assert len(shortlist["steps"]) == max_steps
    for step in shortlist["steps"]:
        take(step)
    for storm in shortlist["storms"]:
        report = call("GET", f"/storms/{storm['storm']}/report")
        assert report["unanswered"] == storm["unanswered_after"]
    return seconds
