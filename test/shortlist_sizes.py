#!/usr/bin/env python3
"""Asks the built server for shortlists of the sizes that it must answer, and takes their steps."""
import random
import time

from largest_region import CODES, at_random, call, hubs_then_ring, running_server

STORMS = ["gale", "flood", "surge", "blizzard", "heat"]


def those_that_name_it(_rng, code, backups):
    return [other for other, named in backups.items() if code in named]


def most_areas(rng, _code, backups):
    """Routes are long, and many pairs have all five kinds of step to try."""
    return rng.sample(list(backups), len(backups) * 3 // 5)


def every_area(_rng, _code, backups):
    return list(backups)


def set_up(size, count, choose, areas, max_ring_seconds, storms):
    """Four centers in five are swamped, and nobody names the rest, so most steps reroute calls.

    A storm called "ice" also reduces every center.
    """
    codes, rng = CODES[:size], random.Random(1)
    swamped = codes[: size * 4 // 5]
    for code in codes:
        call("PUT", f"/centers/{code}", {"name": "Center"}, 204)
    others = {code: [other for other in swamped if other != code] for code in codes}
    backups = {code: choose(rng, code, others[code], count) for code in codes}
    for code in codes:
        plan = {"capacity": rng.randrange(50_000, 100_000), "ring_seconds": 20}
        plan |= {"backups": backups[code], "dispatches_for": areas(rng, code, backups)}
        call("PUT", f"/centers/{code}/plan", plan, 204)
    for storm in storms:
        calls = {code: rng.randrange(100_000, 110_000) for code in swamped}
        body = {"name": "Storm", "calls": calls, "max_ring_seconds": max_ring_seconds}
        if storm == "ice":
            body["reduced_to"] = {code: rng.randrange(25_000, 75_000) for code in codes}
        call("PUT", f"/storms/{storm}", body, 204)


def take(step):
    center, backup = (call("GET", f"/centers/{step[role]}") for role in ("center", "backup"))
    if step["place"]:
        center["backups"].insert(0 if step["place"] == "first" else 20, step["backup"])
    if step["new_dispatch"]:
        backup["dispatches_for"].append(step["center"])
    for plan in (center, backup):
        fields = ("capacity", "ring_seconds", "backups", "dispatches_for")
        call("PUT", f"/centers/{plan['code']}/plan", {name: plan[name] for name in fields}, 204)


def run_shortlist(size, count, choose, areas, max_ring_seconds, storms=STORMS[:3], max_steps=5):
    """Returns the seconds that the request took."""
    set_up(size, count, choose, areas, max_ring_seconds, storms)
    start = time.monotonic()
    shortlist = call("POST", "/shortlist", {"storms": storms, "max_steps": max_steps})
    seconds = time.monotonic() - start
    shape = f"{size} centers with {count} backups, {choose.__name__}, {areas.__name__}"
    print(f"{shape}: {len(storms)} storms and {max_steps} steps in {seconds:.1f} s", flush=True)

    assert len(shortlist["steps"]) == max_steps
    for step in shortlist["steps"]:
        take(step)
    for storm in shortlist["storms"]:
        report = call("GET", f"/storms/{storm['storm']}/report")
        assert report["unanswered"] == storm["unanswered_after"]
    return seconds


def run_out_of_desks():
    """Every center is full with its own callers, whose excess rings all the others."""
    for at, code in enumerate(CODES):
        backups = [CODES[(at + ahead) % len(CODES)] for ahead in (1, 2, 3)]
        plan = {"capacity": 100, "ring_seconds": 20, "backups": backups, "dispatches_for": CODES}
        call("PUT", f"/centers/{code}/plan", plan, 204)
    for at, storm in enumerate(STORMS):
        body = {"name": "Storm", "calls": dict.fromkeys(CODES, 150 + at)}
        call("PUT", f"/storms/{storm}", body, 204)

    start = time.monotonic()
    shortlist = call("POST", "/shortlist", {"storms": STORMS, "max_steps": 1})
    seconds = time.monotonic() - start
    print(f"200 centers with no desk to spare: {seconds:.1f} s", flush=True)

    assert seconds < 10
    assert shortlist["steps"] == [] and shortlist["stopped_because"] == "no_step_helps"
    for when in ("unanswered_before", "unanswered_after"):
        totals = [storm[when] for storm in shortlist["storms"]]
        assert totals == [10_000, 10_200, 10_400, 10_600, 10_800]


def main():
    with running_server():
        for count, choose in [(3, at_random), (19, at_random), (19, hubs_then_ring)]:
            for areas in (those_that_name_it, most_areas, every_area):
                assert run_shortlist(30, count, choose, areas, None) < 5
        assert run_shortlist(30, 3, at_random, most_areas, None, ["gale", "ice", "flood"]) < 5
        run_shortlist(200, 3, at_random, most_areas, 60)
        run_out_of_desks()


if __name__ == "__main__":
    main()
