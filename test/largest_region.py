#!/usr/bin/env python3
"""Fills the built server with the largest region that it allows, and runs storms on it."""
from harness import LONGEST_NAME, call, running_server, set_up, submit
from regions import (
    CODES,
    MOST_BACKUPS,
    MOST_CALLS,
    MOST_CENTERS,
    MOST_SECONDS,
    all_swamped_but_one,
    at_random,
)
from trials import run_report

QUICK_TO_SEARCH = all_swamped_but_one(
    areas_each=10, backups_each=MOST_BACKUPS - 1, choose_backups=at_random, max_ring_seconds=None
)


def go_past_the_limits():
    set_up(QUICK_TO_SEARCH)
    refusal = call("PUT", "/centers/extra", {"name": "Extra"}, status=409)
    assert refusal["code"] == "too_many_centers"
    call("PUT", f"/centers/{CODES[0]}", {"name": "Renamed"}, status=204)

    too_long = QUICK_TO_SEARCH.plans[CODES[-1]] | {"backups": CODES[: MOST_BACKUPS + 1]}
    submit(CODES[-1], too_long, status=400)


def reduce_every_center():
    """The longest storm names every center in each of its fields."""
    set_up(QUICK_TO_SEARCH)
    everywhere = dict.fromkeys(CODES, MOST_CALLS)
    longest = {"name": LONGEST_NAME, "calls": everywhere, "closed": CODES, "reduced_to": everywhere}
    call("PUT", "/storms/ice", longest, status=204)
    assert call("GET", "/storms/ice") == longest
    assert call("GET", "/storms/ice/report")["answered"] == 0

    *swamped, idle = CODES
    figures = {code: MOST_CALLS // 4 + number for number, code in enumerate(CODES)}
    storm = {"name": "Ice", "calls": dict.fromkeys(swamped, MOST_CALLS), "reduced_to": figures}
    call("PUT", "/storms/ice", storm, status=204)
    report = call("GET", "/storms/ice/report")
    assert {load["center"]: load["reduced_to"] for load in report["centers"]} == figures
    assert report["answered"] == sum(figures[code] for code in swamped)
    assert report["best_agreement"]["calls_saved"] == figures[idle]


with running_server():
    go_past_the_limits()

    # The search has the most to do when each list has one place left. If each center also
    # dispatches for every area, and nobody hangs up, that's a job for slow/longest_search.py.
    for backups in (MOST_BACKUPS - 1, MOST_BACKUPS):
        run_report(areas_each=10, backups_each=backups)
        run_report(areas_each=MOST_CENTERS, backups_each=backups, max_ring_seconds=MOST_SECONDS)
    run_report(areas_each=MOST_CENTERS, backups_each=MOST_BACKUPS)

    reduce_every_center()
