#!/usr/bin/env python3
"""Asks for the longest shortlists of the largest region, the last of which takes too long."""
import pathlib
import sys

sys.path.insert(0, str(pathlib.Path(__file__).resolve().parent.parent / "test"))
from harness import running_server
from regions import (
    FIVE_STORMS,
    MOST_BACKUPS,
    MOST_CENTERS,
    at_random,
    every_area,
    hubs_then_ring,
    mostly_swamped,
    those_that_name_it,
)
from trials import ask_for_shortlist, run_shortlist

with running_server():
    short_routes = mostly_swamped(
        centers=MOST_CENTERS,
        backups_each=3,
        choose_backups=at_random,
        choose_areas=those_that_name_it,
        storms=FIVE_STORMS,
        max_ring_seconds=60,
    )
    run_shortlist(short_routes, max_steps=10)

    long_routes = mostly_swamped(
        centers=MOST_CENTERS,
        backups_each=MOST_BACKUPS - 1,
        choose_backups=hubs_then_ring,
        choose_areas=every_area,
        storms=FIVE_STORMS,
    )
    refusal, _ = ask_for_shortlist(long_routes, max_steps=10, status=422)
    assert refusal["code"] == "ask_for_less"
