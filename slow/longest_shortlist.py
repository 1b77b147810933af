#!/usr/bin/env python3
"""Asks for the longest shortlists of the largest region, the last of which takes too long."""
import pathlib
import sys
import time

sys.path.insert(0, str(pathlib.Path(__file__).resolve().parent.parent / "test"))
from largest_region import at_random, call, hubs_then_ring, running_server
from shortlist_sizes import STORMS, every_area, run_shortlist, set_up, those_that_name_it

with running_server():
    run_shortlist(200, 3, at_random, those_that_name_it, 60, STORMS, max_steps=10)

    set_up(200, 19, hubs_then_ring, every_area, None, STORMS)
    start = time.monotonic()
    refusal = call("POST", "/shortlist", {"storms": STORMS, "max_steps": 10}, 422)
    print(f"{refusal} after {time.monotonic() - start:.1f} s")
    assert refusal["code"] == "ask_for_less"
