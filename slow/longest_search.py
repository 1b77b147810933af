#!/usr/bin/env python3
"""Runs the storms on the largest region whose search for an agreement takes minutes."""
import pathlib
import sys

sys.path.insert(0, str(pathlib.Path(__file__).resolve().parent.parent / "test"))
from largest_region import CODES, MOST_BACKUPS, largest_region, run_storm


def hubs_then_ring(_rng, code, others, count):
    """Calls meet only one new center on each long list, so most agreements reroute most areas."""
    hubs, ring = others[: count - 1], others[count - 1 :]
    return hubs + [next((other for other in ring if other > code), ring[0])]


with largest_region():
    run_storm(len(CODES), MOST_BACKUPS - 1)
    run_storm(len(CODES), MOST_BACKUPS - 1, choose=hubs_then_ring)
