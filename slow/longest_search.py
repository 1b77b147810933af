#!/usr/bin/env python3
"""Runs the storms on the largest region whose search for an agreement takes minutes."""
import pathlib
import sys

sys.path.insert(0, str(pathlib.Path(__file__).resolve().parent.parent / "test"))
from largest_region import CODES, MOST_BACKUPS, hubs_then_ring, largest_region, run_storm

with largest_region():
    run_storm(len(CODES), MOST_BACKUPS - 1)
    run_storm(len(CODES), MOST_BACKUPS - 1, choose=hubs_then_ring)
