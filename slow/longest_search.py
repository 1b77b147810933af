#!/usr/bin/env python3
"""Runs the storms on the largest region whose search for an agreement takes minutes."""
import pathlib
import sys

sys.path.insert(0, str(pathlib.Path(__file__).resolve().parent.parent / "test"))
from harness import running_server
from regions import MOST_BACKUPS, MOST_CENTERS, at_random, hubs_then_ring
from trials import run_report

with running_server():
    for choose in (at_random, hubs_then_ring):
        run_report(areas_each=MOST_CENTERS, backups_each=MOST_BACKUPS - 1, choose_backups=choose)
