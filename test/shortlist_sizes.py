#!/usr/bin/env python3
"""Asks the built server for shortlists of the sizes that it must answer, and takes their steps."""
from harness import running_server
from regions import (
    FIVE_STORMS,
    MOST_CENTERS,
    at_random,
    every_area,
    hubs_then_ring,
    most_areas,
    mostly_swamped,
    no_desk_to_spare,
    those_that_name_it,
)
from trials import ask_for_shortlist, run_shortlist

THREE_STORMS = FIVE_STORMS[:3]


def small_regions_of_every_shape():
    for backups_each, choose_backups in [(3, at_random), (19, at_random), (19, hubs_then_ring)]:
        for choose_areas in (those_that_name_it, most_areas, every_area):
            region = mostly_swamped(
                centers=30,
                backups_each=backups_each,
                choose_backups=choose_backups,
                choose_areas=choose_areas,
                storms=THREE_STORMS,
            )
            seconds = run_shortlist(region, max_steps=5)
            assert seconds < 5


def small_region_that_is_short_handed():
    region = mostly_swamped(
        centers=30,
        backups_each=3,
        choose_backups=at_random,
        choose_areas=most_areas,
        storms=["gale", "ice", "flood"],
        short_handed_in=["ice"],
    )
    seconds = run_shortlist(region, max_steps=5)
    assert seconds < 5


def largest_region_with_a_ringing_limit():
    region = mostly_swamped(
        centers=MOST_CENTERS,
        backups_each=3,
        choose_backups=at_random,
        choose_areas=most_areas,
        storms=THREE_STORMS,
        max_ring_seconds=60,
    )
    run_shortlist(region, max_steps=5)


def run_out_of_desks():
    shortlist, seconds = ask_for_shortlist(no_desk_to_spare(), max_steps=1)
    assert seconds < 10
    assert shortlist["steps"] == [] and shortlist["stopped_because"] == "no_step_helps"
    for when in ("unanswered_before", "unanswered_after"):
        totals = [storm[when] for storm in shortlist["storms"]]
        assert totals == [10_000, 10_200, 10_400, 10_600, 10_800]


with running_server():
    small_regions_of_every_shape()
    small_region_that_is_short_handed()
    largest_region_with_a_ringing_limit()
    run_out_of_desks()
