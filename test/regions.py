"""Makes up large regions, for the scripts in test/ and slow/. Nothing here calls the server."""
import dataclasses
import random

# The most that the server allows.
MOST_CENTERS = 200
MOST_BACKUPS = 20
MOST_CALLS = 10_000_000
MOST_SECONDS = 86_400

CODES = [f"{number:040}" for number in range(MOST_CENTERS)]
FIVE_STORMS = ["gale", "flood", "surge", "blizzard", "heat"]


@dataclasses.dataclass
class Region:
    """Its plans and storms are by code, each as it's sent to the server."""

    label: str
    plans: dict
    storms: dict


def plan_of(*, capacity, ring_seconds, backups, dispatches_for):
    return {
        "capacity": capacity,
        "ring_seconds": ring_seconds,
        "backups": backups,
        "dispatches_for": dispatches_for,
    }


# Ways to choose a center's backups.


def at_random(rng, _code, others, count):
    return rng.sample(others, count)


def hubs_then_ring(_rng, code, others, count):
    """Calls meet only one new center on each long list, so most agreements reroute most areas."""
    hubs, ring = others[: count - 1], others[count - 1 :]
    return hubs + [next((other for other in ring if other > code), ring[0])]


# Ways to choose the areas that a center dispatches for. `backups` has every center's list.


def those_that_name_it(_rng, code, backups):
    return [other for other, named in backups.items() if code in named]


def most_areas(rng, _code, backups):
    """Routes are long, and many pairs have all five kinds of step to try."""
    return rng.sample(list(backups), len(backups) * 3 // 5)


def every_area(_rng, _code, backups):
    return list(backups)


# Regions.


def all_swamped_but_one(*, areas_each, backups_each, choose_backups, max_ring_seconds):
    """The largest region, with the storm "worst". The last center is idle, and nobody names it."""
    *swamped, idle = CODES
    rng = random.Random(1)
    figures = {"capacity": MOST_CALLS // 2, "ring_seconds": MOST_SECONDS}
    plans = {}
    for code in swamped:
        others = [other for other in swamped if other != code]
        backups = choose_backups(rng, code, others, backups_each)
        areas = rng.sample(CODES, areas_each)
        plans[code] = plan_of(**figures, backups=backups, dispatches_for=areas)
    plans[idle] = plan_of(**figures, backups=[], dispatches_for=CODES)

    calls = dict.fromkeys(swamped, MOST_CALLS)
    storm = {"name": "Worst", "calls": calls, "max_ring_seconds": max_ring_seconds}
    label = (
        f"{areas_each} areas and {backups_each} backups per center, {choose_backups.__name__}, "
        f"ringing limit {max_ring_seconds}"
    )
    return Region(label, plans, {"worst": storm})


def mostly_swamped(
    *,
    centers,
    backups_each,
    choose_backups,
    choose_areas,
    storms,
    max_ring_seconds=None,
    short_handed_in=(),
):
    """Four centers in five are swamped, and nobody names the rest, so most steps reroute calls.

    The storms in `short_handed_in` also reduce every center.
    """
    codes, rng = CODES[:centers], random.Random(1)
    swamped = codes[: centers * 4 // 5]
    others = {code: [other for other in swamped if other != code] for code in codes}
    backups = {code: choose_backups(rng, code, others[code], backups_each) for code in codes}
    plans = {
        code: plan_of(
            capacity=rng.randrange(50_000, 100_000),
            ring_seconds=20,
            backups=backups[code],
            dispatches_for=choose_areas(rng, code, backups),
        )
        for code in codes
    }

    posed = {}
    for storm in storms:
        calls = {code: rng.randrange(100_000, 110_000) for code in swamped}
        posed[storm] = {"name": "Storm", "calls": calls, "max_ring_seconds": max_ring_seconds}
        if storm in short_handed_in:
            posed[storm]["reduced_to"] = {code: rng.randrange(25_000, 75_000) for code in codes}

    label = (
        f"{centers} centers with {backups_each} backups, {choose_backups.__name__}, "
        f"{choose_areas.__name__}, {len(storms)} storms"
    )
    return Region(label, plans, posed)


def no_desk_to_spare():
    """Every center is full with its own callers, whose excess rings all the others."""
    plans = {}
    for at, code in enumerate(CODES):
        backups = [CODES[(at + ahead) % len(CODES)] for ahead in (1, 2, 3)]
        plans[code] = plan_of(capacity=100, ring_seconds=20, backups=backups, dispatches_for=CODES)

    storms = {
        storm: {"name": "Storm", "calls": dict.fromkeys(CODES, 150 + at)}
        for at, storm in enumerate(FIVE_STORMS)
    }
    return Region("200 centers with no desk to spare", plans, storms)
