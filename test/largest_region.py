#!/usr/bin/env python3
"""Fills the built server with the largest region that it allows, and runs a storm on it."""
import contextlib
import json
import os
import random
import subprocess
import time
import urllib.error
import urllib.request

TOKEN = "the-admin-token-for-this-script"
CODES = [f"{number:040}" for number in range(200)]
MOST = 10_000_000
MOST_BACKUPS = 20
RING_SECONDS = 86_400


def call(method, path, body=None, status=200):
    request = urllib.request.Request(
        os.environ["URL"] + path,
        data=None if body is None else json.dumps(body).encode(),
        headers={"authorization": f"Bearer {TOKEN}", "content-type": "application/json"},
        method=method,
    )
    try:
        reply = urllib.request.urlopen(request, timeout=600)
    except urllib.error.HTTPError as refusal:
        reply = refusal
    text = reply.read()
    assert reply.status == status, (method, path, reply.status, text)
    return json.loads(text) if text else None


def wait_for_server():
    for _ in range(600):
        try:
            return call("GET", "/centers")
        except OSError:
            time.sleep(0.1)
    raise SystemExit("the server didn't start")


def add_centers():
    for code in CODES:
        call("PUT", f"/centers/{code}", {"name": "x" * 200}, 204)
    assert call("PUT", "/centers/extra", {"name": "Extra"}, 409)["code"] == "too_many_centers"
    call("PUT", f"/centers/{CODES[0]}", {"name": "Renamed"}, 204)


def submit(code, backups, dispatches_for, status=204):
    plan = {"capacity": MOST // 2, "ring_seconds": RING_SECONDS}
    plan |= {"backups": backups, "dispatches_for": dispatches_for}
    call("PUT", f"/centers/{code}/plan", plan, status)


def at_random(rng, code, others, count):
    return rng.sample(others, count)


def hubs_then_ring(_rng, code, others, count):
    """Calls meet only one new center on each long list, so most agreements reroute most areas."""
    hubs, ring = others[: count - 1], others[count - 1 :]
    return hubs + [next((other for other in ring if other > code), ring[0])]


def run_storm(areas_per_center, backups, max_ring_seconds=None, choose=at_random):
    """Every center is swamped except the last, which is idle and which nobody names."""
    *swamped, idle = CODES
    rng = random.Random(1)
    for code in swamped:
        others = [other for other in swamped if other != code]
        submit(code, choose(rng, code, others, backups), rng.sample(CODES, areas_per_center))
    submit(idle, swamped[: MOST_BACKUPS + 1], CODES, 400)
    submit(idle, [], CODES)
    storm = {"name": "Worst", "calls": dict.fromkeys(swamped, MOST)}
    call("PUT", "/storms/worst", storm | {"max_ring_seconds": max_ring_seconds}, 204)

    start = time.monotonic()
    report = call("GET", "/storms/worst/report")
    shape = f"{areas_per_center} areas and {backups} backups per center, {choose.__name__}"
    print(f"{shape}, ringing limit {max_ring_seconds}: {time.monotonic() - start:.1f} s")

    assert report["offered"] == len(swamped) * MOST
    assert report["answered"] == report["unanswered"] == len(swamped) * MOST // 2
    if backups < MOST_BACKUPS:
        assert report["best_agreement"]["backup"] == idle
        assert report["best_agreement"]["place"] == ("first" if max_ring_seconds else "last")
        assert report["best_agreement"]["calls_saved"] == MOST // 2
    else:
        assert report["best_agreement"] is None
    plans = {plan["code"]: plan for plan in call("GET", "/centers")["items"]}
    assert report["areas"][-1]["hops"] == []
    for area in report["areas"][:-1]:
        tried = [hop["center"] for hop in area["hops"]]
        assert tried[0] == area["area"] and len(set(tried)) == len(tried)
        assert all(area["area"] in plans[center]["dispatches_for"] for center in tried[1:])


def reduce_every_center():
    """The plans are run_storm's. The longest storm names every center in each of its fields."""
    everywhere = dict.fromkeys(CODES, MOST)
    longest = {"name": "x" * 200, "calls": everywhere, "closed": CODES, "reduced_to": everywhere}
    call("PUT", "/storms/ice", longest, 204)
    assert call("GET", "/storms/ice") == longest
    assert call("GET", "/storms/ice/report")["answered"] == 0

    figures = {code: MOST // 4 + number for number, code in enumerate(CODES)}
    storm = {"name": "Ice", "calls": dict.fromkeys(CODES[:-1], MOST), "reduced_to": figures}
    call("PUT", "/storms/ice", storm, 204)
    report = call("GET", "/storms/ice/report")
    assert {load["center"]: load["reduced_to"] for load in report["centers"]} == figures
    assert report["answered"] == sum(figures[code] for code in CODES[:-1])
    assert report["best_agreement"]["calls_saved"] == figures[CODES[-1]]


@contextlib.contextmanager
def running_server():
    server = subprocess.Popen([os.environ["PROGRAM"]], env=os.environ | {"ADMIN_TOKEN": TOKEN})
    try:
        wait_for_server()
        yield
    finally:
        server.terminate()
        server.wait()


@contextlib.contextmanager
def largest_region():
    with running_server():
        add_centers()
        yield


def main():
    with largest_region():
        # The search has the most to do when each list has one place left. If each center also
        # dispatches for every area, and nobody hangs up, that's a job for slow/longest_search.py.
        for backups in (MOST_BACKUPS - 1, MOST_BACKUPS):
            run_storm(10, backups)
            run_storm(len(CODES), backups, max_ring_seconds=RING_SECONDS)
        run_storm(len(CODES), MOST_BACKUPS)
        run_storm(10, MOST_BACKUPS - 1)
        reduce_every_center()


if __name__ == "__main__":
    main()
