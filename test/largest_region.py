#!/usr/bin/env python3
"""Fills the built server with the largest region that it allows, and runs a storm on it."""
import json
import os
import random
import subprocess
import time
import urllib.error
import urllib.request

TOKEN = "the-admin-token-for-this-script"
CODES = [f"{number:040}" for number in range(200)]
MOST = 10_000_000
MOST_BACKUPS = 20


def call(method, path, body=None, status=200):
    request = urllib.request.Request(
        os.environ["URL"] + path,
        data=None if body is None else json.dumps(body).encode(),
        headers={"authorization": f"Bearer {TOKEN}", "content-type": "application/json"},
        method=method,
    )
    try:
        reply = urllib.request.urlopen(request, timeout=300)
    except urllib.error.HTTPError as refusal:
        reply = refusal
    text = reply.read()
    assert reply.status == status, (method, path, reply.status, text)
    return json.loads(text) if text else None


def wait_for_server():
    for _ in range(600):
        try:
            return call("GET", "/centers")
        except OSError:
            time.sleep(0.1)
    raise SystemExit("the server didn't start")


def add_centers():
    for code in CODES:
        call("PUT", f"/centers/{code}", {"name": "x" * 200}, 204)
    assert call("PUT", "/centers/extra", {"name": "Extra"}, 409)["code"] == "too_many_centers"
    call("PUT", f"/centers/{CODES[0]}", {"name": "Renamed"}, 204)


def submit(code, backups, dispatches_for, status=204):
    plan = {"capacity": MOST // 2, "ring_seconds": 86_400}
    plan |= {"backups": backups, "dispatches_for": dispatches_for}
    call("PUT", f"/centers/{code}/plan", plan, status)


def run_storm(areas_per_center, backups):
    """Every center is swamped except the last, which is idle and which nobody names."""
    *swamped, idle = CODES
    rng = random.Random(1)
    for code in swamped:
        others = [other for other in swamped if other != code]
        submit(code, rng.sample(others, backups), rng.sample(CODES, areas_per_center))
    submit(idle, swamped[: MOST_BACKUPS + 1], CODES, 400)
    submit(idle, [], CODES)
    call("PUT", "/storms/worst", {"name": "Worst", "calls": dict.fromkeys(swamped, MOST)}, 204)

    start = time.monotonic()
    report = call("GET", "/storms/worst/report")
    print(f"{areas_per_center} areas and {backups} backups per center: {time.monotonic() - start:.1f} s")

    assert report["offered"] == len(swamped) * MOST
    assert report["answered"] == report["unanswered"] == len(swamped) * MOST // 2
    if backups < MOST_BACKUPS:
        assert report["best_agreement"]["backup"] == idle
        assert report["best_agreement"]["calls_saved"] == MOST // 2
    else:
        assert report["best_agreement"] is None
    plans = {plan["code"]: plan for plan in call("GET", "/centers")["items"]}
    assert report["areas"][-1]["hops"] == []
    for area in report["areas"][:-1]:
        tried = [hop["center"] for hop in area["hops"]]
        assert tried[0] == area["area"] and len(set(tried)) == len(tried)
        assert all(area["area"] in plans[center]["dispatches_for"] for center in tried[1:])


def main():
    server = subprocess.Popen([os.environ["PROGRAM"]], env=os.environ | {"ADMIN_TOKEN": TOKEN})
    try:
        wait_for_server()
        add_centers()
        for areas_per_center in (10, len(CODES)):
            # The search has the most to do when each list has one place left.
            run_storm(areas_per_center, backups=MOST_BACKUPS - 1)
            run_storm(areas_per_center, backups=MOST_BACKUPS)
    finally:
        server.terminate()
        server.wait()


if __name__ == "__main__":
    main()
