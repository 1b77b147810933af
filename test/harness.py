"""Starts the built server and calls it, for the scripts in test/ and slow/."""
import contextlib
import json
import os
import subprocess
import time
import urllib.error
import urllib.request

TOKEN = "the-admin-token-for-this-script"
LONGEST_NAME = "x" * 200


def call(method, path, body=None, *, status=200):
    """Returns the reply's JSON, and fails unless it has this status."""
    request = urllib.request.Request(
        os.environ["URL"] + path,
        data=None if body is None else json.dumps(body).encode(),
        headers={"authorization": f"Bearer {TOKEN}", "content-type": "application/json"},
        method=method,
    )
    try:
        reply = urllib.request.urlopen(request, timeout=600)
    except urllib.error.HTTPError as refusal:
        reply = refusal
    text = reply.read()
    assert reply.status == status, (method, path, reply.status, text)
    return json.loads(text) if text else None


def timed_call(label, method, path, body=None, *, status=200):
    """Also prints and returns the seconds that it took."""
    start = time.monotonic()
    reply = call(method, path, body, status=status)
    seconds = time.monotonic() - start
    print(f"{label}: {seconds:.1f} s", flush=True)
    return reply, seconds


def wait_for_server():
    for _ in range(600):
        try:
            return call("GET", "/centers")
        except OSError:
            time.sleep(0.1)
    raise SystemExit("the server didn't start")


@contextlib.contextmanager
def running_server():
    server = subprocess.Popen([os.environ["PROGRAM"]], env=os.environ | {"ADMIN_TOKEN": TOKEN})
    try:
        wait_for_server()
        yield
    finally:
        server.terminate()
        server.wait()


def submit(code, plan, *, status=204):
    """Sends just the fields that a submission has, so `plan` may be one that the server showed."""
    fields = ("capacity", "ring_seconds", "backups", "dispatches_for")
    call("PUT", f"/centers/{code}/plan", {name: plan[name] for name in fields}, status=status)


def set_up(region):
    """Leaves the server with just this region's centers, plans and storms, whatever it had."""
    for storm in call("GET", "/storms")["items"]:
        call("DELETE", f"/storms/{storm['code']}", status=204)

    stored = {plan["code"]: plan for plan in call("GET", "/centers")["items"]}
    unwanted = stored.keys() - region.plans.keys()
    for code, plan in stored.items():
        # A center can't be deleted while it's a backup.
        if unwanted.intersection(plan["backups"]):
            submit(code, plan | {"backups": []})
    for code in unwanted:
        call("DELETE", f"/centers/{code}", status=204)

    for code in region.plans:
        if code not in stored:
            call("PUT", f"/centers/{code}", {"name": LONGEST_NAME}, status=204)
    for code, plan in region.plans.items():
        submit(code, plan)
    for code, storm in region.storms.items():
        call("PUT", f"/storms/{code}", storm, status=204)
