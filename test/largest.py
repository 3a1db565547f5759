#!/usr/bin/env python3
"""Runs the built server at its quotas, and races two copies of it on one database."""
import json
import os
import subprocess
import time
import urllib.error
import urllib.request
from concurrent.futures import ThreadPoolExecutor

TOKEN = "the-admin-token-of-this-script"
PORTS = [int(os.environ["PORT"]), int(os.environ["PORT"]) + 1]
SEQUENCES, STEPS = 40, 500
LONGEST_LABEL = "\U0001F4E7" * 200


def call(method, path, body=None, port=PORTS[0]):
    request = urllib.request.Request(
        f"http://127.0.0.1:{port}{path}",
        None if body is None else json.dumps(body, ensure_ascii=False).encode(),
        {"authorization": f"Bearer {TOKEN}", "content-type": "application/json"},
        method=method,
    )
    try:
        reply = urllib.request.urlopen(request, timeout=60)
    except urllib.error.HTTPError as refusal:
        reply = refusal
    text = reply.read()
    return reply.status, json.loads(text) if text.startswith(b"{") else None


def ok(method, path, body=None):
    status, reply = call(method, path, body)
    assert status in (200, 204), (method, path, status, reply)
    return reply


def start(port):
    env = {**os.environ, "PORT": str(port), "ADMIN_TOKEN": TOKEN}
    return subprocess.Popen([os.environ["PROGRAM"]], env=env)


def wait_until_up(port):
    for _ in range(300):
        try:
            if call("GET", "/healthz", port=port)[0] == 200:
                return
        except OSError:
            pass
        time.sleep(0.1)
    raise AssertionError("the server didn't start")


def save(name, steps):
    """Numbers the steps, and leads each to the next unless it says otherwise."""
    for at, step in enumerate(steps):
        step["id"] = f"s{at}"
        if step["type"] != "handoff" and at + 1 < len(steps):
            step.setdefault("next", f"s{at + 1}")
    ok("PUT", f"/sequences/{name}", {"steps": steps})


def save_fork(name, steps):
    """Begins with a branch that has an arm for each step. A wait leads back to itself."""
    for at, step in enumerate(steps):
        step["id"] = f"s{at}"
        if step["type"] == "wait":
            step["next"] = step["id"]
    arms = [{"when": "matches", "next": step["id"]} for step in steps]
    ok("PUT", f"/sequences/{name}", {"steps": [{"type": "branch", "id": "fork", "arms": arms}, *steps]})


def remove_all():
    for sequence in ok("GET", "/sequences?limit=100")["items"]:
        if "live_version" in sequence:
            ok("DELETE", f"/sequences/{sequence['name']}/launch")
        ok("DELETE", f"/sequences/{sequence['name']}")


def review(name):
    return ok("GET", f"/sequences/{name}/review")


def launch(name):
    ok("POST", f"/sequences/{name}/launch", {"stamp": review(name)["stamp"]})


def email(subject="Hello", offer=None):
    return {"type": "email", "subject": subject, "offer": offer}


def handoff(name):
    return {"type": "handoff", "sequence": name}


def timed(what, action):
    began = time.monotonic()
    result = action()
    print(f"{what}: {time.monotonic() - began:.2f} s")
    return result


def race():
    """Each of the two is safe alone, and together they send six."""
    save("left", [email(), email(), email(), handoff("right")])
    save("right", [email(), email(), email()])
    for _ in range(20):
        sends = [
            ("POST", f"/sequences/{name}/launch", {"stamp": review(name)["stamp"]}, port)
            for name, port in zip(["left", "right"], PORTS)
        ]
        with ThreadPoolExecutor(2) as pool:
            statuses = list(pool.map(lambda send: call(*send)[0], sends))
        assert sorted(statuses) == [200, 409], statuses
        ok("DELETE", f"/sequences/{'left' if statuses[0] == 200 else 'right'}/launch")


def longest_chain():
    """Fills the quota with one chain of emails, each with the longest subject and its own offer."""
    ok("PUT", "/policy", {"weekly_cap": 1_000_000})
    for n in range(SEQUENCES):
        emails = [email(LONGEST_LABEL, f"{n}.{at} {LONGEST_LABEL}"[:200]) for at in range(STEPS - 1)]
        save(f"part{n}", emails + [handoff(f"part{n + 1}")])
        launch(f"part{n}")

    in_all = SEQUENCES * (STEPS - 1)
    assert review("part0")["most_in_a_week"] == in_all
    save("one-more", [email()])
    assert call("GET", "/sequences/one-more/review")[1]["code"] == "too_many_live_steps"
    status, refusal = timed("a lower cap", lambda: call("PUT", "/policy", {"weekly_cap": 5}))
    assert status == 409 and refusal["warnings"][0]["emails"] == in_all

    # Closing the chain makes one hourly loop of every step, whose week is too long to show.
    last = f"part{SEQUENCES - 1}"
    save(last, [{"type": "wait", "hours": 1}, handoff("part0")])
    status, refusal = timed("the longest loop", lambda: call("GET", f"/sequences/{last}/review"))
    assert (status, refusal["code"]) == (422, "too_tangled")

    # Three offers are repeated from one end of the chain to the other, and two fit on a page.
    offers = [f"0.{at} {LONGEST_LABEL}"[:200] for at in range(3)]
    save(last, [email(offer=offer) for offer in offers])
    first = timed("the longest page", lambda: review(last))
    second = ok("GET", f"/sequences/{last}/review?after={first['next']}")
    counts = [[warning["emails"] for warning in page["warnings"]] for page in (first, second)]
    assert counts == [[in_all - (STEPS - 1) + 1] * 2, [in_all - (STEPS - 1) + 1]]
    timed("its launch", lambda: ok("POST", f"/sequences/{last}/launch", {"stamp": second["stamp"]}))


def most_offers():
    """Two long chains make the same offers, so each has to be searched for, and none is repeated."""
    length = SEQUENCES // 2
    for side in "ab":
        for n in range(length):
            emails = [email(offer=f"{n}.{at}") for at in range(STEPS - 2)]
            save(f"{side}{n}", emails + [handoff(f"{side}{n + 1}")])
            launch(f"{side}{n}")

    save_fork("fork", [handoff("a0"), handoff("b0")])
    assert timed("the most offers", lambda: review("fork"))["warnings"] == []
    timed("its review and launch", lambda: launch("fork"))


def most_warnings():
    """Thousands of separate loops, each a few steps from the draft's start."""
    names = [f"wide{n}" for n in range(SEQUENCES - 1)]
    for name in names:
        save_fork(name, [{"type": "wait", "hours": 1} for _ in range(210)])
        launch(name)

    save_fork("hub", [handoff(name) for name in names])
    assert len(timed("the most warnings", lambda: review("hub"))["warnings"]) == 210 * len(names)
    timed("its review and launch", lambda: launch("hub"))


servers = [start(port) for port in PORTS]
try:
    for port in PORTS:
        wait_until_up(port)
    for trial in [race, longest_chain, most_offers, most_warnings]:
        trial()
        remove_all()
finally:
    for server in servers:
        server.terminate()
        server.wait()
