"""Starts the built server and calls it, for the scripts in this folder."""
import contextlib
import json
import os
import subprocess
import time
import urllib.error
import urllib.request

TOKEN = "the-admin-token-of-this-script"
PORTS = [int(os.environ["PORT"]), int(os.environ["PORT"]) + 1]
SEQUENCES, STEPS = 40, 500
LAST = SEQUENCES - 1


def call(method, path, body=None, port=PORTS[0], token=TOKEN):
    request = urllib.request.Request(
        f"http://127.0.0.1:{port}{path}",
        None if body is None else json.dumps(body, ensure_ascii=False).encode(),
        {"authorization": f"Bearer {token}", "content-type": "application/json"},
        method=method,
    )
    try:
        reply = urllib.request.urlopen(request, timeout=60)
    except urllib.error.HTTPError as refusal:
        reply = refusal
    text = reply.read()
    return reply.status, json.loads(text) if text.startswith(b"{") else None


def ok(method, path, body=None):
    status, reply = call(method, path, body)
    assert status in (200, 204), (method, path, status, reply)
    return reply


def start(port):
    env = {**os.environ, "PORT": str(port), "ADMIN_TOKEN": TOKEN}
    return subprocess.Popen([os.environ["PROGRAM"]], env=env)


def wait_until_up(port):
    for _ in range(300):
        try:
            if call("GET", "/healthz", port=port)[0] == 200:
                return
        except OSError:
            pass
        time.sleep(0.1)
    raise AssertionError("the server didn't start")


@contextlib.contextmanager
def serving(ports):
    servers = [start(port) for port in ports]
    try:
        for port in ports:
            wait_until_up(port)
        yield
    finally:
        for server in servers:
            server.terminate()
            server.wait()


def save(name, steps):
    """Numbers the steps, and leads each to the next unless it says otherwise."""
    for at, step in enumerate(steps):
        step["id"] = f"s{at}"
        if step["type"] not in ("handoff", "branch") and at + 1 < len(steps):
            step.setdefault("next", f"s{at + 1}")
    ok("PUT", f"/sequences/{name}", {"steps": steps})


def save_fork(name, steps):
    """Begins with a branch that has an arm for each step. A wait leads back to itself."""
    for at, step in enumerate(steps):
        step["id"] = f"s{at}"
        if step["type"] == "wait":
            step["next"] = step["id"]
    arms = [{"when": "matches", "next": step["id"]} for step in steps]
    ok("PUT", f"/sequences/{name}", {"steps": [{"type": "branch", "id": "fork", "arms": arms}, *steps]})


def review(name):
    return ok("GET", f"/sequences/{name}/review")


def launch(name):
    page = review(name)
    while "next" in page:
        page = ok("GET", f"/sequences/{name}/review?after={page['next']}")
    ok("POST", f"/sequences/{name}/launch", {"stamp": page["stamp"]})


def stop(name):
    ok("DELETE", f"/sequences/{name}/launch")


def resume(name, port=PORTS[0]):
    """Returns "live" or the refusal's code."""
    status, reply = call("POST", f"/sequences/{name}/resume", port=port)
    return "live" if status == 200 else reply["code"]


def remove_all():
    while sequences := ok("GET", "/sequences?limit=100")["items"]:
        for sequence in sequences:
            if "live_version" in sequence:
                ok("DELETE", f"/sequences/{sequence['name']}/launch")
            ok("DELETE", f"/sequences/{sequence['name']}")


def email(subject="Hello", offer=None):
    return {"type": "email", "subject": subject, "offer": offer}


def handoff(name):
    return {"type": "handoff", "sequence": name}


def start_of(name):
    return {"type": "start", "sequence": name}


def wait(hours):
    return {"type": "wait", "hours": hours}


def timed(what, action):
    began = time.monotonic()
    result = action()
    print(f"{what}: {time.monotonic() - began:.2f} s")
    return result


def fill_quota(steps_of, then):
    """Launches a chain from `part0` that leaves room for one more sequence, and ends with `then`."""
    for n in range(LAST):
        save(f"part{n}", steps_of(n) + [handoff(f"part{n + 1}") if n + 1 < LAST else then])
        launch(f"part{n}")


def prompt_review(what, name):
    """Returns the review, or a refusal's status and code. Either has to come within 10 seconds."""
    began = time.monotonic()
    status, reply = timed(what, lambda: call("GET", f"/sequences/{name}/review"))
    assert time.monotonic() - began < 10, what
    return reply if status == 200 else (status, reply["code"])
