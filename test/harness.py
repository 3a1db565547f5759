"""Starts the built server and calls it, for the scripts in this folder."""
import contextlib
import json
import os
import subprocess
import time
import urllib.error
import urllib.request

TOKEN = "the-admin-token-of-this-script"
PORTS = [int(os.environ["PORT"]), int(os.environ["PORT"]) + 1]
SEQUENCES, STEPS = 40, 500


def call(method, path, body=None, port=PORTS[0], token=TOKEN):
    request = urllib.request.Request(
        f"http://127.0.0.1:{port}{path}",
        None if body is None else json.dumps(body, ensure_ascii=False).encode(),
        {"authorization": f"Bearer {token}", "content-type": "application/json"},
        method=method,
    )
    try:
        reply = urllib.request.urlopen(request, timeout=60)
    except urllib.error.HTTPError as refusal:
        reply = refusal
    text = reply.read()
    return reply.status, json.loads(text) if text.startswith(b"{") else None


def ok(method, path, body=None):
    status, reply = call(method, path, body)
    assert status in (200, 204), (method, path, status, reply)
    return reply


def start(port):
    env = {**os.environ, "PORT": str(port), "ADMIN_TOKEN": TOKEN}
    return subprocess.Popen([os.environ["PROGRAM"]], env=env)


def wait_until_up(port):
    for _ in range(300):
        try:
            if call("GET", "/healthz", port=port)[0] == 200:
                return
        except OSError:
            pass
        time.sleep(0.1)
    raise AssertionError("the server didn't start")


@contextlib.contextmanager
def serving(ports):
    servers = [start(port) for port in ports]
    try:
        for port in ports:
            wait_until_up(port)
        yield
    finally:
        for server in servers:
            server.terminate()
            server.wait()


def save(name, steps):
    """Numbers the steps, and leads each to the next unless it says otherwise."""
    for at, step in enumerate(steps):
        step["id"] = f"s{at}"
        if step["type"] != "handoff" and at + 1 < len(steps):
            step.setdefault("next", f"s{at + 1}")
    ok("PUT", f"/sequences/{name}", {"steps": steps})


def review(name):
    return ok("GET", f"/sequences/{name}/review")


def launch(name):
    ok("POST", f"/sequences/{name}/launch", {"stamp": review(name)["stamp"]})


def email(subject="Hello", offer=None):
    return {"type": "email", "subject": subject, "offer": offer}


def handoff(name):
    return {"type": "handoff", "sequence": name}


def timed(what, action):
    began = time.monotonic()
    result = action()
    print(f"{what}: {time.monotonic() - began:.2f} s")
    return result
