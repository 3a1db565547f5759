#!/usr/bin/env python3
"""Races launches, and then resumes, on two copies of the built server that share a database."""
from concurrent.futures import ThreadPoolExecutor

from harness import PORTS, call, email, handoff, launch, remove_all, resume, review, save, serving, stop

NAMES = ["left", "right"]


def save_rivals():
    """Each of the two is safe alone, and together they send six."""
    save("left", [email(), email(), email(), handoff("right")])
    save("right", [email(), email(), email()])


def on_both_copies(action):
    """Calls `action(name, port)` for both rivals at once."""
    with ThreadPoolExecutor(2) as pool:
        return list(pool.map(action, NAMES, PORTS))


def race_launches():
    for _ in range(20):
        bodies = {name: {"stamp": review(name)["stamp"]} for name in NAMES}
        statuses = on_both_copies(lambda name, port: call("POST", f"/sequences/{name}/launch", bodies[name], port)[0])
        assert sorted(statuses) == [200, 409], statuses
        stop(NAMES[statuses.index(200)])


def race_resumes():
    for name in NAMES:
        launch(name)
        stop(name)

    for _ in range(20):
        outcomes = on_both_copies(resume)
        assert sorted(outcomes) == ["live", "refused"], outcomes
        stop(NAMES[outcomes.index("live")])


with serving(PORTS):
    for race in [race_launches, race_resumes]:
        save_rivals()
        race()
        remove_all()
