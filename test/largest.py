#!/usr/bin/env python3
"""Runs the built server at its quotas, and races two copies of it on one database."""
from concurrent.futures import ThreadPoolExecutor

from harness import PORTS, SEQUENCES, STEPS, call, email, handoff, launch, ok
from harness import remove_all, review, save, save_fork, serving, timed


def race():
    """Each of the two is safe alone, and together they send six."""
    save("left", [email(), email(), email(), handoff("right")])
    save("right", [email(), email(), email()])
    for _ in range(20):
        sends = [
            ("POST", f"/sequences/{name}/launch", {"stamp": review(name)["stamp"]}, port)
            for name, port in zip(["left", "right"], PORTS)
        ]
        with ThreadPoolExecutor(2) as pool:
            statuses = list(pool.map(lambda send: call(*send)[0], sends))
        assert sorted(statuses) == [200, 409], statuses
        ok("DELETE", f"/sequences/{'left' if statuses[0] == 200 else 'right'}/launch")


def most_offers():
    """Two long chains make the same offers, so each has to be searched for, and none is repeated."""
    ok("PUT", "/policy", {"weekly_cap": 1_000_000})
    length = SEQUENCES // 2
    for side in "ab":
        for n in range(length):
            emails = [email(offer=f"{n}.{at}") for at in range(STEPS - 2)]
            save(f"{side}{n}", emails + [handoff(f"{side}{n + 1}")])
            launch(f"{side}{n}")

    save_fork("fork", [handoff("a0"), handoff("b0")])
    assert timed("the most offers", lambda: review("fork"))["warnings"] == []
    timed("its review and launch", lambda: launch("fork"))


def most_warnings():
    """Thousands of separate loops, each a few steps from the draft's start."""
    names = [f"wide{n}" for n in range(SEQUENCES - 1)]
    for name in names:
        save_fork(name, [{"type": "wait", "hours": 1} for _ in range(210)])
        launch(name)

    save_fork("hub", [handoff(name) for name in names])
    assert len(timed("the most warnings", lambda: review("hub"))["warnings"]) == 210 * len(names)
    timed("its review and launch", lambda: launch("hub"))


with serving(PORTS):
    for trial in [race, most_offers, most_warnings]:
        trial()
        remove_all()
