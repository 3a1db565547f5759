#!/usr/bin/env python3
"""Reviews and launches on the built server, with the most offers and loops that its quotas allow."""
from harness import PORTS, SEQUENCES, STEPS, email, handoff, launch, ok
from harness import remove_all, review, save, save_fork, serving, timed


def most_offers():
    """Two long chains make the same offers, so each has to be searched for, and none is repeated."""
    ok("PUT", "/policy", {"weekly_cap": 1_000_000})
    length = SEQUENCES // 2
    for side in "ab":
        for n in range(length):
            emails = [email(offer=f"{n}.{at}") for at in range(STEPS - 2)]
            save(f"{side}{n}", emails + [handoff(f"{side}{n + 1}")])
            launch(f"{side}{n}")

    save_fork("fork", [handoff("a0"), handoff("b0")])
    assert timed("the most offers", lambda: review("fork"))["warnings"] == []
    timed("its review and launch", lambda: launch("fork"))


def most_warnings():
    """Thousands of separate loops, each a few steps from the draft's start."""
    names = [f"wide{n}" for n in range(SEQUENCES - 1)]
    for name in names:
        save_fork(name, [{"type": "wait", "hours": 1} for _ in range(210)])
        launch(name)

    save_fork("hub", [handoff(name) for name in names])
    assert len(timed("the most warnings", lambda: review("hub"))["warnings"]) == 210 * len(names)
    timed("its review and launch", lambda: launch("hub"))


with serving(PORTS[:1]):
    for trial in [most_offers, most_warnings]:
        trial()
        remove_all()
