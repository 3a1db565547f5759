#!/usr/bin/env python3
"""Times a resume into a ring of offers at the quota. Reading its reviews first takes three minutes.

    stet build
    PROGRAM=tmp/main PORT=8090 PYTHONPATH=test DATA=$(mktemp -d) kit/bin/with-database slow/ring.py
"""
import time

from harness import LAST, PORTS, STEPS, email, handoff, launch, ok
from harness import save, save_fork, serving, stop, timed, wait


def longest_repeats():
    """Thousands of offers each come again after a lap, and a newcomer only leads into their ring."""
    ok("PUT", "/policy", {"weekly_cap": 500})
    names = [f"ring{n}" for n in range(LAST)]
    save_fork("hub", [handoff(name) for name in names])
    for name, following in zip(names, names[1:] + names[:1]):
        steps = [email(offer=f"{name}.{at}") for at in range(STEPS - 6)] + [wait(168)]
        arms = [{"when": "matches", "next": f"s{len(steps) + n}"} for n in (1, 2)]
        save(name, steps + [{"type": "branch", "arms": arms}, handoff(following), handoff("hub")])

    # The hub makes the laps short, so that the reviews have fewer pages.
    for name in [*names[:-1], "hub", names[-1]]:
        launch(name)
    stop("hub")
    stop("ring0")
    save("newcomer", [handoff("ring0")])
    launch("newcomer")

    began = time.monotonic()
    timed("the longest repeats", lambda: ok("POST", "/sequences/ring0/resume"))
    assert time.monotonic() - began < 3


with serving(PORTS[:1]):
    longest_repeats()
