#!/usr/bin/env python3
"""Resumes at the built server's quotas."""
from harness import LAST, PORTS, STEPS, email, fill_quota, handoff, launch, ok
from harness import remove_all, resume, save, save_fork, serving, start_of, stop, timed, wait


def most_repeats():
    """Thousands of offers are each repeated, and a newcomer means that all have to be looked at."""
    ok("PUT", "/policy", {"weekly_cap": 1_000_000})
    names = [f"twice{n}" for n in range(LAST)]
    save_fork("hub", [handoff(name) for name in [*names, "newcomer"]])
    launch("hub")
    for name in names:
        save(name, [email(offer=f"{name}.{at // 2}") for at in range(STEPS)])
        launch(name)

    timed("a stop", lambda: stop("hub"))
    save("newcomer", [wait(1), handoff("hub")])
    launch("newcomer")
    assert timed("a new loop", lambda: resume("hub")) == "unreviewed"
    save("newcomer", [email()])
    launch("newcomer")
    assert timed("the most repeats", lambda: resume("hub")) == "live"


def longest_overlap():
    """Hourly emails with their own offers, beside a strand that lasts just 90 days."""
    ok("PUT", "/policy", {"weekly_cap": 200})
    save("beside", [start_of("part0"), wait(2160)])
    launch("beside")
    stop("beside")
    fill_quota(lambda n: [step for at in range(249) for step in (email(offer=f"{n}.{at}"), wait(1))], wait(1))
    assert timed("the longest overlap", lambda: resume("beside")) == "live"


with serving(PORTS[:1]):
    for trial in [most_repeats, longest_overlap]:
        trial()
        remove_all()
