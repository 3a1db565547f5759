#!/usr/bin/env python3
"""Resumes at the built server's quotas, and races resumes on two copies of it."""
from concurrent.futures import ThreadPoolExecutor

from harness import LAST, PORTS, STEPS, call, email, fill_quota, handoff, launch, ok
from harness import remove_all, save, save_fork, serving, start_of, stop, timed, wait


def resume(name, port=PORTS[0]):
    """Returns "live" or the refusal's code."""
    status, reply = call("POST", f"/sequences/{name}/resume", port=port)
    return "live" if status == 200 else reply["code"]


def race():
    """Each of the two is safe alone, and together they send six."""
    names = ["left", "right"]
    save("left", [email(), email(), email(), handoff("right")])
    save("right", [email(), email(), email()])
    for name in names:
        launch(name)
        stop(name)

    for _ in range(20):
        with ThreadPoolExecutor(2) as pool:
            outcomes = list(pool.map(resume, names, PORTS))
        assert sorted(outcomes) == ["live", "refused"], outcomes
        stop(names[outcomes.index("live")])


def most_repeats():
    """Thousands of offers are each repeated, and a newcomer means that all have to be looked at."""
    ok("PUT", "/policy", {"weekly_cap": 1_000_000})
    names = [f"twice{n}" for n in range(LAST)]
    save_fork("hub", [handoff(name) for name in [*names, "newcomer"]])
    launch("hub")
    for name in names:
        save(name, [email(offer=f"{name}.{at // 2}") for at in range(STEPS)])
        launch(name)

    timed("a stop", lambda: stop("hub"))
    save("newcomer", [wait(1), handoff("hub")])
    launch("newcomer")
    assert timed("a new loop", lambda: resume("hub")) == "unreviewed"
    save("newcomer", [email()])
    launch("newcomer")
    assert timed("the most repeats", lambda: resume("hub")) == "live"


def longest_overlap():
    """Hourly emails with their own offers, beside a strand that lasts just 90 days."""
    ok("PUT", "/policy", {"weekly_cap": 200})
    save("beside", [start_of("part0"), wait(2160)])
    launch("beside")
    stop("beside")
    fill_quota(lambda n: [step for at in range(249) for step in (email(offer=f"{n}.{at}"), wait(1))], wait(1))
    assert timed("the longest overlap", lambda: resume("beside")) == "live"


with serving(PORTS):
    for trial in [race, most_repeats, longest_overlap]:
        trial()
        remove_all()
