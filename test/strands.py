#!/usr/bin/env python3
"""Runs the built server on the most strands that its quotas allow."""
from harness import LAST, PORTS, STEPS, email, fill_quota, handoff, launch, ok, prompt_review
from harness import remove_all, save, save_fork, serving, start_of, timed, wait


def most_starts():
    """Half the steps are starts, and the rest have offers that are each searched for on both sides."""
    ok("PUT", "/policy", {"weekly_cap": 1_000_000})
    half = (STEPS - 1) // 2
    fill_quota(lambda n: [step for at in range(half) for step in (start_of("tail"), email(offer=f"{n}.{at}"))], wait(1))

    save("tail", [wait(2160)])
    assert prompt_review("the most starts", "tail")["warnings"] == []
    launch("tail")
    assert prompt_review("the most offers", "part0")["most_in_a_week"] == LAST * half

    save("tail", [wait(2160), email(offer="0.0")])
    shown = prompt_review("the widest week", "tail")
    assert (shown["most_in_a_week"], shown["can_launch"]) == (LAST * half, True)


def most_repeats():
    """Both sides of a start fan out to thousands of offers, each a few steps away."""
    names = [f"wide{n}" for n in range(LAST)]
    for name in names:
        save_fork(name, [email(offer=f"{name}.{at}") for at in range(STEPS // 2 - 1)])
        launch(name)
    save_fork("hub", [handoff(name) for name in names])
    launch("hub")

    save("twice", [start_of("hub"), wait(2160), start_of("hub")])
    shown = prompt_review("the most repeats", "twice")
    assert shown["most_in_a_week"] == 1 and "next" in shown
    second = timed("their next page", lambda: ok("GET", f"/sequences/twice/review?after={shown['next']}"))
    assert {warning["hours"] for warning in shown["warnings"] + second["warnings"]} == {2160}


def largest_counts():
    """Every row of the table has counts that need more than 16 bits, until they pass any cap."""
    ok("PUT", "/policy", {"weekly_cap": 2**63 - 1})
    for n in reversed(range(62)):
        save(f"double{n}", [start_of(f"double{n + 1}"), start_of(f"double{n + 1}")])
        launch(f"double{n}")
    fill_quota(lambda n: [wait(0) for _ in range(STEPS - 1)], handoff("double0"))

    save("double62", [step for _ in range(12) for step in (email(), wait(168))] + [email(), wait(144)])
    assert prompt_review("the largest count", "double62")["most_in_a_week"] == 2**62
    save("double62", [email(), email()])
    assert prompt_review("a count past any cap", "double62") == (422, "too_tangled")


with serving(PORTS[:1]):
    for trial in [most_starts, most_repeats, largest_counts]:
        trial()
        remove_all()
