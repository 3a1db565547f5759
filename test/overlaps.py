#!/usr/bin/env python3
"""Runs the built server on the longest overlaps that its quotas allow."""
from harness import PORTS, STEPS, call, email, fill_quota, handoff, launch, ok, prompt_review
from harness import remove_all, save, serving, start_of, stop, timed, wait


def check(at):
    """For the step at this position. It counts as three."""
    return {"type": "branch", "arms": [{"when": "unsubscribed"}, {"when": "otherwise", "next": f"s{at + 1}"}]}


def longest_overlap():
    """Hourly emails, each with its own offer and a check, beside a strand that lasts just 90 days."""
    ok("PUT", "/policy", {"weekly_cap": 200})
    fill_quota(
        lambda n: [step for at in range(99) for step in (check(3 * at), email(offer=f"{n}.{at}"), wait(1))],
        wait(1),
    )

    save("beside", [start_of("part0"), wait(2160), wait(0)])
    shown = prompt_review("the longest overlap", "beside")
    assert (shown["most_in_a_week"], shown["can_launch"]) == (168, True)

    save("beside", [start_of("part0"), wait(2159), check(2), wait(1), email()])
    shown = prompt_review("the most leaks", "beside")
    assert (shown["most_in_a_week"], shown["can_launch"]) == (169, False)
    assert {warning["problem"] for warning in shown["warnings"]} == {"email_after_unsubscribe"}

    save("beside", [start_of("part0"), wait(2161)])
    assert prompt_review("a long overlap", "beside")["warnings"][0]["hours"] == 2161


def shortest_flood():
    """The first arm is an hourly lap of every live step, and the second is a short way to the flood."""
    ok("PUT", "/policy", {"weekly_cap": 2})
    fill_quota(lambda n: [wait(0) for _ in range(STEPS - 1)], handoff("trial"))
    arms = [{"when": "matches", "next": f"s{at}"} for at in (1, 3, 4)]
    save("trial", [{"type": "branch", "arms": arms}, wait(1), handoff("part0"), wait(2160), email()])
    launch("trial")
    save("main", [start_of("trial"), wait(2160), email()])
    launch("main")

    lowered = timed("a lower cap", lambda: call("PUT", "/policy", {"weekly_cap": 1}))
    stop("main")
    ok("PUT", "/policy", {"weekly_cap": 1})
    resumed = timed("a refused resume", lambda: call("POST", "/sequences/main/resume"))
    assert lowered[0] == resumed[0] == 409
    for reply in [lowered[1], resumed[1], prompt_review("the shortest flood", "main")]:
        flood = reply["warnings"][0]
        assert (flood["emails"], len(flood["lead_in"]), len(flood["days"][0]["steps"])) == (2, 5, 2)

    save("main", [start_of("part0"), wait(1900), email(), wait(260)])
    assert prompt_review("a flood with no short way", "main") == (422, "too_tangled")


def most_long_overlaps():
    """Thousands of starts, whose sides all come to one hourly loop once that launches."""
    ok("PUT", "/policy", {"weekly_cap": 5})
    fill_quota(lambda n: [start_of("loop") for _ in range(STEPS - 1)], handoff("loop"))

    save("loop", [wait(1), handoff("loop")])
    shown = prompt_review("the most long overlaps", "loop")
    assert shown["most_in_a_week"] is None and shown["warnings"][0]["problem"] == "long_overlap"
    save("loop", [wait(1), *(wait(0) for _ in range(20)), handoff("loop")])
    assert prompt_review("an overlap that's too long to show", "loop") == (422, "too_tangled")


with serving(PORTS[:1]):
    for trial in [longest_overlap, shortest_flood, most_long_overlaps]:
        trial()
        remove_all()
