#!/usr/bin/env python3
"""Runs the built server on the longest overlaps that its quotas allow."""
from harness import PORTS, STEPS, email, fill_quota, handoff, ok, prompt_review
from harness import remove_all, save, serving, start_of, wait


def check(at):
    """For the step at this position. It counts as three."""
    return {"type": "branch", "arms": [{"when": "unsubscribed"}, {"when": "otherwise", "next": f"s{at + 1}"}]}


def longest_overlap():
    """Hourly emails, each with its own offer and a check, beside a strand that lasts just 90 days."""
    ok("PUT", "/policy", {"weekly_cap": 200})
    fill_quota(
        lambda n: [step for at in range(99) for step in (check(3 * at), email(offer=f"{n}.{at}"), wait(1))],
        wait(1),
    )

    save("beside", [start_of("part0"), wait(2160), wait(0)])
    shown = prompt_review("the longest overlap", "beside")
    assert (shown["most_in_a_week"], shown["can_launch"]) == (168, True)

    save("beside", [start_of("part0"), wait(2159), check(2), wait(1), email()])
    shown = prompt_review("the most leaks", "beside")
    assert (shown["most_in_a_week"], shown["can_launch"]) == (169, False)
    assert {warning["problem"] for warning in shown["warnings"]} == {"email_after_unsubscribe"}

    save("beside", [start_of("part0"), wait(2161)])
    assert prompt_review("a long overlap", "beside")["warnings"][0]["hours"] == 2161


def most_long_overlaps():
    """Thousands of starts, whose sides all come to one hourly loop once that launches."""
    ok("PUT", "/policy", {"weekly_cap": 5})
    fill_quota(lambda n: [start_of("loop") for _ in range(STEPS - 1)], handoff("loop"))

    save("loop", [wait(1), handoff("loop")])
    shown = prompt_review("the most long overlaps", "loop")
    assert shown["most_in_a_week"] is None and shown["warnings"][0]["problem"] == "long_overlap"
    save("loop", [wait(1), *(wait(0) for _ in range(20)), handoff("loop")])
    assert prompt_review("an overlap that's too long to show", "loop") == (422, "too_tangled")


with serving(PORTS[:1]):
    for trial in [longest_overlap, most_long_overlaps]:
        trial()
        remove_all()
