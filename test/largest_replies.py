#!/usr/bin/env python3
"""Runs the built server on the longest route and the largest replies that its quotas allow."""
from harness import PORTS, SEQUENCES, STEPS, call, email, handoff, launch, ok, review, save, serving, stop, timed

LONGEST_LABEL = "\U0001F4E7" * 200


def longest_chain():
    """Fills the quota with one chain of emails, each with the longest subject and its own offer."""
    ok("PUT", "/policy", {"weekly_cap": 1_000_000})
    for n in range(SEQUENCES):
        emails = [email(LONGEST_LABEL, f"{n}.{at} {LONGEST_LABEL}"[:200]) for at in range(STEPS - 1)]
        save(f"part{n}", emails + [handoff(f"part{n + 1}")])
        launch(f"part{n}")

    in_all = SEQUENCES * (STEPS - 1)
    assert review("part0")["most_in_a_week"] == in_all
    save("one-more", [email()])
    assert call("GET", "/sequences/one-more/review")[1]["code"] == "too_many_live_steps"
    status, refusal = timed("a lower cap", lambda: call("PUT", "/policy", {"weekly_cap": 5}))
    assert status == 409 and refusal["warnings"][0]["emails"] == in_all

    # Closing the chain makes one hourly loop of every step, whose week is too long to show.
    last = f"part{SEQUENCES - 1}"
    save(last, [{"type": "wait", "hours": 1}, handoff("part0")])
    status, refusal = timed("the longest loop", lambda: call("GET", f"/sequences/{last}/review"))
    assert (status, refusal["code"]) == (422, "too_tangled")

    # Three offers are repeated from one end of the chain to the other, and two fit on a page.
    offers = [f"0.{at} {LONGEST_LABEL}"[:200] for at in range(3)]
    save(last, [email(offer=offer) for offer in offers])
    first = timed("the longest page", lambda: review(last))
    second = ok("GET", f"/sequences/{last}/review?after={first['next']}")
    counts = [[warning["emails"] for warning in page["warnings"]] for page in (first, second)]
    assert counts == [[in_all - (STEPS - 1) + 1] * 2, [in_all - (STEPS - 1) + 1]]
    timed("its launch", lambda: ok("POST", f"/sequences/{last}/launch", {"stamp": second["stamp"]}))

    was_live = ok("GET", "/sequences/part0")["live"]
    timed("the largest stop", lambda: stop("part0"))
    assert ok("GET", "/sequences/part0")["stopped"] == was_live
    timed("its resume", lambda: ok("POST", "/sequences/part0/resume"))
    assert ok("GET", "/sequences/part0")["live"] == was_live


with serving(PORTS[:1]):
    longest_chain()
