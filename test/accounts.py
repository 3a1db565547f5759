#!/usr/bin/env python3
"""Ends a token across two copies of the built server, and pages accounts with the longest names."""
import http.client
import time

from harness import PORTS, call, ok, serving, timed


def add(name):
    status, reply = call("POST", "/accounts", {"name": name, "role": "reviewer"})
    assert status == 201, (status, reply)
    return reply["id"]


def end_on_the_other_copy():
    """Sue holds back a body on one copy while the admin ends her token on the other."""
    path = f"/accounts/{add('sue')}/token"
    token = call("POST", path)[1]["token"]
    assert call("PUT", "/policy", {"weekly_cap": 6}, PORTS[1], token)[0] == 200

    def slow_body():
        yield b'{"weekly_cap":'
        time.sleep(0.3)
        ok("DELETE", path)
        yield b"50}"

    connection = http.client.HTTPConnection("127.0.0.1", PORTS[1], timeout=60)
    headers = {"authorization": f"Bearer {token}", "content-type": "application/json"}
    connection.request("PUT", "/policy", slow_body(), headers)
    assert connection.getresponse().status == 401
    assert [call("GET", "/policy", None, port, token)[0] for port in PORTS] == [401, 401]
    assert ok("GET", "/policy") == {"weekly_cap": 6}


def all_pages():
    pages = [ok("GET", "/accounts")]
    while "next" in pages[-1]:
        pages.append(ok("GET", f"/accounts?after={pages[-1]['next']}"))
    return [account for page in pages for account in page["items"]]


def longest_names():
    names = [str(n).ljust(100, "\U0001F4E7") for n in range(1_000)]
    for name in names:
        add(name)
    listed = timed("every page of accounts", all_pages)
    assert [account["name"] for account in listed] == ["admin", "sue", *names]


with serving(PORTS):
    end_on_the_other_copy()
    longest_names()
