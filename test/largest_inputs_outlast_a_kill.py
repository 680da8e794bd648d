#!/usr/bin/env python3
"""Sends the built program the largest inputs that it allows, and kills it to see what it kept."""
from concurrent.futures import ThreadPoolExecutor
from urllib.parse import quote

from service import EDITOR, call, connect, health, serving, this_month, wait_out_a_months_end

ALLOWANCE = 1000


def editor(method, path, body=None, status=200):
    return call(connect(), method, path, body, EDITOR, status=status)


def site(method, path, body=None, status=200):
    return call(connect(), method, path, body, status=status)


def longest(prefix):
    return f"{prefix}/".ljust(500, "/")


def add_story(name):
    editor("POST", "/running-stories", {"name": name}, 201)
    editor("POST", "/stories", {"name": name, "running_story": name}, 201)


def read(reader, story):
    return site("POST", "/views", reader | {"story": story})["reason"]


def fill():
    editor("PATCH", "/policy", {"free_views": ALLOWANCE + 1}, 400)
    editor("PATCH", "/policy", {"free_views": ALLOWANCE, "gift_days": 3650})
    editor("POST", "/stories", {"name": longest("long") + "x"}, 400)
    with ThreadPoolExecutor(16) as pool:
        list(pool.map(add_story, stories))
        for reader, wanted in [(visitor, stories[:ALLOWANCE + 1]), (account, stories[ALLOWANCE + 1:])]:
            reasons = list(pool.map(lambda story: read(reader, story), wanted))
            assert reasons.count("free_view") == ALLOWANCE and reasons.count("wall") == 1
    assert site("POST", "/sign-ins", visitor | account)["used"] == 2 * ALLOWANCE

    giver = "/accounts/" + quote(longest("giver"), safe="")
    site("PUT", giver + "/subscription", {"until": "9999-12-31T23:59:59Z"})
    return site("POST", giver + "/gifts", {"story": stories[0]}, 201)["code"]


def check_kept(code, month):
    assert site("GET", "/meter?account=" + quote(account["account"]))["used"] == 2 * ALLOWANCE
    assert read({"visitor": "friend", "gift": code}, stories[0]) == "gift"
    assert len(editor("GET", "/stories?limit=200")["stories"]) == 200
    editor("PATCH", "/stories/" + quote(stories[0], safe=""), {"name": longest("renamed")})

    # This body is nearly the 1 MiB that a replay may have.
    together = [{"name": story, "running_story": "all"} for story in stories[:1900]]
    report = editor("POST", "/replays", {"month": month, "stories": together})
    assert (report["readers"], report["no_longer_walled"]) == (2, 1), report

    # So is this. Each story was viewed once without a link.
    restricted = [{"name": story, "audience": "subscribers"} for story in stories[:1900]]
    trial = {"month": month, "account_free_views": ALLOWANCE, "stories": restricted}
    views = editor("POST", "/replays", trial)["replayed"]["views"]
    assert (views["subscribers_only"], views["free_view"], views["gift"]) == (1900, 102, 1), views

    # And so are these, which ask about every story, and about all but the one that the friend read.
    whole = editor("POST", "/replays", {"month": month})
    assert editor("POST", "/replays", {"month": month, "only": stories}) == whole
    report = editor("POST", "/replays", {"month": month, "only": stories[1:]})
    assert report["readers"] == 1 and report["replayed"] == report["recorded"], report
    assert sum(report["recorded"]["views"].values()) == len(stories) - 1, report


stories = [longest(number) for number in range(2 * ALLOWANCE + 2)]
visitor, account = {"visitor": longest("visitor")}, {"account": longest("account")}

wait_out_a_months_end()
with serving("data"):
    assert health() == 200
    gift_code = fill()

with serving("data") as server:
    assert health() == 200
    check_kept(gift_code, this_month())
    server.terminate()
    assert server.wait(30) == 0
