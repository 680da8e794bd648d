#!/usr/bin/env python3
"""Sends the built program the largest inputs that it allows, and kills it to see what it kept."""
import http.client
import json
import os
import subprocess
import time
from concurrent.futures import ThreadPoolExecutor
from urllib.parse import quote

EDITOR, SITE = "editor-token-0123456789", "site-token-0123456789"
ALLOWANCE = 1000


def call(token, method, path, body=None, status=200):
    connection = http.client.HTTPConnection("127.0.0.1", int(os.environ["PORT"]), timeout=60)
    try:
        headers = {"authorization": f"Bearer {token}", "content-type": "application/json"}
        connection.request(method, path, None if body is None else json.dumps(body), headers)
        reply = connection.getresponse()
        text = reply.read()
    finally:
        connection.close()
    assert reply.status == status, (method, path[:60], reply.status, text)
    return json.loads(text) if text.startswith(b"{") else None


def start():
    settings = {"EDITOR_TOKENS": f"eve:{EDITOR}", "SITE_TOKENS": f"web:{SITE}", "DATA": "data"}
    with open("server.log", "a") as log:
        return subprocess.Popen([os.environ["PROGRAM"]], env=os.environ | settings, stderr=log)


def wait_until_up():
    for _ in range(300):
        try:
            return call(SITE, "GET", "/healthz")
        except ConnectionError:
            time.sleep(0.1)
    raise AssertionError("the server didn't start")


def longest(prefix):
    return f"{prefix}/".ljust(500, "/")


def add_story(name):
    call(EDITOR, "POST", "/running-stories", {"name": name}, 201)
    call(EDITOR, "POST", "/stories", {"name": name, "running_story": name}, 201)


def read(reader, story):
    return call(SITE, "POST", "/views", reader | {"story": story})["reason"]


def fill():
    call(EDITOR, "PATCH", "/policy", {"free_views": ALLOWANCE + 1}, 400)
    call(EDITOR, "PATCH", "/policy", {"free_views": ALLOWANCE, "gift_days": 3650})
    call(EDITOR, "POST", "/stories", {"name": longest("long") + "x"}, 400)
    with ThreadPoolExecutor(16) as pool:
        list(pool.map(add_story, stories))
        for reader, wanted in [(visitor, stories[:ALLOWANCE + 1]), (account, stories[ALLOWANCE + 1:])]:
            reasons = list(pool.map(lambda story: read(reader, story), wanted))
            assert reasons.count("free_view") == ALLOWANCE and reasons.count("wall") == 1
    assert call(SITE, "POST", "/sign-ins", visitor | account)["used"] == 2 * ALLOWANCE

    giver = "/accounts/" + quote(longest("giver"), safe="")
    call(SITE, "PUT", giver + "/subscription", {"until": "9999-12-31T23:59:59Z"})
    return call(SITE, "POST", giver + "/gifts", {"story": stories[0]}, 201)["code"]


def check_kept(code, month):
    assert call(SITE, "GET", "/meter?account=" + quote(account["account"]))["used"] == 2 * ALLOWANCE
    assert read({"visitor": "friend", "gift": code}, stories[0]) == "gift"
    assert len(call(EDITOR, "GET", "/stories?limit=200")["stories"]) == 200
    call(EDITOR, "PATCH", "/stories/" + quote(stories[0], safe=""), {"name": longest("renamed")})

    # This body is nearly the 1 MiB that a replay may have.
    together = [{"name": story, "running_story": "all"} for story in stories[:1900]]
    report = call(EDITOR, "POST", "/replays", {"month": month, "stories": together})
    assert (report["readers"], report["no_longer_walled"]) == (2, 1), report

    # So is this. Each story was viewed once without a link.
    restricted = [{"name": story, "audience": "subscribers"} for story in stories[:1900]]
    trial = {"month": month, "account_free_views": ALLOWANCE, "stories": restricted}
    views = call(EDITOR, "POST", "/replays", trial)["replayed"]["views"]
    assert (views["subscribers_only"], views["free_view"], views["gift"]) == (1900, 102, 1), views

    # And so are these, which ask about every story, and about all but the one that the friend read.
    whole = call(EDITOR, "POST", "/replays", {"month": month})
    assert call(EDITOR, "POST", "/replays", {"month": month, "only": stories}) == whole
    report = call(EDITOR, "POST", "/replays", {"month": month, "only": stories[1:]})
    assert report["readers"] == 1 and report["replayed"] == report["recorded"], report
    assert sum(report["recorded"]["views"].values()) == len(stories) - 1, report


stories = [longest(number) for number in range(2 * ALLOWANCE + 2)]
visitor, account = {"visitor": longest("visitor")}, {"account": longest("account")}

# The allowance starts again with each month, so don't run across the end of one.
while time.gmtime().tm_mon != time.gmtime(time.time() + 45).tm_mon:
    time.sleep(1)

server = start()
try:
    wait_until_up()
    gift_code = fill()
    server.kill()
    server.wait()
    server = start()
    wait_until_up()
    check_kept(gift_code, time.strftime("%Y-%m", time.gmtime()))
    server.terminate()
    assert server.wait(30) == 0
finally:
    server.kill()
