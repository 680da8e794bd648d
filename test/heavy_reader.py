#!/usr/bin/env python3
"""A subscriber's 20,000th story is decided about as quickly as a first, however they're grouped."""
import statistics
import time

from service import EDITOR, call, connect, post_all, seconds_to_read, serving, wait_out_a_months_end

STORIES = 20_000
TIMED = 200


def check_speed(running):
    """Editors add each story just before it's read. Taking turns evens out a busy machine."""
    connection = connect()
    heavy, light = [], []
    for number in range(TIMED):
        name = f"late-{running}-{number}"
        call(connection, "POST", "/stories", {"name": name, "running_story": running}, EDITOR)
        heavy.append(seconds_to_read(connection, "heavy", name))
        light.append(seconds_to_read(connection, "light", name))
    ratio = statistics.median(heavy) / statistics.median(light)
    assert ratio < 3, f"a story in {running} took {ratio:.1f} times as long"


def check_sign_in():
    """One sign-in takes on all that a visitor read in an emergency, and keeps the unlocked half."""
    connection = connect()
    post_all("/views", [{"visitor": "phone", "story": story["name"]} for story in stories])
    call(connection, "POST", "/views", {"account": "ann", "story": "lead"})
    assert call(connection, "POST", "/sign-ins", {"visitor": "phone", "account": "ann"})["used"] == 1
    for story, reason in [(stories[-2], "earlier_unlock"), (stories[-1], "free_view")]:
        split = {"emergency": None, "running_story": None}
        call(connection, "PATCH", "/stories/" + story["name"], split, EDITOR)
        view = {"account": "ann", "story": story["name"]}
        assert call(connection, "POST", "/views", view)["reason"] == reason


def check_refusals():
    """A refusal saves no scan, so it mustn't need one: not even after a sign-in drops them all."""
    connection = connect()
    probe = {"name": "probe", "running_story": "unlocked", "audience": "subscribers"}
    call(connection, "POST", "/stories", probe, EDITOR)
    call(connection, "POST", "/sign-ins", {"visitor": "phone", "account": "ann"})
    heavy, light = [], []
    for _ in range(TIMED):
        heavy.append(seconds_to_read(connection, "ann", "probe", "subscribers_only"))
        light.append(seconds_to_read(connection, "newcomer", "probe", "subscribers_only"))
    ratio = statistics.median(heavy) / statistics.median(light)
    assert ratio < 3, f"a refusal took {ratio:.1f} times as long"


def set_up():
    connection = connect()
    for name in ["unlocked", "locked"]:
        call(connection, "POST", "/running-stories", {"name": name}, EDITOR)
    call(connection, "POST", "/stories", {"name": "lead", "running_story": "unlocked"}, EDITOR)
    post_all("/stories", stories, EDITOR)
    for account in ["heavy", "light"]:
        call(connection, "POST", "/views", {"account": account, "story": "lead"})
        call(connection, "PUT", f"/accounts/{account}/subscription", {"until": "9999-01-01T00:00:00Z"})
    post_all("/views", [{"account": "heavy", "story": story["name"]} for story in stories])


stories = [
    {"name": f"s{number}", "running_story": ["unlocked", "locked"][number % 2], "emergency": {}}
    for number in range(STORIES)
]

wait_out_a_months_end()
with serving("data"):
    set_up()
    for running in [None, "unlocked", "locked"]:
        check_speed(running)
    check_sign_in()
    check_refusals()
    report = call(connect(), "POST", "/replays", {"month": time.strftime("%Y-%m", time.gmtime())}, EDITOR)
    assert report["replayed"] == report["recorded"], report
