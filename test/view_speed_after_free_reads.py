#!/usr/bin/env python3
"""A subscriber's 20,000th story is decided about as quickly as a first, however they're grouped."""
from service import EDITOR, call, connect, post_all, serving, subscribe, this_month
from service import wait_out_a_months_end
from timing import Turns

STORIES = 20_000
TIMED = 200


def check_speed(running):
    turns = Turns("heavy", "light")
    for number in range(TIMED):
        turns.read_new_story(f"late-{running}-{number}", running)
    turns.check_ratio_under(3)


def check_sign_in():
    """One sign-in takes on all that a visitor read in an emergency, and keeps the unlocked half."""
    connection = connect()
    post_all("/views", [{"visitor": "phone", "story": story["name"]} for story in stories])
    call(connection, "POST", "/views", {"account": "ann", "story": "lead"})
    assert call(connection, "POST", "/sign-ins", {"visitor": "phone", "account": "ann"})["used"] == 1
    for story, reason in [(stories[-2], "earlier_unlock"), (stories[-1], "free_view")]:
        split = {"emergency": None, "running_story": None}
        call(connection, "PATCH", "/stories/" + story["name"], split, EDITOR)
        view = {"account": "ann", "story": story["name"]}
        assert call(connection, "POST", "/views", view)["reason"] == reason


def check_refusals():
    """A refusal saves no scan, so it mustn't need one: not even after a sign-in drops them all."""
    connection = connect()
    probe = {"name": "probe", "running_story": "unlocked", "audience": "subscribers"}
    call(connection, "POST", "/stories", probe, EDITOR)
    call(connection, "POST", "/sign-ins", {"visitor": "phone", "account": "ann"})
    turns = Turns("ann", "newcomer")
    for _ in range(TIMED):
        turns.read("a refusal", "probe", "subscribers_only")
    turns.check_ratio_under(3)


def set_up():
    connection = connect()
    for name in ["unlocked", "locked"]:
        call(connection, "POST", "/running-stories", {"name": name}, EDITOR)
    call(connection, "POST", "/stories", {"name": "lead", "running_story": "unlocked"}, EDITOR)
    post_all("/stories", stories, EDITOR)
    for account in ["heavy", "light"]:
        call(connection, "POST", "/views", {"account": account, "story": "lead"})
        subscribe(account)
    post_all("/views", [{"account": "heavy", "story": story["name"]} for story in stories])


stories = [
    {"name": f"s{number}", "running_story": ["unlocked", "locked"][number % 2], "emergency": {}}
    for number in range(STORIES)
]

wait_out_a_months_end()
with serving("data"):
    set_up()
    for running in [None, "unlocked", "locked"]:
        check_speed(running)
    check_sign_in()
    check_refusals()
    report = call(connect(), "POST", "/replays", {"month": this_month()}, EDITOR)
    assert report["replayed"] == report["recorded"], report
