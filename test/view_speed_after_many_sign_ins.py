#!/usr/bin/env python3
"""4,000 visitors spend their free views and sign in to one account, whose views stay quick."""
from service import EDITOR, call, connect, post_all, serving, subscribe, wait_out_a_months_end
from timing import Turns

stories = [f"s{number}" for number in range(20_000)]
views = [{"visitor": f"v{at // 5}", "story": story} for at, story in enumerate(stories)]


def check_speed(run):
    turns = Turns("uni", "new")
    for running in [None, "r"]:
        for number in range(200):
            turns.read_new_story(f"{run}-{running}-{number}", running)
    turns.check_ratio_under(2)


wait_out_a_months_end()
with serving("data"):
    call(connect(), "POST", "/running-stories", {"name": "r"}, EDITOR)
    post_all("/stories", [{"name": name} for name in stories + ["unread"]], EDITOR)
    for account in ["uni", "new"]:
        subscribe(account)
    post_all("/views", views)
    post_all("/sign-ins", [{"visitor": view["visitor"], "account": "uni"} for view in views[::5]])
    check_speed("first")

with serving("data"):
    meter = call(connect(), "GET", "/meter?account=uni")
    assert (meter["used"], meter["remaining"]) == (20_000, 0)
    check_speed("restarted")
    call(connect(), "DELETE", "/accounts/uni/subscription")
    for story, reason in [(stories[12_345], "earlier_unlock"), ("unread", "wall")]:
        view = {"account": "uni", "story": story}
        assert call(connect(), "POST", "/views", view)["reason"] == reason
