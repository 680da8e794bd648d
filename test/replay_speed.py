#!/usr/bin/env python3
"""One reader asks for all of two large running stories, with one unlocked, and is replayed."""
from service import EDITOR, call, connect, post_all, serving, subscribe, wait_out_a_months_end
from timing import replay_within


def add_stories(count):
    post_all("/running-stories", [{"name": "r0"}, {"name": "r1"}], EDITOR)
    stories = [{"name": f"s{number}", "running_story": f"r{number % 2}"} for number in range(count)]
    post_all("/stories", [{"name": "lead", "running_story": "r0"}] + stories, EDITOR)
    return [story["name"] for story in stories]


def views_of(report):
    return {reason: count for reason, count in report["replayed"]["views"].items() if count}


wait_out_a_months_end()
with serving("subscriber") as server:
    names = add_stories(40_000)
    call(connect(), "POST", "/views", {"account": "heavy", "story": "lead"})
    subscribe("heavy")
    post_all("/views", [{"account": "heavy", "story": name} for name in names])
    report = replay_within(1, server)
    assert (report["readers"], views_of(report)) == (1, {"free_view": 1, "subscription": 40_000})
    assert views_of(replay_within(1, server, only=["lead"])) == {"free_view": 1}

with serving("visitor") as server:
    names = add_stories(20_000)
    call(connect(), "PATCH", "/policy", {"free_views": 1}, EDITOR)
    call(connect(), "POST", "/views", {"visitor": "v", "story": "lead"})
    post_all("/views", [{"visitor": "v", "story": name} for name in names])
    report = replay_within(0.3, server)
    assert views_of(report) == {"free_view": 1, "earlier_unlock": 10_000, "wall": 10_000}
    assert report["replayed"]["readers_walled"] == 1
