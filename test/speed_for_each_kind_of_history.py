#!/usr/bin/env python3
"""The account "heavy" comes by a large history in each way that there is, and nothing crawls."""
from service import EDITOR, call, connect, post_all, serving, subscribe, wait_out_a_months_end
from timing import Turns, replay_within, within

SIZE = 6_000
ALLOWANCE = 1_000
TIMED = 60
STORIES = [f"s{number}" for number in range(SIZE)]


def alone(number):
    return None


def in_two(number):
    return f"r{number % 2}"


def in_its_own(number):
    return f"r{number}"


def add_stories(place, **fields):
    stories = [{"name": name, "running_story": place(at)} for at, name in enumerate(STORIES)]
    post_all("/stories", [story | fields for story in stories], EDITOR)


def by_subscribing(place):
    add_stories(place)
    call(connect(), "POST", "/views", {"account": "heavy", "story": STORIES[0]})
    subscribe("heavy")
    post_all("/views", [{"account": "heavy", "story": story} for story in STORIES])


def by_many_browsers(place):
    add_stories(place)
    views = [{"visitor": f"v{at // 10}", "story": story} for at, story in enumerate(STORIES)]
    post_all("/views", views)
    post_all("/sign-ins", [{"visitor": it["visitor"], "account": "heavy"} for it in views[::10]])


def by_one_browser_that_keeps_signing_in(place):
    add_stories(place, emergency={})
    connection = connect()
    for at, story in enumerate(STORIES):
        call(connection, "POST", "/views", {"visitor": "v", "story": story})
        if at % 10 == 9:
            call(connection, "POST", "/sign-ins", {"visitor": "v", "account": "heavy"})


def by_gifts(place):
    add_stories(place)
    connection = connect()
    for at, story in enumerate(STORIES):
        giver = f"giver-{at // ALLOWANCE}"
        if at % ALLOWANCE == 0:
            subscribe(giver)
        code = call(connection, "POST", f"/accounts/{giver}/gifts", {"story": story})["code"]
        call(connection, "POST", "/views", {"account": "heavy", "story": story, "gift": code})


def by_reading_what_is_then_regrouped(place):
    add_stories(place)
    connection = connect()
    call(connection, "POST", "/views", {"account": "heavy", "story": STORIES[0]})
    subscribe("heavy")
    for at, story in enumerate(STORIES[1:], 1):
        call(connection, "POST", "/views", {"account": "heavy", "story": story})
        if at % 2 == 1:
            call(connection, "PATCH", f"/stories/{story}", {"running_story": "spare"}, EDITOR)


def check_sign_in(server):
    """The visitor has spent the largest allowance, each view on a running story of its own."""
    paid = [f"paid-{number}" for number in range(ALLOWANCE)]
    post_all("/running-stories", [{"name": name} for name in paid], EDITOR)
    post_all("/stories", [{"name": name, "running_story": name} for name in paid], EDITOR)
    post_all("/views", [{"visitor": "payer", "story": name} for name in paid])
    used = call(connect(), "GET", "/meter?account=heavy")["used"]
    with within(0.3, server, "the sign-in"):
        meter = call(connect(), "POST", "/sign-ins", {"visitor": "payer", "account": "heavy"})
    assert meter["used"] == used + ALLOWANCE


def check_views():
    """Each kind of view, against a new account's."""
    connection = connect()
    turns = Turns("heavy", "light")

    def new_gift(story):
        return call(connection, "POST", "/accounts/sue/gifts", {"story": story})["code"]

    for account in ["heavy", "light", "sue"]:
        subscribe(account)
    for turn in range(TIMED):
        for account in ["heavy", "light"]:
            call(connection, "POST", "/sign-ins", {"visitor": f"late-{turn}", "account": account})
        for running in [None, "r0", "r1"]:
            turns.read_new_story(f"{running}-{turn}", running)

    call(connection, "PATCH", "/policy", {"free_views": 0}, EDITOR)
    for account in ["heavy", "light"]:
        call(connection, "DELETE", f"/accounts/{account}/subscription")
    for turn in range(TIMED):
        name = f"given-{turn}"
        call(connection, "POST", "/running-stories", {"name": name}, EDITOR)
        call(connection, "POST", "/stories", {"name": name, "running_story": name}, EDITOR)
        for reason in ["wall", "gift", "earlier_unlock"]:
            turns.read(reason, name, reason, new_gift if reason == "gift" else None)

    turns.check_ratio_under(3)


for come_by, place in [
    (by_subscribing, in_two),
    (by_many_browsers, alone),
    (by_many_browsers, in_its_own),
    (by_one_browser_that_keeps_signing_in, in_two),
    (by_gifts, in_its_own),
    (by_reading_what_is_then_regrouped, in_two),
]:
    title = f"{come_by.__name__}-{place.__name__}"
    print(title, flush=True)
    wait_out_a_months_end()
    with serving(title) as server:
        policy = {"free_views": ALLOWANCE, "gifts_per_month": ALLOWANCE}
        call(connect(), "PATCH", "/policy", policy, EDITOR)
        names = {place(number) for number in range(SIZE)} - {None} | {"r0", "r1", "spare"}
        post_all("/running-stories", [{"name": name} for name in names], EDITOR)
        come_by(place)
        check_sign_in(server)
        check_views()
        replay_within(0.2, server)
