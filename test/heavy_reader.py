#!/usr/bin/env python3
"""A subscriber's 20,000th story is decided about as quickly as a first, however they're grouped."""
import http.client
import json
import multiprocessing
import os
import statistics
import subprocess
import time

EDITOR, SITE = "editor-token-0123456789", "site-token-0123456789"
STORIES = 20_000
TIMED = 200
CONNECTIONS = 16


def connect():
    return http.client.HTTPConnection("127.0.0.1", int(os.environ["PORT"]), timeout=60)


def call(connection, method, path, body, token=SITE):
    headers = {"authorization": f"Bearer {token}", "content-type": "application/json"}
    connection.request(method, path, body and json.dumps(body).encode(), headers)
    reply = connection.getresponse()
    text = reply.read()
    assert reply.status < 300, (method, path, body, reply.status, text)
    return text and json.loads(text)


def post_each(path, bodies, token):
    connection = connect()
    for body in bodies:
        call(connection, "POST", path, body, token)


def post_all(path, bodies, token=SITE):
    with multiprocessing.get_context("fork").Pool(CONNECTIONS) as pool:
        pool.starmap(post_each, [(path, bodies[i::CONNECTIONS], token) for i in range(CONNECTIONS)])


def wait_until_up():
    for _ in range(300):
        try:
            return connect().connect()
        except ConnectionError:
            time.sleep(0.1)
    raise AssertionError("the server didn't start")


def seconds_to_read(connection, account, story, reason="subscription"):
    began = time.perf_counter()
    reply = call(connection, "POST", "/views", {"account": account, "story": story})
    assert reply["reason"] == reason, reply
    return time.perf_counter() - began


def check_speed(running):
    """Editors add each story just before it's read. Taking turns evens out a busy machine."""
    connection = connect()
    heavy, light = [], []
    for number in range(TIMED):
        name = f"late-{running}-{number}"
        call(connection, "POST", "/stories", {"name": name, "running_story": running}, EDITOR)
        heavy.append(seconds_to_read(connection, "heavy", name))
        light.append(seconds_to_read(connection, "light", name))
    ratio = statistics.median(heavy) / statistics.median(light)
    assert ratio < 3, f"a story in {running} took {ratio:.1f} times as long"


def check_sign_in():
    """One sign-in takes on all that a visitor read in an emergency, and keeps the unlocked half."""
    connection = connect()
    post_all("/views", [{"visitor": "phone", "story": story["name"]} for story in stories])
    call(connection, "POST", "/views", {"account": "ann", "story": "lead"})
    assert call(connection, "POST", "/sign-ins", {"visitor": "phone", "account": "ann"})["used"] == 1
    for story, reason in [(stories[-2], "earlier_unlock"), (stories[-1], "free_view")]:
        split = {"emergency": None, "running_story": None}
        call(connection, "PATCH", "/stories/" + story["name"], split, EDITOR)
        view = {"account": "ann", "story": story["name"]}
        assert call(connection, "POST", "/views", view)["reason"] == reason


def check_refusals():
    """A refusal saves no check, so it mustn't need one: not even after a sign-in drops them all."""
    connection = connect()
    probe = {"name": "probe", "running_story": "unlocked", "audience": "subscribers"}
    call(connection, "POST", "/stories", probe, EDITOR)
    call(connection, "POST", "/sign-ins", {"visitor": "phone", "account": "ann"})
    heavy, light = [], []
    for _ in range(TIMED):
        heavy.append(seconds_to_read(connection, "ann", "probe", "subscribers_only"))
        light.append(seconds_to_read(connection, "newcomer", "probe", "subscribers_only"))
    ratio = statistics.median(heavy) / statistics.median(light)
    assert ratio < 3, f"a refusal took {ratio:.1f} times as long"


def set_up():
    connection = connect()
    for name in ["unlocked", "locked"]:
        call(connection, "POST", "/running-stories", {"name": name}, EDITOR)
    call(connection, "POST", "/stories", {"name": "lead", "running_story": "unlocked"}, EDITOR)
    post_all("/stories", stories, EDITOR)
    for account in ["heavy", "light"]:
        call(connection, "POST", "/views", {"account": account, "story": "lead"})
        call(connection, "PUT", f"/accounts/{account}/subscription", {"until": "9999-01-01T00:00:00Z"})
    post_all("/views", [{"account": "heavy", "story": story["name"]} for story in stories])


stories = [
    {"name": f"s{number}", "running_story": ["unlocked", "locked"][number % 2], "emergency": {}}
    for number in range(STORIES)
]

# What was read is forgotten with each month, so don't run across the end of one.
while time.gmtime().tm_mon != time.gmtime(time.time() + 60).tm_mon:
    time.sleep(1)

settings = {"EDITOR_TOKENS": f"eve:{EDITOR}", "SITE_TOKENS": f"web:{SITE}", "DATA": "data"}
with open("server.log", "a") as log:
    server = subprocess.Popen([os.environ["PROGRAM"]], env=os.environ | settings, stderr=log)
try:
    wait_until_up()
    set_up()
    for running in [None, "unlocked", "locked"]:
        check_speed(running)
    check_sign_in()
    check_refusals()
    report = call(connect(), "POST", "/replays", {"month": time.strftime("%Y-%m", time.gmtime())}, EDITOR)
    assert report["replayed"] == report["recorded"], report
finally:
    server.kill()
