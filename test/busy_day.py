#!/usr/bin/env python3
"""The whole site is one caller, so a limit that's meant for one person would shut out every reader."""
import http.client
import json
import multiprocessing
import os
import subprocess
import time

EDITOR, SITE = "editor-token-0123456789", "site-token-0123456789"
VIEWS = 110_000  # By default, the store lets a caller have 100,000 idempotency keys a day.
CONNECTIONS = 32


def connect():
    return http.client.HTTPConnection("127.0.0.1", int(os.environ["PORT"]), timeout=60)


def write(connection, key, method, path, body, token=SITE):
    headers = {
        "authorization": f"Bearer {token}",
        "content-type": "application/json",
        "idempotency-key": key,
    }
    connection.request(method, path, body and json.dumps(body).encode(), headers)
    reply = connection.getresponse()
    text = reply.read()
    assert reply.status < 300, (key, method, path, reply.status, text)
    return text and json.loads(text)


def wait_until_up():
    for _ in range(300):
        try:
            return connect().connect()
        except ConnectionError:
            time.sleep(0.1)
    raise AssertionError("the server didn't start")


def send_views(first):
    connection = connect()
    for number in range(first, VIEWS, CONNECTIONS):
        view = {"visitor": f"v{number}", "story": "news"}
        assert write(connection, f"view-{number}", "POST", "/views", view)["reason"] == "free_view"


def check_every_write():
    """Each of the site's writes still works, and a retry still gets the first reply."""
    connection = connect()
    for number, request in enumerate([
        ("POST", "/views", {"visitor": "phone", "story": "news"}),
        ("POST", "/sign-ins", {"visitor": "phone", "account": "ann"}),
        ("PUT", "/accounts/ann/subscription", {"until": "9999-01-01T00:00:00Z"}),
        ("POST", "/accounts/ann/gifts", {"story": "news"}),
        ("DELETE", "/accounts/ann/subscription", None),
    ]):
        first = write(connection, f"late-{number}", *request)
        assert write(connection, f"late-{number}", *request) == first, request


settings = {"EDITOR_TOKENS": f"eve:{EDITOR}", "SITE_TOKENS": f"web:{SITE}", "DATA": "data"}
with open("server.log", "a") as log:
    server = subprocess.Popen([os.environ["PROGRAM"]], env=os.environ | settings, stderr=log)
try:
    wait_until_up()
    write(connect(), "add", "POST", "/stories", {"name": "news"}, EDITOR)
    with multiprocessing.get_context("fork").Pool(CONNECTIONS) as pool:
        pool.map(send_views, range(CONNECTIONS))
    check_every_write()
finally:
    server.kill()
