#!/usr/bin/env python3
"""Runs out of memory in two ways. Only the one that refuses a write fails the health check."""
import http.client
import json
import os
import subprocess
import time
from concurrent.futures import ThreadPoolExecutor

EDITOR, SITE = "editor-token-0123456789", "site-token-0123456789"
BATCH, MOST_BATCHES = 2_000, 100


def status_of(token, method, path, body=None):
    connection = http.client.HTTPConnection("127.0.0.1", int(os.environ["PORT"]), timeout=60)
    try:
        headers = {"authorization": f"Bearer {token}", "content-type": "application/json"}
        connection.request(method, path, body and json.dumps(body).encode(), headers)
        return connection.getresponse().status
    finally:
        connection.close()


def health():
    time.sleep(1)  # The server reuses its last answer for a moment.
    return status_of(SITE, "GET", "/healthz")


def wait_until_up():
    for _ in range(300):
        try:
            return status_of(SITE, "GET", "/healthz")
        except ConnectionError:
            time.sleep(0.1)
    raise AssertionError("the server didn't start")


def post_batch(token, path, batch, body_of):
    names = [f"{batch}-{number}".ljust(500, "x") for number in range(BATCH)]
    with ThreadPoolExecutor(8) as pool:
        return set(pool.map(lambda name: status_of(token, "POST", path, body_of(name)), names))


def outgrow_a_replay():
    for batch in range(MOST_BATCHES):
        assert post_batch(SITE, "/views", batch, lambda name: {"visitor": name, "story": "a"}) == {200}
        if status_of(EDITOR, "POST", "/replays", {"month": time.strftime("%Y-%m", time.gmtime())}) == 507:
            return
    raise AssertionError("no replay ran out of memory")


def fill_the_store():
    for batch in range(MOST_BATCHES):
        if 507 in post_batch(EDITOR, "/stories", batch, lambda name: {"name": name}):
            return
    raise AssertionError("the store didn't run out of memory")


settings = {
    "EDITOR_TOKENS": f"eve:{EDITOR}",
    "SITE_TOKENS": f"web:{SITE}",
    "DATA": "data",
    "STET_MEMORY": "64M",
}
with open("server.log", "a") as log:
    server = subprocess.Popen([os.environ["PROGRAM"]], env=os.environ | settings, stderr=log)
try:
    wait_until_up()
    assert status_of(EDITOR, "POST", "/stories", {"name": "a"}) == 201
    outgrow_a_replay()
    assert health() == 200
    fill_the_store()
    assert health() == 503
finally:
    server.kill()
