#!/usr/bin/env python3
"""Runs out of memory in two ways. Only the one that refuses a write fails the health check."""
from concurrent.futures import ThreadPoolExecutor

from service import EDITOR, SITE, health, serving, status_of, this_month

BATCH, MOST_BATCHES = 2_000, 100


def post_batch(token, path, batch, body_of):
    names = [f"{batch}-{number}".ljust(500, "x") for number in range(BATCH)]
    with ThreadPoolExecutor(8) as pool:
        return set(pool.map(lambda name: status_of("POST", path, body_of(name), token), names))


def outgrow_a_replay():
    for batch in range(MOST_BATCHES):
        assert post_batch(SITE, "/views", batch, lambda name: {"visitor": name, "story": "a"}) == {200}
        if status_of("POST", "/replays", {"month": this_month()}, EDITOR) == 507:
            return
    raise AssertionError("no replay ran out of memory")


def fill_the_store():
    for batch in range(MOST_BATCHES):
        if 507 in post_batch(EDITOR, "/stories", batch, lambda name: {"name": name}):
            return
    raise AssertionError("the store didn't run out of memory")


with serving("data", STET_MEMORY="64M"):
    assert status_of("POST", "/stories", {"name": "a"}, EDITOR) == 201
    outgrow_a_replay()
    assert health() == 200
    fill_the_store()
    assert health() == 503
