#!/usr/bin/env python3
"""Breaks the real data folder, and sees that the health check says so."""
import os
import shutil
import time

from service import EDITOR, SITE, connect, send, serving


def status_of(method, path, body=None, token=SITE):
    return send(connect(), method, path, body, token)[0]


def view(token=SITE, **fields):
    return status_of("POST", "/views", {"visitor": "v", "story": "a"} | fields, token)


def health():
    time.sleep(1)  # The server reuses its last answer for a moment.
    return status_of("GET", "/healthz")


with serving("replaced"):
    assert status_of("POST", "/stories", {"name": "a"}, EDITOR) == 201
    refusals = [view(visitor=""), view(EDITOR), view(story="b"), view(gift="x" * 70_000)]
    assert refusals == [400, 401, 404, 413]
    assert health() == 200
    os.rename("replaced", "moved")
    shutil.copytree("moved", "replaced")
    assert view() == 503
    assert health() == 503
