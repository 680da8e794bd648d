#!/usr/bin/env python3
"""The whole site is one caller, so a limit that's meant for one person would shut out every reader."""
import multiprocessing

from service import EDITOR, call, connect, serving

VIEWS = 110_000  # By default, the store lets a caller have 100,000 idempotency keys a day.
CONNECTIONS = 32


def send_views(first):
    connection = connect()
    for number in range(first, VIEWS, CONNECTIONS):
        view = {"visitor": f"v{number}", "story": "news"}
        reply = call(connection, "POST", "/views", view, key=f"view-{number}")
        assert reply["reason"] == "free_view"


def check_every_write():
    """Each of the site's writes still works, and a retry still gets the first reply."""
    connection = connect()
    for number, request in enumerate([
        ("POST", "/views", {"visitor": "phone", "story": "news"}),
        ("POST", "/sign-ins", {"visitor": "phone", "account": "ann"}),
        ("PUT", "/accounts/ann/subscription", {"until": "9999-01-01T00:00:00Z"}),
        ("POST", "/accounts/ann/gifts", {"story": "news"}),
        ("DELETE", "/accounts/ann/subscription", None),
    ]):
        first = call(connection, *request, key=f"late-{number}")
        assert call(connection, *request, key=f"late-{number}") == first, request


with serving("data"):
    call(connect(), "POST", "/stories", {"name": "news"}, EDITOR, key="add")
    with multiprocessing.get_context("fork").Pool(CONNECTIONS) as pool:
        pool.map(send_views, range(CONNECTIONS))
    check_every_write()
