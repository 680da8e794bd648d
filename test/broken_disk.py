#!/usr/bin/env python3
"""Breaks the real data folder, and sees that the health check says so."""
import os
import pathlib
import shutil

from service import EDITOR, SITE, health, post_all, serving, status_of

BATCH, MOST_BATCHES = 2_000, 100


def view(token=SITE, **fields):
    return status_of("POST", "/views", {"visitor": "v", "story": "a"} | fields, token)


def visitors(batch):
    return [f"{batch}-{number}".ljust(500, "x") for number in range(BATCH)]


def table_files(data):
    return list(pathlib.Path(data, "store").glob("*.table"))


def view_until_a_table_has_a_file(data):
    for batch in range(MOST_BATCHES):
        post_all("/views", [{"visitor": visitor, "story": "a"} for visitor in visitors(batch)])
        if table_files(data):
            return
    raise AssertionError("the store wrote no table")


def damage(path):
    contents = bytearray(path.read_bytes())
    for at in range(0, len(contents), 512):
        contents[at] ^= 1
    with open(path, "r+b") as file:
        file.write(contents)


with serving("replaced"):
    assert status_of("POST", "/stories", {"name": "a"}, EDITOR) == 201
    refusals = [view(visitor=""), view(EDITOR), view(story="b"), view(gift="x" * 70_000)]
    assert refusals == [400, 401, 404, 413]
    assert health() == 200
    os.rename("replaced", "moved")
    shutil.copytree("moved", "replaced")
    assert view() == 503
    assert health() == 503

with serving("damaged") as server:
    assert status_of("POST", "/stories", {"name": "a"}, EDITOR) == 201
    view_until_a_table_has_a_file("damaged")
    assert health() == 200
    server.terminate()
    server.wait()

# A restart empties the store's cache. It may refuse to start on a damaged file, so that comes after.
with serving("damaged"):
    for table in table_files("damaged"):
        damage(table)
    assert any(view(visitor=visitor) == 500 for visitor in visitors(0))
    assert health() == 503
