"""How the scripts about speed take their times, so that a busy machine doesn't fail them."""
import contextlib
import os
import time
from collections import defaultdict
from statistics import median

from service import EDITOR, call, connect, this_month


def cpu_seconds(server):
    with open(f"/proc/{server.pid}/stat") as stat:
        user, system = stat.read().rpartition(")")[2].split()[11:13]
    return (int(user) + int(system)) / os.sysconf("SC_CLK_TCK")


@contextlib.contextmanager
def within(seconds, server, what):
    """Goes by the server's CPU time, which other work on the machine hardly changes."""
    began = cpu_seconds(server)
    yield
    took = cpu_seconds(server) - began
    assert took <= seconds, f"{what} took {took:.2f} s, and may take {seconds:.2f} s"


def replay_within(seconds, server, **fields):
    """Takes the best of three, since the store may be tidying its files meanwhile."""
    body = {"month": this_month()} | fields
    took = float("inf")
    for _ in range(3):
        began = cpu_seconds(server)
        report = call(connect(), "POST", "/replays", body, EDITOR)
        took = min(took, cpu_seconds(server) - began)
    assert took <= seconds, f"the replay took {took:.2f} s, and may take {seconds:.2f} s"
    assert report["replayed"] == report["recorded"], report
    return report


class Turns:
    """Times the same views by a heavy account and a light one, which take turns."""

    def __init__(self, heavy, light):
        self.connection = connect()
        self.took = defaultdict(lambda: {heavy: [], light: []})

    def read(self, kind, story, reason, new_gift=None):
        for account, times in self.took[kind].items():
            view = {"account": account, "story": story}
            if new_gift:
                view["gift"] = new_gift(story)
            began = time.perf_counter()
            reply = call(self.connection, "POST", "/views", view)
            times.append(time.perf_counter() - began)
            assert reply["reason"] == reason, reply

    def read_new_story(self, name, running):
        """Editors add the story, and both accounts then read it as subscribers."""
        call(self.connection, "POST", "/stories", {"name": name, "running_story": running}, EDITOR)
        self.read(f"a story in {running}", name, "subscription")

    def check_ratio_under(self, most):
        """Compares the two accounts' median times, for each kind of view."""
        for kind, times in self.took.items():
            heavy, light = map(median, times.values())
            assert heavy / light < most, f"{kind} took {heavy / light:.1f} times as long"
