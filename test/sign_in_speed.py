#!/usr/bin/env python3
"""A visitor who paid for 1,000 running stories signs in to an account that read 20,000 stories."""
from concurrent.futures import ThreadPoolExecutor

from service import EDITOR, call, connect, post_all, serving, wait_out_a_months_end
from timing import within

read = [f"read-{number}" for number in range(20_000)]
paid = [f"paid-{number}" for number in range(1_000)]

wait_out_a_months_end()
with serving("data") as server:
    call(connect(), "PATCH", "/policy", {"free_views": 1_000}, EDITOR)
    post_all("/running-stories", [{"name": name} for name in ["long"] + paid], EDITOR)
    post_all("/stories", [{"name": name, "running_story": "long"} for name in read], EDITOR)
    post_all("/stories", [{"name": name, "running_story": name} for name in paid], EDITOR)
    post_all("/views", [{"account": "h", "story": name} for name in read])
    post_all("/views", [{"visitor": "v", "story": name} for name in paid])
    with within(0.5, server, "the sign-in and another's view"), ThreadPoolExecutor() as pool:
        meter = pool.submit(call, connect(), "POST", "/sign-ins", {"visitor": "v", "account": "h"})
        other = pool.submit(call, connect(), "POST", "/views", {"visitor": "w", "story": read[0]})
    assert (meter.result()["used"], meter.result()["remaining"]) == (1_001, 0)
    assert other.result()["reason"] == "free_view"
