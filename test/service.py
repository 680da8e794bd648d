"""What the scripts share, to run the built program and call it."""
import contextlib
import http.client
import json
import multiprocessing
import os
import subprocess
import time

EDITOR, SITE = "editor-token-0123456789", "site-token-0123456789"
CONNECTIONS = 16


def connect():
    return http.client.HTTPConnection("127.0.0.1", int(os.environ["PORT"]), timeout=60)


def send(connection, method, path, body=None, token=SITE):
    headers = {"authorization": f"Bearer {token}", "content-type": "application/json"}
    connection.request(method, path, body and json.dumps(body).encode(), headers)
    reply = connection.getresponse()
    return reply.status, reply.read()


def call(connection, method, path, body=None, token=SITE):
    status, text = send(connection, method, path, body, token)
    assert status < 300, (method, path, body, status, text)
    return text and json.loads(text)


def post_each(path, bodies, token):
    connection = connect()
    for body in bodies:
        call(connection, "POST", path, body, token)


def post_all(path, bodies, token=SITE):
    with multiprocessing.get_context("fork").Pool(CONNECTIONS) as pool:
        pool.starmap(post_each, [(path, bodies[i::CONNECTIONS], token) for i in range(CONNECTIONS)])


def wait_until_up():
    for _ in range(300):
        try:
            return connect().connect()
        except ConnectionError:
            time.sleep(0.1)
    raise AssertionError("the server didn't start")


@contextlib.contextmanager
def serving(data):
    settings = {"EDITOR_TOKENS": f"eve:{EDITOR}", "SITE_TOKENS": f"web:{SITE}", "DATA": data}
    with open("server.log", "a") as log:
        server = subprocess.Popen([os.environ["PROGRAM"]], env=os.environ | settings, stderr=log)
    try:
        wait_until_up()
        yield server
    finally:
        server.kill()
        server.wait()


def wait_out_a_months_end():
    """What was read is forgotten with each month, so don't run across the end of one."""
    while time.gmtime().tm_mon != time.gmtime(time.time() + 120).tm_mon:
        time.sleep(1)


def cpu_seconds(server):
    with open(f"/proc/{server.pid}/stat") as stat:
        user, system = stat.read().rpartition(")")[2].split()[11:13]
    return (int(user) + int(system)) / os.sysconf("SC_CLK_TCK")


@contextlib.contextmanager
def within(seconds, server, what):
    """Goes by the server's CPU time, which other work on the machine hardly changes."""
    began = cpu_seconds(server)
    yield
    took = cpu_seconds(server) - began
    assert took <= seconds, f"{what} took {took:.2f} s, and may take {seconds:.2f} s"


def replay_within(seconds, server, **fields):
    """Takes the best of three, since the store may be tidying its files meanwhile."""
    body = {"month": time.strftime("%Y-%m", time.gmtime())} | fields
    took = float("inf")
    for _ in range(3):
        began = cpu_seconds(server)
        report = call(connect(), "POST", "/replays", body, EDITOR)
        took = min(took, cpu_seconds(server) - began)
    assert took <= seconds, f"the replay took {took:.2f} s, and may take {seconds:.2f} s"
    assert report["replayed"] == report["recorded"], report
    return report


def seconds_to_read(connection, account, story, reason="subscription", **fields):
    began = time.perf_counter()
    reply = call(connection, "POST", "/views", {"account": account, "story": story} | fields)
    assert reply["reason"] == reason, reply
    return time.perf_counter() - began


def subscribe(account):
    call(connect(), "PUT", f"/accounts/{account}/subscription", {"until": "9999-01-01T00:00:00Z"})
