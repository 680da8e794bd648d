"""What the scripts share, to run the built program and call it."""
import contextlib
import http.client
import json
import multiprocessing
import os
import subprocess
import time

EDITOR, SITE = "editor-token-0123456789", "site-token-0123456789"
CONNECTIONS = 16


def connect():
    return http.client.HTTPConnection("127.0.0.1", int(os.environ["PORT"]), timeout=60)


def send(connection, method, path, body=None, token=SITE, key=None):
    headers = {"authorization": f"Bearer {token}", "content-type": "application/json"}
    if key:
        headers["idempotency-key"] = key
    connection.request(method, path, body and json.dumps(body).encode(), headers)
    reply = connection.getresponse()
    return reply.status, reply.read()


def call(connection, method, path, body=None, token=SITE, key=None, status=None):
    """Returns the reply's JSON. It has to have this status, or else to be a success."""
    got, text = send(connection, method, path, body, token, key)
    assert got == status if status else got < 300, (method, path[:60], str(body)[:200], got, text)
    return text and json.loads(text)


def status_of(method, path, body=None, token=SITE):
    with contextlib.closing(connect()) as connection:
        return send(connection, method, path, body, token)[0]


def health():
    time.sleep(1)  # The server reuses its last answer for a moment.
    return status_of("GET", "/healthz")


def post_each(path, bodies, token):
    connection = connect()
    for body in bodies:
        call(connection, "POST", path, body, token)


def post_all(path, bodies, token=SITE):
    with multiprocessing.get_context("fork").Pool(CONNECTIONS) as pool:
        pool.starmap(post_each, [(path, bodies[i::CONNECTIONS], token) for i in range(CONNECTIONS)])


def wait_until_up():
    for _ in range(300):
        try:
            return connect().connect()
        except ConnectionError:
            time.sleep(0.1)
    raise AssertionError("the server didn't start")


@contextlib.contextmanager
def serving(data, **settings):
    """Runs the server on this folder, and kills it at the end."""
    settings |= {"EDITOR_TOKENS": f"eve:{EDITOR}", "SITE_TOKENS": f"web:{SITE}", "DATA": data}
    with open("server.log", "a") as log:
        server = subprocess.Popen([os.environ["PROGRAM"]], env=os.environ | settings, stderr=log)
    try:
        wait_until_up()
        yield server
    finally:
        server.kill()
        server.wait()


def this_month():
    return time.strftime("%Y-%m", time.gmtime())


def wait_out_a_months_end():
    """What was read is forgotten with each month, so don't run across the end of one."""
    while time.gmtime().tm_mon != time.gmtime(time.time() + 120).tm_mon:
        time.sleep(1)


def subscribe(account):
    call(connect(), "PUT", f"/accounts/{account}/subscription", {"until": "9999-01-01T00:00:00Z"})
