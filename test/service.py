"""What the scripts share, to run the built program and call it."""
import contextlib
import http.client
import json
import os
import subprocess
import time

EDITOR, SITE = "editor-token-0123456789", "site-token-0123456789"


def connect():
    return http.client.HTTPConnection("127.0.0.1", int(os.environ["PORT"]), timeout=60)


def send(connection, method, path, body=None, token=SITE):
    headers = {"authorization": f"Bearer {token}", "content-type": "application/json"}
    connection.request(method, path, body and json.dumps(body).encode(), headers)
    reply = connection.getresponse()
    return reply.status, reply.read()


def wait_until_up():
    for _ in range(300):
        try:
            return connect().connect()
        except ConnectionError:
            time.sleep(0.1)
    raise AssertionError("the server didn't start")


@contextlib.contextmanager
def serving(data):
    settings = {"EDITOR_TOKENS": f"eve:{EDITOR}", "SITE_TOKENS": f"web:{SITE}", "DATA": data}
    with open("server.log", "a") as log:
        server = subprocess.Popen([os.environ["PROGRAM"]], env=os.environ | settings, stderr=log)
    try:
        wait_until_up()
        yield server
    finally:
        server.kill()
        server.wait()
