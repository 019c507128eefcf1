# What the scripts in test/ and slow/ share: running the built server, and calling it.
import http.client
import json
import os
import socket
import subprocess
import time
from contextlib import contextmanager
from datetime import date, timedelta
from pathlib import Path

PORT = int(os.environ["PORT"])
TOKEN = "the-owners-token-for-tests"

# The most hives or boxes, and the most drums, that one record may name.
BATCH, DRUMS = 2000, 500


@contextmanager
def running_server():
    log = Path(os.environ.get("DATA", "."), "server.log")
    server = subprocess.Popen([os.environ["PROGRAM"]], env={**os.environ, "OWNER_TOKEN": TOKEN}, stderr=log.open("w"))
    try:
        while not is_listening():
            assert server.poll() is None, "the server didn't start: " + log.read_text()
            time.sleep(0.05)
        yield
    finally:
        server.terminate()
        server.wait()


def is_listening():
    try:
        socket.create_connection(("127.0.0.1", PORT)).close()
        return True
    except ConnectionRefusedError:
        return False


def send(token, method, path, **body):
    headers = {"Content-Type": "application/json", "Authorization": f"Bearer {token}"}
    connection = http.client.HTTPConnection("127.0.0.1", PORT, timeout=600)
    connection.request(method, path, json.dumps(body) if body else None, headers)
    response = connection.getresponse()
    text = response.read()
    connection.close()
    return response.status, json.loads(text) if text else None


def call(method, path, **body):
    status, reply = send(TOKEN, method, path, **body)
    assert status < 300, (method, path, status, reply)
    return reply


def add_crew():
    account = call("POST", "/accounts", name="ann", role="crew")["id"]
    return call("POST", f"/accounts/{account}/token")["token"]


def timed_write(token, method, path, **body):
    """Returns the error's code if there is one, and otherwise the status."""
    began = time.monotonic()
    status, reply = send(token, method, path, **body)
    print(f"{time.monotonic() - began:.2f} s  {method} {path} {status}")
    return (reply or {}).get("code", status)


def timed_post(token, path, **body):
    return timed_write(token, "POST", path, **body)


def timed_delete(token, path):
    return timed_write(token, "DELETE", path)


def record(token, collection, **body):
    """Returns the new record's path."""
    status, reply = send(token, "POST", collection, **body)
    assert status == 201, (collection, status, reply)
    return f"{collection}/{reply['id']}"


def timed_get(path):
    began = time.monotonic()
    reply = call("GET", path)
    print(f"{time.monotonic() - began:.2f} s  GET {path}")
    return reply


def day(number):
    return f"{date(2024, 1, 1) + timedelta(number)}T00:00:00Z"


def tags(prefix, count):
    return [f"{prefix}-{number}".rjust(40, "x") for number in range(count)]


def taken_off(boxes):
    return [{"box": box, "hive": None} for box in boxes]
