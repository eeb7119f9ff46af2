"""Starts the built server and calls it. PROGRAM, PORT and DATABASE_URL come from the test runner."""
import contextlib
import http.client
import json
import os
import socket
import subprocess
import time
from fractions import Fraction

PORT = int(os.environ["PORT"])
OWNER = "the-owner's-token-for-scripts"


@contextlib.contextmanager
def server():
    """Runs the server for the length of the block, and then kills it."""
    process = subprocess.Popen([os.environ["PROGRAM"]], env={**os.environ, "OWNER_TOKEN": OWNER})
    try:
        while True:
            assert process.poll() is None, "the server didn't start"
            with contextlib.suppress(ConnectionRefusedError):
                socket.create_connection(("127.0.0.1", PORT)).close()
                break
            time.sleep(0.05)
        yield process
    finally:
        process.kill()
        process.wait()


def plain(value):
    # Python prints a short decimal's nearest float as that decimal, so nothing is lost.
    return float(value) if isinstance(value, Fraction) else value.isoformat()


def call(method, path, body=None, token=OWNER):
    """Returns the status and the JSON, whose decimals are exact fractions."""
    headers = {"Content-Type": "application/json", "Authorization": f"Bearer {token}"}
    sent = None if body is None else json.dumps(body, default=plain, separators=(",", ":"))
    with contextlib.closing(http.client.HTTPConnection("127.0.0.1", PORT, timeout=60)) as connection:
        connection.request(method, path, sent, headers)
        response = connection.getresponse()
        text = response.read()
    return response.status, json.loads(text, parse_float=Fraction) if text else None


def ok(method, path, body=None, token=OWNER):
    status, reply = call(method, path, body, token)
    assert 200 <= status < 300, (method, path, status, reply)
    return reply


def add(path, **fields):
    return ok("POST", path, fields)["id"]


def hire(role):
    return ok("POST", f"/accounts/{add('/accounts', name=role, role=role)}/token")["token"]


@contextlib.contextmanager
def timed(what):
    began = time.monotonic()
    yield
    print(f"{what}: {time.monotonic() - began:.2f} s", flush=True)


def check(number, night, lines, shift="dinner"):
    total = sum(line["quantity"] * line["unit_price"] for line in lines)
    return dict(number=number, night=night, shift=shift, lines=lines, total=total)
