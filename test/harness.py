"""Starts the built server for a script, and holds every call to one limit on its time.

PROGRAM names the server, and PORT a free port. Its data goes in a temporary folder.
"""
import contextlib
import http.client
import json
import os
import subprocess
import tempfile
import time

MAX_CALL_SECONDS = 10
TOKENS = {role: f"{role}-0123456789abcdef" for role in ("designer", "engineer", "manager")}
PLATFORMS = ("ios", "android")
SUPPORTED = {"supported": True, "customers": 1}
data_folder = tempfile.TemporaryDirectory()
connection = http.client.HTTPConnection("127.0.0.1", int(os.environ["PORT"]))
slowest = {}


@contextlib.contextmanager
def running_server():
    """Gives the server's process. At the end it kills that, and prints the slowest call of each kind."""
    settings = {f"{role.upper()}_TOKENS": f"{role}:{token}" for role, token in TOKENS.items()}
    server = subprocess.Popen(
        os.environ["PROGRAM"], env=os.environ | settings | {"DATA": data_folder.name},
        stdout=subprocess.PIPE, stderr=open("server.log", "a"))
    try:
        assert server.stdout.readline(), "the server didn't start"
        yield server
    finally:
        server.kill()
        server.wait()
        connection.close()
        for kind, seconds in slowest.items():
            print(f"{kind}: {seconds * 1000:.1f} ms")


def call(kind, role, method, path, body=None, status=200, headers=None):
    headers = {"content-type": "application/json"} | (headers or {})
    if role:
        headers["authorization"] = f"Bearer {TOKENS[role]}"
    text = body and json.dumps(body, separators=(",", ":"))
    began = time.monotonic()
    connection.request(method, path, text, headers)
    response = connection.getresponse()
    reply = response.read()
    seconds = time.monotonic() - began
    slowest[kind] = max(slowest.get(kind, 0), seconds)
    assert response.status == status, f"{method} {path}: {response.status} {reply[:300]}"
    assert seconds < MAX_CALL_SECONDS, f"{method} {path} took {seconds:.0f} s"
    return json.loads(reply) if "json" in response.getheader("content-type", "") else reply


def since(week):
    return {platform: {"from": str(week)} for platform in PLATFORMS}


def record_release(release, customers=1):
    """`release` is written as in a path, such as "ios/4.2". It has to be new, and is supported."""
    call("add release", "manager", "PUT", f"/releases/{release}", SUPPORTED | {"customers": customers}, 201)


def record_weekly_releases(weeks):
    """Each week's number is a version on both platforms, which has that many customers."""
    for week in weeks:
        for platform in PLATFORMS:
            record_release(f"{platform}/{week}", customers=week)


def add_component(name, definition):
    call("add component", "engineer", "PUT", f"/components/{name}", definition, 201)
