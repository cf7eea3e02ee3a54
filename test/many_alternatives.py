#!/usr/bin/env -S python3 -B
"""Changes components and releases under 2,000 screens whose essential parts rely on alternatives."""
import contextlib
import os
import threading
import time
import urllib.request

from harness import SUPPORTED, call, record_release, running_server, slowest

SCREENS, RELEASES = 2000, 500
# What a change may take, and a fetch during one. The harness allows other calls longer.
MAX_RECHECK_SECONDS = 2


def put_component(kind, name, version, status):
    required = {"Button": "title", "Label": "text"}.get(name)
    body = {"releases": {"ios": {"from": version}}, "takes_children": name == "Column",
            "properties": {required: {"type": "text", "required": True}} if required else {}}
    return call(kind, "engineer", "PUT", f"/components/{name}", body, status)


def put_release(kind, version, status):
    return call(kind, "manager", "PUT", f"/releases/ios/{version}", SUPPORTED, status)


def screen(labels, wallets):
    parts = [{"id": f"label{i}", "component": "Label", "properties": {"text": "Total"}} for i in range(labels)]
    parts += [{"id": f"pay{i}", "component": "Wallet", "essential": True,
               "alternatives": [{"id": f"card{i}", "component": "Button", "properties": {"title": "Pay"}}]}
              for i in range(wallets)]
    return {"root": {"id": "page", "component": "Column", "children": parts}}


@contextlib.contextmanager
def app_fetching():
    """Expects each of an app's fetches meanwhile to be answered in time."""
    waits, errors, done = [], [], threading.Event()

    def fetch():
        try:
            while not done.is_set():
                began = time.monotonic()
                url = f"http://127.0.0.1:{os.environ['PORT']}/apps/ios/1.0/screens/s0"
                assert b'"card0"' in urllib.request.urlopen(url, timeout=MAX_RECHECK_SECONDS).read()
                waits.append(time.monotonic() - began)
        except Exception as error:
            errors.append(error)

    app = threading.Thread(target=fetch)
    app.start()
    try:
        yield
    finally:
        done.set()
        app.join()
    assert waits and not errors, errors
    slowest["fetch meanwhile"] = max(slowest.get("fetch meanwhile", 0), *waits)


def change_under(shape, body, status, new_release):
    for number in range(SCREENS):
        call(f"{shape}: publish", "designer", "PUT", f"/screens/s{number}", body, status)

    kind = f"{shape}: change"
    with app_fetching():
        put_component(kind, "Wallet", "4.0", 200)
        put_release(kind, new_release, 201)
        assert put_component(kind, "Button", "2.0", 409)["error"] == "essential_lost"
        assert put_release(kind, "0.9", 409)["error"] == "essential_lost"
    assert slowest[kind] < MAX_RECHECK_SECONDS

    report = call(f"{shape}: screen's losses", "manager", "GET", "/screens/s0/losses")
    assert len(report["groups"]) == 2
    assert call(f"{shape}: preview", "designer", "POST", "/previews", body) == report
    call(f"{shape}: release's losses", "manager", "GET", "/releases/ios/1.0/losses?limit=200")


with running_server():
    for number in range(RELEASES):
        record_release(f"ios/{1 + number // 100}.{number % 100}")
    for name, version in (("Column", "1.0"), ("Button", "1.0"), ("Label", "1.0"), ("Wallet", "3.0")):
        put_component("add component", name, version, 201)

    change_under("checkouts", screen(labels=79, wallets=10), 201, "9.0")
    change_under("largest", screen(labels=1, wallets=249), 200, "9.1")
