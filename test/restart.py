#!/usr/bin/env -S python3 -B
"""Checks on real sockets and files that what's saved outlasts a kill, and that the server stops cleanly."""
from harness import call, record_release, running_server

with running_server():
    record_release("ios/1", customers=5)

with running_server() as server:
    call("health check", None, "GET", "/healthz")
    assert [release["customers"] for release in call("list", "manager", "GET", "/releases")["releases"]] == [5]
    server.terminate()
    assert server.wait() == 0
