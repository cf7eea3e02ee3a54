#!/usr/bin/env python3
"""Asks the built server what 2,000 releases lose of a screen whose components have large fallbacks."""
import http.client
import json
import os
import subprocess
import time

TOKENS = {role: f"{role}-0123456789abcdef" for role in ("designer", "engineer", "manager")}
settings = {f"{role.upper()}_TOKENS": f"{role}:{token}" for role, token in TOKENS.items()}
server = subprocess.Popen(
    os.environ["PROGRAM"], env=os.environ | settings, stdout=subprocess.PIPE, stderr=open("server.log", "a"))


def call(role, method, path, body=None, status=201):
    headers = {"content-type": "application/json", "authorization": f"Bearer {TOKENS[role]}"}
    began = time.monotonic()
    connection.request(method, path, body and json.dumps(body), headers)
    response = connection.getresponse()
    reply = response.read()
    assert response.status == status, f"{method} {path}: {response.status} {reply[:300]}"
    assert time.monotonic() - began < 10, f"{method} {path} took over 10 s"


try:
    assert server.stdout.readline(), "the server didn't start"
    connection = http.client.HTTPConnection("127.0.0.1", int(os.environ["PORT"]))
    for week in range(2000):
        call("manager", "PUT", f"/releases/ios/{week}", {"supported": True, "customers": 1})
    call("engineer", "PUT", "/components/Box", {"releases": {"ios": {"from": "0"}}, "takes_children": True})
    call("engineer", "PUT", "/components/Never", {"releases": {}})
    fallbacks = [{"component": "Box", "children": [{"component": "Box"}] * 198 + [{"component": last}]}
                 for last in ("Never", "Never", "Never", "Box")]
    for number in range(200):
        definition = {"releases": {"ios": {"from": str(1800 + number)}}, "fallbacks": fallbacks}
        call("engineer", "PUT", f"/components/C{number}", definition)
    parts = [{"id": f"part{number}", "component": f"C{number}"} for number in range(200)]
    call("designer", "PUT", "/screens/home", {"root": {"id": "page", "component": "Box", "children": parts}})
    call("manager", "GET", "/screens/home/losses", status=200)
finally:
    server.kill()
    server.wait()
