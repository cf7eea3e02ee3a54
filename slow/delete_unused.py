#!/usr/bin/env -S python3 -B
"""Deletes an unused component under the 2,000 screens that are slowest to check.

The server takes several GB, so the gate doesn't run this.
"""
import pathlib
import sys

sys.path.insert(0, str(pathlib.Path(__file__).resolve().parent.parent / "test"))
from harness import SUPPORTED, add_component, call, record_weekly_releases, running_server, since

WEEKS, SCREENS = 1000, 2000
BOX = {"releases": since(1), "properties": {"a": {"type": "number"}}}
SCREEN = {"root": {"id": "p", "component": "Box", "properties": {"a": 1}, "essential_properties": ["a"] * 48_000,
                   "alternatives": [{"id": "q", "component": "Box"}]}}

with running_server():
    record_weekly_releases(range(1, WEEKS + 1))
    add_component("Box", BOX)
    for number in range(SCREENS):
        call("publish", "designer", "PUT", f"/screens/s{number}", SCREEN, 201)

    add_component("Spare", {"releases": {}})
    call("delete component", "engineer", "DELETE", "/components/Spare", status=204)
    assert call("refuse to delete", "engineer", "DELETE", "/components/Box", status=409)["error"] == "in_use"

    call("change component", "engineer", "PUT", "/components/Box", BOX | {"releases": since(0)})
    call("delete release", "manager", "DELETE", "/releases/ios/1", status=204)
    call("change release", "manager", "PUT", "/releases/ios/1", SUPPORTED, 201)
    call("delete screen", "designer", "DELETE", "/screens/s0", status=204)
