#!/usr/bin/env -S python3 -B
"""Changes a component and a release under 2,000 screens whose alternatives are packed with values.

The server takes about 2.5 GB, so the gate doesn't run this.
"""
import pathlib
import string
import sys

sys.path.insert(0, str(pathlib.Path(__file__).resolve().parent.parent / "test"))
from harness import SUPPORTED, add_component, call, record_weekly_releases, running_server, since

WEEKS, SCREENS, WALLETS = 1000, 2000, 124
KEYS = string.ascii_letters[:32]


def component(week):
    return {"releases": since(week), "takes_children": True, "properties": {key: {"type": "boolean"} for key in KEYS}}


def wallet(number):
    alternatives = [{"id": f"a{number}-{choice}", "component": "Box", "properties": dict.fromkeys(KEYS, True)}
                    for choice in range(3)]
    return {"id": f"w{number}", "component": "Wallet", "essential": True, "alternatives": alternatives}


with running_server():
    record_weekly_releases(range(1, WEEKS))
    add_component("Box", component(1))
    add_component("Wallet", component(500))
    screen = {"root": {"id": "page", "component": "Box", "children": [wallet(i) for i in range(WALLETS)]}}
    for number in range(SCREENS):
        call("publish", "designer", "PUT", f"/screens/s{number}", screen, 201)

    call("change component", "engineer", "PUT", "/components/Wallet", component(600))
    call("change release", "manager", "PUT", f"/releases/ios/{WEEKS}", SUPPORTED, 201)
    call("refuse component", "engineer", "PUT", "/components/Box", component(2), 409)
    call("fetch", None, "GET", "/apps/ios/1/screens/s0")
    call("screen's losses", "manager", "GET", "/screens/s0/losses")
    call("release's losses", "manager", "GET", "/releases/ios/1/losses?limit=200")
