#!/usr/bin/env -S python3 -B
"""Checks that an empty If-Match, which a scene's client can't send, isn't taken for no condition."""
from harness import add_component, call, running_server

with running_server():
    add_component("Map", {"releases": {}})
    refused = call("delete", "engineer", "DELETE", "/components/Map", status=412, headers={"if-match": ""})
    assert refused["error"] == "precondition_failed"
