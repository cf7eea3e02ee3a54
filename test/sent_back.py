#!/usr/bin/env -S python3 -B
"""Saves the bodies of 128 KiB and 32 KiB that grow the most when they're shown, and sends them back."""
import json

from harness import PLATFORMS, add_component, call, running_server, since


def size(body):
    return len(json.dumps(body, separators=(",", ":")))


def fullest_screen(letter):
    """500 parts without their defaults, and one text of this letter that fills the body."""
    root = {"id": "page", "component": "B", "properties": {"text": ""},
            "children": [{"id": f"p{number}", "component": "B"} for number in range(499)]}
    count, rest = divmod(128 * 1024 - size({"root": root}), size(letter) - len('""'))
    root["properties"]["text"] = letter * count + "x" * rest
    return {"root": root}


def fullest_component():
    """800 pieces and 32 properties without their defaults. Longer names fill the body."""
    spans = {platform: {"from": "1", "before": "2"} for platform in PLATFORMS}
    pieces = [[{"component": "B"} for _ in range(199)] for _ in range(4)]
    component = {"releases": spans,
                 "properties": {f"p{number}": {"type": "text", "releases": spans} for number in range(32)},
                 "fallbacks": [{"component": "B", "children": children} for children in pieces]}
    room = 32 * 1024 - size(component)
    for piece in sum(pieces, []):
        extra = min(room, 63)
        piece["component"] += "B" * extra
        room -= extra
    assert room == 0
    return component


def save_and_send_back(role, path, body):
    call("save", role, "PUT", path, body, 201)
    shown = call("show", role, "GET", path)
    assert size(shown) > size(body) + 24_000
    if "root" in shown:
        call("preview", role, "POST", "/previews", shown)
    call("send back", role, "PUT", path, shown)
    assert call("show", role, "GET", path) == shown


with running_server():
    box = {"releases": since(0), "takes_children": True, "properties": {"text": {"type": "text"}}}
    for length in range(1, 65):
        add_component("B" * length, box)
    save_and_send_back("engineer", "/components/Full", fullest_component())

    # A screen would outgrow its limit if a letter were shown with a longer escape than it's sent with.
    for code in range(127):
        save_and_send_back("designer", f"/screens/s{code}", fullest_screen(chr(code)))
