#!/usr/bin/env -S python3 -B
"""Times a hotfix's fetch beside its base's, with 2,000 releases that all share their first two numbers."""
import statistics
import time

from harness import add_component, call, record_release, running_server, since

RELEASES, COMPONENTS, ROUNDS = 2000, 500, 200


def component(number):
    """No release here knows the last ten."""
    releases = since(1 if number < COMPONENTS - 10 else 2)
    properties = {"text": {"type": "text", "required": True}}
    properties |= {f"p{extra}": {"type": "number", "releases": since(1)} for extra in range(7)}
    return {"releases": releases, "takes_children": True, "properties": properties}


def part(name, number):
    return {"id": name, "component": f"C{number}", "properties": {"text": "x" * 100, "p0": number}}


def screen(size, replaced):
    """Has `size` parts, each of its own component. An alternative is sent for `replaced` of them."""
    parts = [part(f"part{i}", i) for i in range(size - 2 * replaced)]
    for i in range(replaced):
        parts.append(part(f"new{i}", COMPONENTS - 1 - i) | {"alternatives": [part(f"old{i}", 0)]})
    return {"root": parts[0] | {"children": parts[1:]}}


SCREENS = {"tiny": screen(1, 0), "typical": screen(30, 0), "typical-replaced": screen(30, 3),
           "largest": screen(490, 0), "largest-replaced": screen(500, 10)}


def compare(name, base, hotfix):
    paths = [f"/apps/ios/{version}/screens/{name}" for version in (base, hotfix)]
    assert call("fetch", None, "GET", paths[0]) == call("fetch", None, "GET", paths[1])
    seconds = {path: [] for path in paths}
    for path in paths * ROUNDS:
        began = time.monotonic()
        call("fetch", None, "GET", path)
        seconds[path].append(time.monotonic() - began)
    of_base, of_hotfix = (statistics.median(seconds[path]) * 1000 for path in paths)
    print(f"{name}: {base} takes {of_base:.2f} ms, and {hotfix} takes {of_hotfix:.2f} ms")
    assert of_hotfix < 2 * of_base


with running_server():
    for number in range(COMPONENTS):
        add_component(f"C{number}", component(number))
    for number in range(RELEASES):
        record_release(f"ios/1.0.{2 * number}")
    for name, body in SCREENS.items():
        call("publish", "designer", "PUT", f"/screens/{name}", body, 201)
        for patch in (0, 2 * RELEASES - 2):
            compare(name, f"1.0.{patch}", f"1.0.{patch + 1}")
