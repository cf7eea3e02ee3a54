#!/usr/bin/env -S python3 -B
"""Fills the built server to its quotas, and calls each route. Prints the slowest call of each kind."""
import random

from harness import add_component, call, record_release, record_weekly_releases, running_server, since

RELEASES_PER_PLATFORM, COMPONENTS, SCREENS, PARTS = 1000, 500, 2000, 500
rng = random.Random(1)


def piece(name, children=()):
    return {"component": name, "properties": {"text": {"from": "text"}}, "children": list(children)}


def component(number):
    """The first ten are in every release. Each other one is rebuilt from four of a tier below."""
    properties = {"text": {"type": "text", "required": True}}
    for extra in range(7):
        properties[f"p{extra}"] = {"type": "number", "releases": since(rng.randrange(1000))}
    definition = {"releases": since(0), "takes_children": True, "properties": properties}
    if number >= 10:
        older = [f"C{rng.randrange(10 if number < 100 else 100)}" for _ in range(4)]
        definition["releases"] = since(number * 2)
        definition["fallbacks"] = [piece(older[0], [*map(piece, older[1:]), "children"])]
    return definition


def screen(size):
    parts = [{"id": f"part{i}", "component": f"C{rng.randrange(COMPONENTS)}", "essential": True,
              "properties": {"text": "x" * 100, "p0": i}, "children": []} for i in range(size)]
    for i in range(1, size):
        parts[(i - 1) // 3]["children"].append(parts[i])
    return {"root": parts[0]}


def fill():
    for number in range(COMPONENTS):
        add_component(f"C{number}", component(number))
    for number in range(SCREENS - 1):
        call("add screen", "designer", "PUT", f"/screens/s{number}", screen(30), 201)
    record_weekly_releases(range(RELEASES_PER_PLATFORM))


def call_each_route():
    largest = screen(PARTS)
    call("preview", "designer", "POST", "/previews", largest)
    call("publish", "designer", "PUT", "/screens/largest", largest, 201)
    call("past quota", "designer", "PUT", "/screens/extra", screen(1), 409)
    call("change component", "engineer", "PUT", "/components/C0", component(0))
    withdrawn = component(0) | {"releases": {"ios": {"from": "0"}}}
    call("refuse component", "engineer", "PUT", "/components/C0", withdrawn, 409)
    groups = call("screen's losses", "manager", "GET", "/screens/largest/losses")["groups"]
    assert sum(len(group["releases"]) for group in groups) == 2 * RELEASES_PER_PLATFORM
    call("release's losses", "manager", "GET", "/releases/ios/0/losses?limit=200")
    for path in ("/components", "/releases", "/screens", "/screens/largest"):
        call("list or show", "manager", "GET", path)
    for week in (0, 500, 999):
        call("fetch largest", None, "GET", f"/apps/ios/{week}/screens/largest")
        call("fetch largest as a hotfix", None, "GET", f"/apps/ios/{week}.0.1/screens/largest")
        call("fetch typical", None, "GET", f"/apps/ios/{week}/screens/s0")


def fetch_most_grown():
    """Fetches the widest and the deepest replies that fallbacks can make, and cleans up."""
    box = {"releases": since(0), "takes_children": True, "properties": {"text": {"type": "text"}}}
    fixed = {"component": "Box", "properties": {"text": {"value": "x" * 256}}}
    deep = "children"
    for _ in range(12):
        deep = piece("Box", [deep])
    fallbacks = {"Wide": piece("Box", [fixed] * 99), "Echo": piece("Box", [piece("Box")] * 99), "Deep": deep}
    add_component("Box", box)
    for name, fallback in fallbacks.items():
        definition = box | {"releases": {}, "fallbacks": [fallback]}
        add_component(name, definition)
    record_release("ios/0")

    tower = {"id": "level20", "component": "Deep"}
    for level in range(19):
        tower = {"id": f"level{level}", "component": "Deep", "children": [tower]}
    row = [{"id": f"part{i}", "component": "Wide"} for i in range(PARTS - 1)]
    for root in (tower, {"id": "row", "component": "Box", "children": row},
                 {"id": "long", "component": "Echo", "properties": {"text": "x" * 196_000}}):
        call("publish", "designer", "PUT", "/screens/grown", {"root": root}, 201)
        grown = call("fetch most grown", None, "GET", "/apps/ios/0/screens/grown")
        assert call("fetch most grown as a hotfix", None, "GET", "/apps/ios/0.0.1/screens/grown") == grown
        call("delete", "designer", "DELETE", "/screens/grown", status=204)

    call("delete", "manager", "DELETE", "/releases/ios/0", status=204)
    for name in [*fallbacks, "Box"]:
        call("delete", "engineer", "DELETE", f"/components/{name}", status=204)


with running_server():
    fetch_most_grown()
    fill()
    call_each_route()
