#!/usr/bin/env -S python3 -B
"""Calls each route that follows fallbacks, with 2,000 releases and each way that a fallback can be large."""
from harness import SUPPORTED, add_component, call, record_weekly_releases, running_server, since

WEEKS, COMPONENTS = 1000, 150
KEYS = [f"p{number}" for number in range(32)]
BOX = {"takes_children": True, "properties": {key: {"type": "number"} for key in KEYS}}


def box(children):
    return {"component": "Box", "children": children}


def wide(_number):
    """Four fallbacks of 200 pieces. Only the last piece of each says whether it can be drawn."""
    return [box([box([])] * 198 + [{"component": last}]) for last in ("Never", "Never", "Never", "Box")]


def deep(_number):
    """12 levels, with the children at the bottom."""
    tower = "children"
    for _ in range(11):
        tower = box([box([])] * 17 + [tower])
    return [tower]


def chained(number):
    """Each is rebuilt as the one before it, and the first is wide."""
    return [{"component": f"C{number - 1}"}] if number else wide(number)


def full_of_properties(_number):
    piece = {"component": "Box", "properties": {key: {"from": key} for key in KEYS}}
    return [box([piece] * 6)]


def versions(number):
    """Each passes all of its properties to the one before it, and the first is full of them."""
    piece = {"component": f"C{number - 1}", "properties": {key: {"from": key} for key in KEYS}}
    return [piece] if number else full_of_properties(number)


def dropping(number):
    """The first is wide and has no place for children. The others nest it 11 deep, so all but one are dropped."""
    if not number:
        return [box([box([])] * 189)]
    tower = {"component": "C0"}
    for _ in range(10):
        tower = {"component": "C0", "children": [tower]}
    return [tower]


def call_each_route(shape):
    def call_as(kind, *rest, **options):
        return call(f"{shape.__name__}: {kind}", *rest, **options)

    # Each component arrives in a different week, so few releases are alike.
    definitions = [BOX | {"releases": since(WEEKS - 1 - number), "fallbacks": shape(number)}
                   for number in range(COMPONENTS)]
    for number, definition in enumerate(definitions):
        call_as("add component", "engineer", "PUT", f"/components/C{number}", definition, 201)

    parts = [{"id": f"part{number}", "component": f"C{number}", "essential": True} for number in range(COMPONENTS)]
    screen = {"root": {"id": "page", "component": "Box", "children": parts}}
    preview = call_as("preview", "designer", "POST", "/previews", screen)
    assert len(preview["groups"]) == COMPONENTS + 1
    call_as("publish", "designer", "PUT", "/screens/home", screen, 201)
    assert call_as("screen's losses", "manager", "GET", "/screens/home/losses") == preview
    call_as("release's losses", "manager", "GET", "/releases/ios/0/losses?limit=200")
    call_as("fetch", None, "GET", "/apps/ios/0/screens/home")
    call_as("change component", "engineer", "PUT", "/components/C0", definitions[0] | {"releases": {}})
    call_as("change release", "manager", "PUT", "/releases/ios/0", SUPPORTED)

    call_as("delete", "designer", "DELETE", "/screens/home", status=204)
    for number in reversed(range(COMPONENTS)):
        call_as("delete", "engineer", "DELETE", f"/components/C{number}", status=204)


with running_server():
    record_weekly_releases(range(WEEKS))
    add_component("Box", BOX | {"releases": since(0)})
    add_component("Never", {"releases": {}})
    for shape in (wide, deep, chained, full_of_properties, versions, dropping):
        call_each_route(shape)
