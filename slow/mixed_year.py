#!/usr/bin/env python3
"""Checks that both reports give all eight teams the right answer after a year of daily builds,
in each way that a build can come by a fault, and again once every name is fixed."""
import sys
from pathlib import Path

sys.dont_write_bytecode = True
sys.path.insert(0, str(Path(__file__).parent.parent / "test" / "support"))
from fleet import Fleet
from service import at_once, copy, put, running

NAMES = 1000
DAYS = 365
BASE = 1
BAD = put("/ssl", "bad")


def recipe(name, last):
    own, other = last[name] or BASE, last[name - 1] or BASE
    return [
        (BASE, []),
        (None, [BAD]),
        (None, [copy(BASE, "/ssl", "/ssl")]),
        (own, [BAD] if name % 4 == 1 else []),
        (None, [copy(own, "/ssl", "/ssl")]),
        (None, [copy(other, "/ssl", "/ssl")]),
    ][name % 6]


def expected_order():
    """Each step's wave, image, `after` and `introduces_fault`."""
    steps, last = {BASE: (1, BASE, [], True)}, [None] * NAMES
    for day in range(DAYS):
        today = range(2 + day * NAMES, 2 + (day + 1) * NAMES)
        for name, image in enumerate(today):
            parent, changes = recipe(name, last)
            after = [parent] if parent else [change["image"] for change in changes if "image" in change]
            steps[image] = (1 + max((steps[source][0] for source in after), default=0), image, after, BAD in changes)
        last = today
    return sorted(steps.values())


def expected_plan(newest):
    """Each step's wave, image and sources."""
    steps = [(1, BASE, [])]
    for name, image in enumerate(newest):
        if name % 6 == 1:
            steps.append((1, image, []))
        elif name % 6 == 5:
            steps.append((3, image, [(newest[name - 1] - NAMES, newest[name - 1])]))
        else:
            steps.append((2, image, [(BASE, BASE)]))
    return sorted(steps)


def order_for(team):
    return [
        (step["wave"], step["image"]["id"], step["after"], step["introduces_fault"])
        for step in team.get("/flags/1/rebuild-order")["steps"]
    ]


def plan_for(team):
    return [
        (step["wave"], step["image"]["id"], [(source["was"], source["use"]["id"]) for source in step["sources"]])
        for step in team.get("/rebuild-plan")["steps"]
    ]


with running() as admin:
    fleet = Fleet(admin, NAMES)

    def check(order, plan):
        assert all(each == order for each in at_once(fleet.teams, order_for))
        assert all(each == plan for each in at_once(fleet.teams, plan_for))

    assert admin.add_flag(["bad"]) == 1 and admin.add_image("base", None, [[BAD]]) == BASE
    fleet.build_daily(recipe, DAYS)
    check(expected_order(), expected_plan(fleet.newest))

    admin.add_image("base", None, [[]])
    fleet.build(lambda name, last: (last[name], [put("/ssl", "good")]))
    check([], [])
