#!/usr/bin/env python3
"""Asks for the rebuild order after a year of daily builds of 1,000 names, all on one faulty base."""
import sys
from pathlib import Path

sys.dont_write_bytecode = True
sys.path.insert(0, str(Path(__file__).parent.parent / "test" / "support"))
from fleet import Fleet
from service import at_once, put, running

with running() as admin:
    os, fleet = admin.add_team("os"), Fleet(admin, names=1000)
    path = f"/flags/{admin.add_flag(['bad'])}/rebuild-order"

    def check(expected):
        for callers in ([os], fleet.teams):
            for order in at_once(callers, lambda team: team.get(path)):
                assert [(step["image"]["id"], step["wave"], step["after"]) for step in order["steps"]] == expected

    base = os.add_image("base", None, [[put("/ssl", "bad")]])
    fleet.build_daily(lambda name, last: (base, []), days=365)
    check([(1, 1, [])] + [(image, 2, [1]) for image in range(2, 365_002)])

    fixed = os.add_image("base", None, [[put("/ssl", "good")]])
    fleet.build(lambda name, last: (fixed, []))
    check([])
