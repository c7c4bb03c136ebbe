#!/usr/bin/env python3
"""Has eight teams ask for their plans at once, after 200,000 builds that each put 50 flagged files."""
import sys
import time
from pathlib import Path

sys.dont_write_bytecode = True
sys.path.insert(0, str(Path(__file__).parent.parent / "test" / "support"))
from fleet import LIBRARIES, TEAMS, Fleet, flag_libraries
from service import at_once, running

MOST_SECONDS = 10

with running() as admin:
    fleet, flags = Fleet(admin, names=1000), flag_libraries(admin)

    def plans():
        started = time.monotonic()
        answers = at_once(range(TEAMS), lambda n: fleet.teams[n].get(f"/rebuild-plan?owner=team-{n}"))
        assert time.monotonic() - started < MOST_SECONDS
        return [answer["steps"] for answer in answers]

    fleet.build_daily(lambda name, last: (None, LIBRARIES), days=200)
    for team, steps in enumerate(plans()):
        assert [step["image"]["id"] for step in steps] == fleet.newest[team::TEAMS]
        for step in steps:
            assert (step["flags"], step["sources"], step["wave"]) == (flags, [], 1)
            assert step["introduces_fault"] and step["ready"]

    fleet.build(lambda name, last: (None, []))
    assert plans() == [[]] * TEAMS
