"""The check that long_plan.py, deep_plan.py and wide_plan.py each run on builds of their own.

It asks for the plan of 2,000 names with ten builds each and 50 flags, as a chain and as a cycle, and
then retires them.
"""
import time

from fleet import TEAMS, Fleet, flag_libraries
from service import copy, running

NAMES = 2000
BUILDS = 10

# It takes a few at most, but other scripts may be keeping the machine busy.
MOST_SECONDS = 10


def timed_steps(service):
    started = time.monotonic()
    steps = service.get("/rebuild-plan")["steps"]
    assert time.monotonic() - started < MOST_SECONDS
    return steps


def check_chain(build_chain, flags_of):
    """`build_chain` takes a Fleet, and leaves each name's newest build waiting for the name before it.
    `flags_of` gives the flags that a name's step should have."""
    with running() as service:
        fleet = Fleet(service, NAMES)
        flag_libraries(service, editions=500)
        build_chain(fleet)

        newest = fleet.newest
        steps = timed_steps(service)
        assert [step["image"]["id"] for step in steps] == newest
        for name, step in enumerate(steps):
            assert (step["wave"], step["ready"], step["cycle"]) == (name + 1, name == 0, [])
            assert (step["flags"], step["after"]) == (flags_of(name), newest[:name][-1:])
        assert service.get("/rebuild-plan?owner=team-1")["steps"] == steps[1::TEAMS]

        # The first name now copies from the last.
        newest[0] = fleet.add(0, None, [copy(newest[-1], "/", "/")])
        everyone = sorted(newest)
        steps = timed_steps(service)
        assert [step["image"]["id"] for step in steps] == everyone
        assert all((step["wave"], step["ready"], step["cycle"]) == (1, False, everyone) for step in steps)

        # Retiring it leaves a chain again, whose first step can't start on that exposed source.
        fleet.owner(0).retire(newest[0])
        steps = timed_steps(service)
        assert [step["image"]["id"] for step in steps] == newest[1:]
        for at, step in enumerate(steps):
            assert (step["wave"], step["ready"], step["cycle"]) == (at + 1, False, [])

        for name, image in enumerate(newest):
            fleet.owner(name).retire(image)
        assert timed_steps(service) == []
        assert [image["id"] for image in service.all_items("/retired")] == everyone
