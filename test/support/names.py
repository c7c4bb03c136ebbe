"""Checks the rebuild plan of 2,000 names with ten builds each and 50 flags, as a chain and a cycle,
and then retires them."""
import time
from concurrent.futures import ThreadPoolExecutor

from service import copy, put, running

NAMES = 2000
BUILDS = 10
FLAGS = 50

# It takes a few at most, but other scripts may be keeping the machine busy.
MOST_SECONDS = 10


def fault(number):
    return put(f"/lib/{number % FLAGS}", f"bad {number % FLAGS}")


def by_rounds(add, changes_for):
    """Builds every name once in each round. `changes_for` is given the last round's images."""
    last = None
    with ThreadPoolExecutor(8) as pool:
        for build in range(BUILDS):
            last = list(pool.map(lambda name: add(name, None, changes_for(build, name, last)), range(NAMES)))
    return last


def timed_steps(service):
    started = time.monotonic()
    steps = service.get("/rebuild-plan")["steps"]
    assert time.monotonic() - started < MOST_SECONDS
    return steps


def check_chain(build_chain, flags_of):
    """`build_chain` makes each name wait for the one before it, and returns their newest builds."""
    with running() as service:
        teams = [service.add_team(f"team-{n}") for n in range(8)]
        for number in range(FLAGS):
            service.add_flag([f"bad {number}"] + [f"other {number} {n}" for n in range(499)])

        def add(name, parent, changes):
            return teams[name % len(teams)].add_image(f"name-{name}", parent, [changes])

        newest = build_chain(add)
        steps = timed_steps(service)
        assert [step["image"]["id"] for step in steps] == newest
        for name, step in enumerate(steps):
            assert (step["wave"], step["ready"], step["cycle"]) == (name + 1, name == 0, [])
            assert (step["flags"], step["after"]) == (flags_of(name), newest[:name][-1:])
        assert service.get("/rebuild-plan?owner=team-1")["steps"] == steps[1 :: len(teams)]

        # The first name now copies from the last.
        newest[0] = add(0, None, [copy(newest[-1], "/", "/")])
        everyone = sorted(newest)
        steps = timed_steps(service)
        assert [step["image"]["id"] for step in steps] == everyone
        assert all((step["wave"], step["ready"], step["cycle"]) == (1, False, everyone) for step in steps)

        # Retiring it leaves a chain again, whose first step can't start on that exposed source.
        teams[0].retire(newest[0])
        steps = timed_steps(service)
        assert [step["image"]["id"] for step in steps] == newest[1:]
        for at, step in enumerate(steps):
            assert (step["wave"], step["ready"], step["cycle"]) == (at + 1, False, [])

        for name, image in enumerate(newest):
            teams[name % len(teams)].retire(image)
        assert timed_steps(service) == []
        assert [image["id"] for image in service.all_items("/retired")] == everyone
