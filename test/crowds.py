#!/usr/bin/env python3
"""Checks that a crowd of slow submissions leaves room for other callers, and that all are saved."""
import contextlib
import subprocess
import sys
import time
from concurrent.futures import ThreadPoolExecutor
from pathlib import Path

sys.dont_write_bytecode = True
sys.path.insert(0, str(Path(__file__).parent / "support"))
from service import psql, put, running, sql, wait_until

# Half of the database's connections. Each submission may also have a whole image in memory.
MOST_UNDER_WAY = 8

# What holds a submission up as it reads its parent, as it begins to save, and as it ends.
LOCKS = ["lock trace", "lock usage in share mode", "lock trace in share mode"]


@contextlib.contextmanager
def holding(lock):
    """Holds a lock, as a stand-in for the seconds that work on a large image takes."""
    with subprocess.Popen(psql(), stdin=subprocess.PIPE, stdout=subprocess.PIPE, text=True) as session:
        print(f"begin; {lock}; select 'held';", file=session.stdin, flush=True)
        assert session.stdout.readline() == "held\n"
        yield


def held_up():
    return int(sql("""select count(*) from pg_stat_activity
        where datname = current_database() and wait_event_type = 'Lock'"""))


@contextlib.contextmanager
def crowd(senders, parent, lock):
    """Has each sender submit an image, which the lock holds up until the block ends."""
    with ThreadPoolExecutor(len(senders)) as pool:
        with holding(lock):
            sent = [pool.submit(team.add_image, "app", parent, [[put("/a", "a")]]) for team in senders]
            wait_until(lambda: held_up() > 0, "no submission began")
            time.sleep(1)  # For the rest to arrive.
            yield
        assert len({each.result() for each in sent}) == len(senders)


with running() as admin:
    busy, other = admin.add_team("busy"), admin.add_team("other")
    base = busy.add_image("base", None, [[put("/lib/ssl", "bad")]])

    with crowd([busy] * 30, base, "update usage set bytes = bytes"):
        assert other.get(f"/images/{base}/clearance")["cleared"]
        other.add_image("app", base, [[]])

    teams = [admin.add_team(f"team-{n}") for n in range(30)]
    for lock in LOCKS:
        for senders in (teams, teams[:5] * 6, teams[:1] * 30):
            with crowd(senders, base, lock):
                assert held_up() <= MOST_UNDER_WAY, f"{held_up()} were under way, held by: {lock}"
                assert other.get(f"/images/{base}")["name"] == "base"
                admin.add_flag(["unused"])
