#!/usr/bin/env python3
"""Checks that the tables and their indexes grow by at most half as much again as teams are charged."""
import random
import string
import sys
from pathlib import Path

sys.dont_write_bytecode = True
sys.path.insert(0, str(Path(__file__).parent / "support"))
from service import copy, put, running, sql

rng = random.Random(1)
failures = []


def word(length):
    """Postgres can't compress these."""
    return "".join(rng.choices(string.ascii_letters + string.digits, k=length))


def stored():
    return int(sql("""select sum(pg_total_relation_size(oid)) from pg_class
        where relkind = 'r' and relnamespace = current_schema()::regnamespace"""))


def charged():
    return int(sql("select coalesce(sum(bytes), 0) from usage"))


def check(name, work):
    before = stored(), charged()
    result = work()
    ratio = (stored() - before[0]) / (charged() - before[1])
    print(f"{ratio:.2f}  {name}")
    if ratio > 1.5:
        failures.append(f"{name} stored {ratio:.2f} times its charge")
    return result


with running() as admin:
    team = admin.add_team("team")
    base = team.add_image("base", None, [[put("/" + word(8), word(8)) for _ in range(20_000)]])
    for length in (20, 100, 250, 1000):
        check(f"a copy to {length}", lambda: team.add_image("copy", None, [[copy(base, "/", "/" + word(length))]]))

assert not failures, "\n".join(failures)
