#!/usr/bin/env python3
"""Checks that the plan doesn't read the files of builds that can no longer change its answer."""
import sys
from pathlib import Path

sys.dont_write_bytecode = True
sys.path.insert(0, str(Path(__file__).parent / "support"))
from fleet import LIBRARIES, Fleet, flag_libraries
from service import copy, hide, rows_read, running, sql

NAMES = 24
DAYS = 40
BASE = 1

# Each way of building, and how many steps it leaves, with the base's.
WAYS = {
    "puts the files": (lambda name, last: (None, LIBRARIES), NAMES + 1),
    "puts them again on a base": (lambda name, last: (BASE, LIBRARIES), NAMES + 1),
    "copies from a base": (lambda name, last: (None, [copy(BASE, "/lib", "/opt")]), NAMES + 1),
    "copies from another name": (lambda name, last: (None, [copy(last[name - 1], "/", "/")]), NAMES + 1),
    "hides them": (lambda name, last: (BASE, [hide("/lib")]), 1),
}

# A few reads of each file that the newest builds have.
MOST_ROWS = 3 * (NAMES + 1) * len(LIBRARIES)

with running() as admin:
    fleet = Fleet(admin, NAMES)
    flag_libraries(admin)
    assert admin.add_image("base", None, [LIBRARIES]) == BASE

failures = []
for way, (recipe, steps) in WAYS.items():
    with running():
        fleet.build_daily(recipe, DAYS)
    sql("analyze trace, lineage, image, dependency, flag")  # As Postgres soon would by itself.

    def ask(service):
        assert len(service.get("/rebuild-plan")["steps"]) == steps

    read = rows_read(ask)
    if not 0 < read <= MOST_ROWS:
        failures.append(f"when each build {way}, the plan read {read} rows")

assert not failures, "\n".join(failures)
