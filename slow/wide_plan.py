#!/usr/bin/env python3
"""Asks for the plan of 20,000 builds, which each have every flagged file, at paths of their own."""
import sys
from pathlib import Path

sys.dont_write_bytecode = True
sys.path.insert(0, str(Path(__file__).parent.parent / "test" / "support"))
from chain_check import BUILDS, check_chain
from fleet import LIBRARIES, TEAMS
from service import copy


def recipe(name, last):
    return None, [copy(last[name - 1], "/", f"/{name}")] if name > 0 and last[name - 1] else LIBRARIES


check_chain(
    lambda fleet: fleet.build(recipe, rounds=BUILDS, callers=TEAMS),
    lambda name: list(range(1, len(LIBRARIES) + 1)),
)
