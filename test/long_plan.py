#!/usr/bin/env python3
"""Asks for the plan of 20,000 builds, whose names each copy from the one before."""
import sys
from pathlib import Path

sys.dont_write_bytecode = True
sys.path.insert(0, str(Path(__file__).parent / "support"))
from chain_check import BUILDS, check_chain
from fleet import LIBRARIES, TEAMS
from service import copy


def recipe(name, last):
    copies = [copy(last[name - 1], "/lib", "/opt")] if name > 0 and last[name - 1] else []
    return None, [LIBRARIES[name % len(LIBRARIES)]] + copies


check_chain(
    lambda fleet: fleet.build(recipe, rounds=BUILDS, callers=TEAMS),
    lambda name: sorted({each % len(LIBRARIES) + 1 for each in (name, max(name - 1, 0))}),
)
