#!/usr/bin/env python3
"""Asks for the plan of 20,000 builds, whose names each copy from the one before."""
import sys
from pathlib import Path

sys.dont_write_bytecode = True
sys.path.insert(0, str(Path(__file__).parent / "support"))
from names import FLAGS, by_rounds, check_chain, fault
from service import copy


def changes_for(build, name, last):
    return [fault(name)] + ([copy(last[name - 1], "/lib", "/opt")] if build and name else [])


check_chain(
    lambda add: by_rounds(add, changes_for),
    lambda name: sorted({name % FLAGS + 1, max(name - 1, 0) % FLAGS + 1}),
)
