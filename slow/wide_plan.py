#!/usr/bin/env python3
"""Asks for the plan of 20,000 builds, which each have every flagged file, at paths of their own."""
import sys
from pathlib import Path

sys.dont_write_bytecode = True
sys.path.insert(0, str(Path(__file__).parent.parent / "test" / "support"))
from names import FLAGS, by_rounds, check_chain, fault
from service import copy


def changes_for(build, name, last):
    if build == 0 or name == 0:
        return [fault(number) for number in range(FLAGS)]
    return [copy(last[name - 1], "/", f"/{name}")]


check_chain(lambda add: by_rounds(add, changes_for), lambda name: list(range(1, FLAGS + 1)))
