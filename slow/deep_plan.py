#!/usr/bin/env python3
"""Asks for the plan of 20,000 builds, in lineages that are as deep as is allowed."""
import sys
from concurrent.futures import ThreadPoolExecutor
from pathlib import Path

sys.dont_write_bytecode = True
sys.path.insert(0, str(Path(__file__).parent.parent / "test" / "support"))
from chain_check import BUILDS, NAMES, check_chain
from fleet import LIBRARIES, TEAMS
from service import copy

MAX_LAYERS = 500


def build_once(fleet):
    images = [fleet.add(0, None, LIBRARIES)]
    for name in range(1, NAMES):
        if name % MAX_LAYERS == 0:
            images.append(fleet.add(name, None, [copy(images[-1], "/lib", "/lib")]))
        else:
            images.append(fleet.add(name, images[-1], [LIBRARIES[name % len(LIBRARIES)]]))
    return images


def build_chain(fleet):
    with ThreadPoolExecutor(TEAMS) as pool:
        fleet.newest = [max(builds) for builds in zip(*pool.map(build_once, [fleet] * BUILDS))]


check_chain(build_chain, lambda name: list(range(1, len(LIBRARIES) + 1)))
