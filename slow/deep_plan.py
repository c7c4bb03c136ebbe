#!/usr/bin/env python3
"""Asks for the plan of 20,000 builds, in lineages that are as deep as is allowed."""
import sys
from concurrent.futures import ThreadPoolExecutor
from pathlib import Path

sys.dont_write_bytecode = True
sys.path.insert(0, str(Path(__file__).parent.parent / "test" / "support"))
from names import BUILDS, FLAGS, NAMES, check_chain, fault
from service import copy

MAX_LAYERS = 500


def build_once(add):
    images = [add(0, None, [fault(number) for number in range(FLAGS)])]
    for name in range(1, NAMES):
        if name % MAX_LAYERS == 0:
            images.append(add(name, None, [copy(images[-1], "/lib", "/lib")]))
        else:
            images.append(add(name, images[-1], [fault(name)]))
    return images


def build_chain(add):
    with ThreadPoolExecutor(8) as pool:
        return [max(builds) for builds in zip(*pool.map(build_once, [add] * BUILDS))]


check_chain(build_chain, lambda name: list(range(1, FLAGS + 1)))
