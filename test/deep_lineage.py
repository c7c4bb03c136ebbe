#!/usr/bin/env python3
"""Follows one fault through a few thousand images, in a lineage that's as deep as is allowed."""
import sys
from concurrent.futures import ThreadPoolExecutor
from pathlib import Path

sys.dont_write_bytecode = True
sys.path.insert(0, str(Path(__file__).parent / "support"))
from service import hide, put, running

APPS = 2400
REMEDIES = {"visible": [], "buried": [hide("/lib")], "replaced": [put("/lib/ssl", "good")]}

with running() as service:
    files = [put(f"/usr/share/{n}", str(n)) for n in range(200)]
    chain = [service.add_image("base-0", None, [files + [put("/lib/ssl", "bad")]])]
    for depth in range(1, 499):  # An app then has the most layers that are allowed.
        chain.append(service.add_image(f"base-{depth}", chain[-1], [[put("/version", str(depth))]]))

    def add_app(n):
        status = list(REMEDIES)[n % 3]
        layer = REMEDIES[status] + [put("/app", f"app {n}")]
        return service.add_image(f"app-{n}", chain[n % len(chain)], [layer]), status

    with ThreadPoolExecutor(8) as pool:
        expected = dict(pool.map(add_app, range(APPS))) | {image: "visible" for image in chain}

    flag = service.add_flag(["bad"])
    reported = {item["image"]["id"]: item["status"] for item in service.all_items(f"/flags/{flag}/images")}
    assert reported == expected

    waves = {None: 0}
    for step in service.get(f"/flags/{flag}/rebuild-order")["steps"]:
        assert step["wave"] == waves[step["image"].get("parent")] + 1
        waves[step["image"]["id"]] = step["wave"]
    assert waves.keys() - {None} == {image for image in expected if expected[image] == "visible"}
