#!/usr/bin/env python3
"""Copies 190,000 files from a long path, up to the limit on paths and just past it."""
import sys
from pathlib import Path

sys.dont_write_bytecode = True
sys.path.insert(0, str(Path(__file__).parent / "support"))
from service import copy, put, running, sql

DIRECTORY = "/opt/" + "d" * 95

with running() as service:
    paths = [f"{DIRECTORY}/{n:029}" for n in range(190_000)]
    half = service.add_image("half", None, [[put(path, "file") for path in paths[:95_000]]])
    whole = service.add_image("whole", half, [[put(path, "file") for path in paths[95_000:]]])

    same = service.add_image("same", None, [[copy(whole, DIRECTORY, DIRECTORY)]])
    assert [file["path"] for file in service.get(f"/images/{same}/files")["items"]] == paths[:1000]
    assert sql(f"select path from trace where image_id = {same} order by path").split() == paths

    # With their origins', these have 67,070,000 and 67,260,000 bytes of paths. 64 MiB is between.
    service.add_image("longest", None, [[copy(whole, DIRECTORY, "/" + "e" * 192)]])
    refusal = service.submit("over", None, [[copy(whole, DIRECTORY, "/" + "e" * 193)]], status=422)
    assert refusal["code"] == "too_large"
