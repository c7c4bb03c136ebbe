#!/usr/bin/env python3
"""Sends the largest image that the limits allow through each route of the built program."""
import sys
from pathlib import Path

sys.dont_write_bytecode = True
sys.path.insert(0, str(Path(__file__).parent / "support"))
from service import copy, digest, hide, put, running

MAX_FILES = 200_000

with running() as service:
    paths = [f"/usr/lib/package-{n // 100}/file-{n}.so" for n in range(MAX_FILES - 1)]
    layers = [[put(path, "bad") for path in paths[at::400]] for at in range(400)]
    base = service.add_image("base", None, layers)
    slim = service.add_image("slim", base, [[hide("/usr/lib"), put(paths[0], "good")]])
    moved = service.add_image("moved", None, [[copy(base, "/usr", "/opt"), put("/a", "good")]])

    # One file too many, whether it's inherited or copied.
    for parent, changes in [
        (slim, [put("/a", "good")]),
        (None, [copy(moved, "/", "/"), put("/b", "good")]),
        (None, [copy(base, "/", f"/{n}") for n in range(10_000)]),
    ]:
        assert service.submit("large", parent, [changes], status=422)["code"] == "too_large"

    flag = service.add_flag(["bad"] + [str(n) for n in range(499)])
    report = service.get(f"/flags/{flag}/images")["items"]
    assert [tuple(item["counts"].values()) for item in report] == [
        (MAX_FILES - 1, 0, 0),
        (0, MAX_FILES - 2, 1),
        (MAX_FILES - 1, 0, 0),
    ]

    cleared = [service.get(f"/images/{image}/clearance")["cleared"] for image in (base, slim, moved)]
    assert cleared == [False, True, False]
    steps = service.get(f"/flags/{flag}/rebuild-order")["steps"]
    assert [(step["wave"], step["image"]["id"]) for step in steps] == [(1, base), (2, moved)]
    steps = service.get("/rebuild-plan")["steps"]
    assert [(step["wave"], step["image"]["id"], step["introduces_fault"]) for step in steps] == [
        (1, base, True),
        (2, moved, False),
    ]
    assert [file["edition"] for file in service.get(f"/images/{slim}/files")["items"]] == [digest("good")]
    assert len(service.get(f"/flags/{flag}/images/{moved}/files")["items"]) == 1000
    assert len(service.get(f"/images/{base}/layers/1")["changes"]) == 500

    # A copy onto a directory is found among the most files, and beneath the most layers that copy.
    onto = copy(moved, "/a", "/usr/lib")
    copying = [[put(path, "bad") for path in paths[at:-500:499]] + [copy(moved, "/a", f"/{at}")] for at in range(499)]
    for parent, stack in [(base, [[onto]]), (None, copying + [[onto]])]:
        refusal = service.submit("onto", parent, stack, status=422)
        assert (refusal["code"], refusal["field"]) == ("onto_directory", f"layers[{len(stack) - 1}].changes[0]")

    assert service.submit("onto", base, [[onto, put("/a", "good")]], status=422)["code"] == "too_large"
    emptied = service.add_image("emptied", base, [[onto] + [hide(path) for path in paths]])
    assert [file["path"] for file in service.get(f"/images/{emptied}/files")["items"]] == ["/usr/lib"]

    # Paths fill an image long before files do. A file that's put counts its path twice, since that's
    # also its origin's, so 32,768 of the longest come to just 64 MiB. No one body can hold them all.
    longest = [put(f"/{n:01023}", "good") for n in range(32_768)]
    half = service.add_image("half", None, [longest[:16_384]])
    full = service.add_image("full", half, [longest[16_384:]])
    assert service.submit("over", full, [[put("/a", "good")]], status=422)["code"] == "too_large"
