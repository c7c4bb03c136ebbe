#!/usr/bin/env python3
"""Checks that other teams' large images don't slow down work on small ones."""
import sys
from pathlib import Path

sys.dont_write_bytecode = True
sys.path.insert(0, str(Path(__file__).parent / "support"))
from service import copy, put, rows_read, running, sql

# The large images have 300,000 rows between them, and the small ones a few hundred.
MOST_ROWS = 1000


def check(name, work):
    read = rows_read(work)
    if not 0 < read <= MOST_ROWS:
        failures.append(f"{name} read {read} rows")


with running() as service:
    # Real images have many files with the same bytes, such as empty ones.
    for n in range(10):
        files = [put(f"/{at}", "" if at % 4 == 0 else f"{n} {at}") for at in range(30_000)]
        service.add_image(f"large-{n}", None, [files])

    tools = [service.add_image(f"tool-{n}", None, [[put("/tool", f"tool {n}")]]) for n in range(40)]
    chain = [tools[0]]
    for n in range(20):
        chain.append(service.add_image(f"app-{n}", chain[-1], [[put("/version", f"app {n}")]]))
    flag = service.add_flag(["tool 0", "tool 1"])
    service.add_flag([""])

sql("analyze trace, lineage, image, flag")  # As Postgres soon would by itself.

failures = []
paths = [f"/flags/{flag}/images", f"/flags/{flag}/rebuild-order", f"/rebuild-plan?flag={flag}"]
for image in (chain[0], chain[-1]):
    paths += [f"/images/{image}/{rest}" for rest in ("clearance", "files", "files?under=/tool")]
    paths += [f"/flags/{flag}/images/{image}/files"]
    check(f"building on {image}", lambda service: service.add_image("child", image, [[]]))

for path in paths:
    check(path, lambda service: service.get(path))

for source in ("/", "/tool"):
    copies = [copy(tool, source, f"/opt/{tool}") for tool in tools[2:]]
    check(f"copying {source}", lambda service: service.add_image("toolbox", None, [copies]))

assert not failures, "\n".join(failures)
