#!/usr/bin/env python3
"""Checks that other teams' large images don't slow down work on small ones.

It counts the rows that Postgres reads, which unlike a time is the same on every machine.
"""
import os
import subprocess
import sys
import time
from pathlib import Path

sys.dont_write_bytecode = True
sys.path.insert(0, str(Path(__file__).parent / "support"))
from service import copy, put, running


def sql(statement):
    command = ["psql", "-XAtc", statement, os.environ["DATABASE_URL"]]
    return subprocess.run(command, check=True, stdout=subprocess.PIPE, text=True).stdout


def traces_read():
    # A connection reports the last of its counts as it closes.
    others = """select count(*) from pg_stat_activity where datname = current_database()
        and backend_type = 'client backend' and pid <> pg_backend_pid()"""
    deadline = time.monotonic() + 60
    while int(sql(others)) > 0:
        assert time.monotonic() < deadline, "the server's connections didn't close"
        time.sleep(0.05)
    return int(sql("""select seq_tup_read
        + (select sum(idx_tup_read) from pg_stat_user_indexes where relname = 'trace')
        from pg_stat_user_tables where relname = 'trace'"""))


def traces_read_by(work):
    before = traces_read()
    with running() as service:
        work(service)
    return traces_read() - before


with running() as service:
    for n in range(10):
        service.add_image(f"large-{n}", None, [[put(f"/{at}", f"{n} {at}") for at in range(30_000)]])
    tools = [service.add_image(f"tool-{n}", None, [[put("/tool", str(n))]]) for n in range(40)]

sql("analyze trace, lineage, image")  # As Postgres soon would by itself.

copies = [copy(tool, "/", f"/{tool}") for tool in tools]
read = traces_read_by(lambda service: service.add_image("toolbox", None, [copies]))
assert len(tools) <= read <= 1000, f"copying 40 files read {read} rows"
