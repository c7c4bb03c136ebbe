#!/usr/bin/env python3
"""Checks that the tables and their indexes grow by at most half as much again as teams are charged."""
import random
import string
import sys
from pathlib import Path

sys.dont_write_bytecode = True
sys.path.insert(0, str(Path(__file__).parent / "support"))
from service import at_once, copy, hide, put, running, sql

FILES = 2000

# Charging far more would meet any ratio. So a file at a path of 40 bytes has to cost under this
# many bytes to put, and to copy. Both are a few percent above what it costs.
MOST_PUT_CHARGE = 553
MOST_COPY_CHARGE = 456

rng = random.Random(1)
failures = []


def word(length):
    """Postgres can't compress these."""
    return "".join(rng.choices(string.ascii_letters + string.digits, k=length))


def stored():
    return int(sql("""select sum(pg_total_relation_size(oid)) from pg_class
        where relkind = 'r' and relnamespace = current_schema()::regnamespace"""))


def charged():
    return int(sql("select coalesce(sum(bytes), 0) from usage"))


def check(name, work):
    before = stored(), charged()
    result = work()
    ratio = (stored() - before[0]) / (charged() - before[1])
    print(f"{ratio:.2f}  {name}")
    if ratio > 1.5:
        failures.append(f"{name} stored {ratio:.2f} times its charge")
    return result


def check_files(teams, length, order):
    """An index's pages are emptiest if its keys come in falling order, or from several teams at once."""
    directory = "/" + word(length - 8)
    files = [put(f"{directory}/{word(6)}", word(8)) for _ in range(FILES)]
    if order != "any":
        files.sort(key=lambda file: file[order], reverse=True)

    name = f"paths of {length} bytes in {order} order"
    source = check(f"putting {name}", lambda: teams[0].add_image("put", None, [files]))
    for verb, parent, change in [("copying", None, copy(source, "/", "/")), ("hiding", source, hide(directory))]:
        check(f"{verb} {name}", lambda: at_once(teams, lambda team: team.add_image(verb, parent, [[change]])))


def add_empty_images(team, name, note):
    for _ in range(200):
        team.headers["idempotency-key"] = word(100)
        team.call("/images", {"name": name(), "layers": [{"note": note(), "changes": []}]}, 201)
    del team.headers["idempotency-key"]


def wide_text(length):
    return "".join(chr(rng.randrange(0x20000, 0x2A000)) for _ in range(length))


def charge_per_file(team, changes):
    before = charged()
    image = team.add_image("ordinary", None, [changes])
    return image, (charged() - before) / FILES


with running() as admin:
    teams = [admin.add_team(f"team-{n}") for n in range(3)]
    team = teams[0]
    base = team.add_image("base", None, [[put("/" + word(8), word(8)) for _ in range(20_000)]])
    for length in (20, 100, 250, 1000):
        check(f"a copy to {length}", lambda: team.add_image("copy", None, [[copy(base, "/", "/" + word(length))]]))

    for shortest, longest in [(9, 30), (31, 100), (101, 500), (501, 1023), (1024, 1024)]:
        check_files(teams, rng.randint(shortest, longest), "any")
        check_files(teams, rng.randint(shortest, longest), rng.choice(["path", "edition"]))

    check("short names", lambda: add_empty_images(team, lambda: word(8), lambda: None))
    check("long names", lambda: add_empty_images(team, lambda: wide_text(255), lambda: None))
    check("long notes", lambda: add_empty_images(team, lambda: "noted", lambda: wide_text(rng.randint(300, 3000))))

    source, put_charge = charge_per_file(team, [put("/" + word(39), word(8)) for _ in range(FILES)])
    _, copy_charge = charge_per_file(team, [copy(source, "/", "/")])
    assert put_charge < MOST_PUT_CHARGE and copy_charge < MOST_COPY_CHARGE, (put_charge, copy_charge)

assert not failures, "\n".join(failures)
