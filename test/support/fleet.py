"""Eight teams' names, which go by their numbers and are built in rounds, and 50 libraries to flag."""
from concurrent.futures import ThreadPoolExecutor

from service import put, sql

TEAMS = 8
LIBRARIES = [put(f"/lib/{n}", f"bad {n}") for n in range(50)]

# Checking these takes most of the time that it takes to add rows.
DROP_FOREIGN_KEYS = """
    set client_min_messages = warning;
    alter table trace drop constraint if exists trace_image_id_fkey;
    alter table lineage drop constraint if exists lineage_image_id_fkey,
        drop constraint if exists lineage_ancestor_id_fkey;"""


def flag_libraries(admin, editions=1):
    """Raises a flag for each library. Its other editions are in no image."""
    return [
        admin.add_flag([f"bad {n}"] + [f"other {n} {other}" for other in range(editions - 1)])
        for n in range(len(LIBRARIES))
    ]


class Fleet:
    def __init__(self, admin, names):
        self.teams = [admin.add_team(f"team-{n}") for n in range(TEAMS)]
        self.newest = [None] * names

    def owner(self, name):
        return self.teams[name % TEAMS]

    def add(self, name, parent, changes):
        return self.owner(name).add_image(f"name-{name}", parent, [changes])

    def build(self, recipe, rounds=1, callers=1):
        """Builds every name in each round. `recipe` takes a name's number and every name's last build,
        and returns a parent and changes. With one caller, a round's ids are in the names' order."""
        names = range(len(self.newest))
        with ThreadPoolExecutor(callers) as pool:
            for _ in range(rounds):
                self.newest = list(pool.map(lambda name: self.add(name, *recipe(name, self.newest)), names))

    def build_daily(self, recipe, days):
        """Submitting takes too long, so after three days this repeats the last one's rows. It leaves
        out the layers' JSON, which no report reads."""
        self.build(recipe, rounds=3)
        size, more = len(self.newest), days - 3
        today, yesterday = self.newest[0], self.newest[0] - size

        def moved(column):
            return f"{column} + case when {column} >= {yesterday} then day * {size} else 0 end"

        each_day = f"generate_series(1, {more}) day"
        sql(f"""{DROP_FOREIGN_KEYS}
            insert into image (id, owner_id, name, parent_id, layers, depth)
            select {moved("id")}, owner_id, name, {moved("parent_id")}, layers,
                depth + case when parent_id between {yesterday} and {today - 1} then day else 0 end
            from {each_day}, image where id >= {today} order by 1;
            select setval('image_id_seq', max(id)) from image;

            insert into dependency select {moved("image_id")}, {moved("source_id")}
            from {each_day}, dependency where image_id >= {today} order by 1;

            insert into lineage with recursive line (image_id, ancestor_id) as (
                select id, id from image where id > {self.newest[-1]}
                union all
                select image_id, parent_id from line join image on id = ancestor_id where parent_id is not null)
            select * from line order by 1, 2;

            create temporary table last_day as select * from trace where image_id >= {today};
            do $$ begin for day in 1..{more} loop
                insert into trace select {moved("image_id")}, path, edition, fate, was,
                    {moved("origin_image")}, origin_layer, origin_path, {moved("placed_image")}, placed_layer
                from last_day;
            end loop; end $$""")
        self.newest = [image + more * size for image in self.newest]
