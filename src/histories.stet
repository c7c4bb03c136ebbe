// Reads the flagged files of many images at once, for the plan. An edition may be in millions of
// other images, and an image may have 200,000 other files, so this reads neither of those.
import sql { Row }
import server/db { Tx }
import ./access

// The rows that are saved for a file of these flags, at one path. For each of `images`, `origins`
// has the image that the file came from, or none if it's buried or replaced there.
pub data History is Row { flags: List<Int>, images: List<Int>, origins: List<Int?> }

// Returns the rows of these flags' editions in these images, gathered by their places. Places whose
// rows are alike come as one, so many flagged files that travel together take little memory.
pub fn find(edit tx: Tx, flag_ids: [Int], image_ids: Set<Int>) -> List<History> {
  runs = Runs.of(image_ids)

  // The `order by` has every place list its images in the same order, so that alike ones are equal.
  tx.all<History>("""
    select array_agg(distinct flag_id) as flags, images, origins
    from (
      select flag_id, array_agg(image_id) as images, array_agg(origin) as origins
      from (select * from {rows_in(flag_ids, runs)} found order by path, edition, flag_id, image_id) saved
      group by path, edition, flag_id
    ) place
    group by images, origins
    """)
}

// ## Runs of ids

// Ids are looked up in runs that have no gaps. These are each run's first and last, in order. A
// statement numbers the runs from 1.
data Runs { firsts: List<Int>, lasts: List<Int> }

// A run is short enough that its rows stay in Postgres's cache, from one edition to the next.
const longest_run = 256

fn Runs.of(image_ids: Set<Int>) -> Runs {
  ids = image_ids.keys().sorted()
  Runs {
    firsts: ids.filter(id => id % longest_run == 0 or not image_ids.has(id - 1)),
    lasts: ids.filter(id => (id + 1) % longest_run == 0 or not image_ids.has(id + 1)),
  }
}

// ## The runs that may have an edition

data Hit is Row { flag_id: Int, edition: Text, run: Int }

// This hops along the index of each edition, to its first row from the start of the next run on.
// That takes no more hops than there are runs, or than the edition has rows.
//
// It compares pairs so that Postgres can't choose another index. `collate "C"` is the collation of
// trace.edition, and has `find` sort editions by their bytes, which is quicker than by a language.
fn hits(flag_ids: [Int], runs: Runs) -> sql.Rows<Hit> {
  """
    with recursive hit (flag_id, edition, run) as (
      select id, unnest(editions) collate "C", 0 from {access.flags()} where id = any({flag_ids})
      union all
      select flag_id, hit.edition, width_bucket(found.image_id, {runs.firsts}::bigint[])
      from hit cross join lateral (
        select image_id from {access.traces()}
        where (trace.edition, image_id) >= (hit.edition, ({runs.firsts}::bigint[])[hit.run + 1])
          and trace.edition <= hit.edition
        order by trace.edition, image_id limit 1) found
      where run < {runs.firsts.size})
    select * from hit where run > 0
    """
}

// ## Their rows

// `origin` is the image that the file came from, or none if it isn't visible.
data FlaggedRow is Row { path: Text, edition: Text, flag_id: Int, image_id: Int, origin: Int? }

// `order by run` reads all of one run's editions together, while its rows are in the cache.
// `offset 0` keeps each hit a lookup of its own, or Postgres could join all of an edition's rows.
fn rows_in(flag_ids: [Int], runs: Runs) -> sql.Rows<FlaggedRow> {
  """
    select path, edition, flag_id, image_id, origin
    from (select * from {hits(flag_ids, runs)} hit order by run) hit cross join lateral (
      select path, image_id, case when fate = 'visible' then origin_image end as origin
      from {access.traces()} where trace.edition = hit.edition
        and image_id between ({runs.firsts}::bigint[])[hit.run] and ({runs.lasts}::bigint[])[hit.run]
      offset 0) found
    """
}
