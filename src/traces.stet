// Keeps each image's contents in the database. An image only saves the traces that differ from its
// parent's, so a small layer on a large base stays small. To read one, the nearest row wins.
import json { Json }
import sql { Row }
import server/db { Page, Tx }
import ./access
import ./contents { Contents, Difference, Fate, Place }
import ./exposures { History }
import ./layers { File, LayerId, Origin }
import ./trace_rows { TraceRow }

// ## Saving

pub fn save(edit tx: Tx, image_id: Int, differences: Map<Place, Difference>) {
  _ = tx.insert_all(access.new_traces(), trace_rows.to_save(image_id, differences))
}

// ## Reading

// Returns all of an image's traces. A child's id is above its parent's, so the highest is nearest.
pub fn of_image(image_id: Int) -> sql.Rows<TraceRow> {
  """
    select distinct on (path, edition)
      path, edition, fate, origin_image, origin_layer, origin_path, placed_image, placed_layer
    from {access.traces()}
    where image_id = any(array(
      select ancestor_id from {access.lineage()} where lineage.image_id = {image_id}))
    order by path, edition, image_id desc
    """
}

pub fn of_editions(image_id: Int, editions: [Text]) -> sql.Rows<TraceRow> {
  of_image(image_id).where("edition = any({editions}::text[])")
}

// Keeps the traces that are at `path`, or beneath it.
pub fn within(take rows: sql.Rows<TraceRow>, path: Str) -> sql.Rows<TraceRow> {
  if path == "/" { return rows }

  // Paths sort by their bytes, and '0' comes just after '/'.
  rows.where("(path = {path} or path > {path} || '/' and path < {path} || '0')")
}

pub fn load(image_id: Int) -> Contents {
  trace_rows.contents_of(db.all<TraceRow>("select * from {of_image(image_id)}"))
}

// Returns the files that are visible in an image, at `path` or beneath it.
pub fn visible_within(image_id: Int, path: Str) -> Map<Text, File> {
  rows = db.all<TraceRow>("select * from {within(of_image(image_id), path)} where fate = 'visible'")
  Map.of(rows, row => (copy row.path, row.file()))
}

// Ids are looked up in runs that have no gaps. A run is short enough that its rows stay in
// Postgres's cache, from one edition to the next.
const longest_run = 256

// Returns the rows of these flags' editions in these images, gathered by their places. Places whose
// rows are alike come as one, so many flagged files that travel together take little memory.
//
// An edition may be in millions of other images, and an image may have 200,000 other files. So
// `hit` hops along the index of each edition, to its first row from the start of the next run on.
// That takes no more hops than there are runs, or than the edition has rows. It compares pairs so
// that Postgres can't choose another index.
pub fn histories(flag_ids: [Int], image_ids: Set<Int>) -> sql.Rows<History> {
  ids = image_ids.keys().sorted()
  firsts = ids.filter(id => id % longest_run == 0 or not image_ids.has(id - 1))
  lasts = ids.filter(id => (id + 1) % longest_run == 0 or not image_ids.has(id + 1))
  """
    with recursive hit (flag_id, edition, run) as (
      select id, unnest(editions) collate "C", 0 from {access.flags()} where id = any({flag_ids})
      union all
      select flag_id, hit.edition, width_bucket(found.image_id, {firsts}::bigint[])
      from hit cross join lateral (
        select image_id from {access.traces()}
        where (trace.edition, image_id) >= (hit.edition, ({firsts}::bigint[])[hit.run + 1])
          and trace.edition <= hit.edition
        order by trace.edition, image_id limit 1) found
      where run < {firsts.size})
    select array_agg(distinct flag_id) as flags, images, origins
    from (
      select flag_id, array_agg(image_id) as images, array_agg(origin) as origins
      from (
        select path, edition, flag_id, image_id, origin
        from (select * from hit where run > 0 order by run) hit cross join lateral (
          select path, image_id, case when fate = 'visible' then origin_image end as origin
          from {access.traces()} where trace.edition = hit.edition
            and image_id between ({firsts}::bigint[])[hit.run] and ({lasts}::bigint[])[hit.run]
          offset 0) found
        order by path, edition, flag_id, image_id
      ) saved
      group by path, edition, flag_id
    ) place
    group by images, origins
    """
}

// ## Counting

// `status` is the worst fate that the image has a count for.
pub data Tally is Row { image_id: Int, status: Fate, visible: Int, buried: Int, replaced: Int }

// Counts the traces of these editions by their fates, in every image that has any. Each saved row
// adds one to its fate, and takes one from the fate that it had in the parent. So an image's counts
// are sums over its lineage, and a base's rows are read once, however many images are built on it.
pub fn tallies(editions: [Text]) -> sql.Rows<Tally> {
  """
    select *,
      case when visible > 0 then 'visible' when buried > 0 then 'buried' else 'replaced' end as status
    from (
      select lineage.image_id,
        sum(visible)::bigint as visible, sum(buried)::bigint as buried, sum(replaced)::bigint as replaced
      from (
        select image_id,
          count(*) filter (where fate = 'visible') - count(*) filter (where was = 'visible') as visible,
          count(*) filter (where fate = 'buried') - count(*) filter (where was = 'buried') as buried,
          count(*) filter (where fate = 'replaced') - count(*) filter (where was = 'replaced') as replaced
        from {access.traces()} where edition = any({editions}::text[]) group by image_id
      ) step join {access.lineage()} on lineage.ancestor_id = step.image_id
      group by lineage.image_id
    ) total
    """
}

// `introduces_fault` says that the image's own layers put one of the files that it exposes.
pub data Exposing is Row { image_id: Int, introduces_fault: Bool }

// The images whose tally of visible files is above zero. Only an ancestor that changes that count
// is added in, so a long line of builds that each put the file again costs no more than its length.
pub fn exposing(editions: [Text]) -> sql.Rows<Exposing> {
  """
    with step as (
      select image_id,
        count(*) filter (where fate = 'visible') - count(*) filter (where was = 'visible') as visible,
        bool_or(fate = 'visible' and origin_image = image_id) as introduces_fault
      from {access.traces()} where edition = any({editions}::text[]) group by image_id)
    select image_id, bool_or(introduces_fault) as introduces_fault
    from (
      select image_id, 0 as visible, introduces_fault from step
      union all
      select heir, visible, false from step cross join unnest(array(
        select lineage.image_id from {access.lineage()} where ancestor_id = step.image_id)) heir
      where visible <> 0
    ) part
    group by image_id having sum(visible) > 0
    """
}

// ## Showing

pub data ShownFile is Json {
  path: Text,
  edition: Text,
  fate: Fate,
  origin: Origin,
  placed_by: LayerId,
}

pub fn page(edit tx: Tx, rows: sql.Rows<TraceRow>, wanted: db.PageRequest) -> Page<ShownFile> {
  found = tx.page<TraceRow>(rows, "path, edition", wanted)
  items = found.items.map(row => {
    File { edition, origin, placed_by } = row.file()
    ShownFile { path: row.path, edition, fate: row.fate, origin, placed_by }
  })

  Page { items, next: found.next }
}
