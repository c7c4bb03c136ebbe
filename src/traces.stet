// Keeps each image's contents in the database. An image only saves the traces that differ from its
// parent's, so a small layer on a large base stays small. To read one, the nearest row wins.
import json { Json }
import sql { Row }
import server/db { Page, Tx }
import ./access
import ./contents { Contents, Difference, Fate, Place }
import ./layers { File, LayerId, Origin }
import ./trace_rows { TraceRow }

// ## Saving

pub fn save(edit tx: Tx, image_id: Int, differences: Map<Place, Difference>) {
  _ = tx.insert_all(access.new_traces(), trace_rows.to_save(image_id, differences))
}

// ## Reading

// Returns all of an image's traces. A child's id is above its parent's, so the highest is nearest.
pub fn of_image(image_id: Int) -> sql.Rows<TraceRow> {
  """
    select distinct on (path, edition)
      path, edition, fate, origin_image, origin_layer, origin_path, placed_image, placed_layer
    from {access.traces()}
    where image_id = any(array(
      select ancestor_id from {access.lineage()} where lineage.image_id = {image_id}))
    order by path, edition, image_id desc
    """
}

pub fn of_editions(image_id: Int, editions: [Text]) -> sql.Rows<TraceRow> {
  of_image(image_id).where("edition = any({editions}::text[])")
}

// Keeps the traces that are at `path`, or beneath it.
pub fn within(take rows: sql.Rows<TraceRow>, path: Str) -> sql.Rows<TraceRow> {
  if path == "/" { return rows }

  // Paths sort by their bytes, and '0' comes just after '/'.
  rows.where("(path = {path} or path > {path} || '/' and path < {path} || '0')")
}

pub fn load(image_id: Int) -> Contents {
  trace_rows.contents_of(db.all<TraceRow>("select * from {of_image(image_id)}"))
}

// Returns the files that are visible in an image, at `path` or beneath it.
pub fn visible_within(image_id: Int, path: Str) -> Map<Text, File> {
  rows = db.all<TraceRow>("select * from {within(of_image(image_id), path)} where fate = 'visible'")
  Map.of(rows, row => (copy row.path, row.file()))
}

// ## Counting

// `status` is the worst fate that the image has a count for.
pub data Tally is Row { image_id: Int, status: Fate, visible: Int, buried: Int, replaced: Int }

// Counts the traces of these editions by their fates, in every image that has any. Each saved row
// adds one to its fate, and takes one from the fate that it had in the parent. So an image's counts
// are sums over its lineage, and a base's rows are read once, however many images are built on it.
pub fn tallies(editions: [Text]) -> sql.Rows<Tally> {
  """
    select *,
      case when visible > 0 then 'visible' when buried > 0 then 'buried' else 'replaced' end as status
    from (
      select lineage.image_id,
        sum(visible)::bigint as visible, sum(buried)::bigint as buried, sum(replaced)::bigint as replaced
      from (
        select image_id,
          count(*) filter (where fate = 'visible') - count(*) filter (where was = 'visible') as visible,
          count(*) filter (where fate = 'buried') - count(*) filter (where was = 'buried') as buried,
          count(*) filter (where fate = 'replaced') - count(*) filter (where was = 'replaced') as replaced
        from {access.traces()} where edition = any({editions}::text[]) group by image_id
      ) step join {access.lineage()} on lineage.ancestor_id = step.image_id
      group by lineage.image_id
    ) total
    """
}

// `introduces_fault` says that the image's own layers put one of the files that it exposes.
pub data Exposing is Row { image_id: Int, introduces_fault: Bool }

// The images whose tally of visible files is above zero. Only an ancestor that changes that count
// is added in, so a long line of builds that each put the file again costs no more than its length.
pub fn exposing(editions: [Text]) -> sql.Rows<Exposing> {
  """
    with step as (
      select image_id,
        count(*) filter (where fate = 'visible') - count(*) filter (where was = 'visible') as visible,
        bool_or(fate = 'visible' and origin_image = image_id) as introduces_fault
      from {access.traces()} where edition = any({editions}::text[]) group by image_id)
    select image_id, bool_or(introduces_fault) as introduces_fault
    from (
      select image_id, 0 as visible, introduces_fault from step
      union all
      select heir, visible, false from step cross join unnest(array(
        select lineage.image_id from {access.lineage()} where ancestor_id = step.image_id)) heir
      where visible <> 0
    ) part
    group by image_id having sum(visible) > 0
    """
}

// ## Showing

pub data ShownFile is Json {
  path: Text,
  edition: Text,
  fate: Fate,
  origin: Origin,
  placed_by: LayerId,
}

pub fn page(edit tx: Tx, rows: sql.Rows<TraceRow>, wanted: db.PageRequest) -> Page<ShownFile> {
  found = tx.page<TraceRow>(rows, "path, edition", wanted)
  items = found.items.map(row => {
    File { edition, origin, placed_by } = row.file()
    ShownFile { path: row.path, edition, fate: row.fate, origin, placed_by }
  })

  Page { items, next: found.next }
}
