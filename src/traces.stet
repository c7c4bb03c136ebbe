// Keeps each image's contents in the database. An image only saves the traces that differ from its
// parent's, so a small layer on a large base stays small. To read one, the nearest row wins.
import json { Json }
import sql { Row }
import server/db { Page, Tx }
import ./access
import ./contents { Contents, Difference, Fate, Place, Trace }
import ./layers { File, LayerId, Origin }

pub data TraceRow is Row {
  path: Text,
  edition: Text,
  fate: Fate,
  origin_image: Int,
  origin_layer: Int,
  origin_path: Text,
  placed_image: Int,
  placed_layer: Int,
}

fn TraceRow.file(self) -> File {
  File {
    edition: @edition,
    origin: Origin { image: @origin_image, layer: @origin_layer, path: @origin_path },
    placed_by: LayerId { image: @placed_image, layer: @placed_layer },
  }
}

// ## Saving

// Stands for a new image's own id, which it only gets when it's saved. Real ids begin at 1.
pub const unsaved_image = 0

fn saved_id(image: Int, new_id: Int) -> Int {
  if image == unsaved_image { new_id } else { image }
}

data SavedTrace is Row { image_id: Int, trace: TraceRow, was: Fate? }

pub fn save(edit tx: Tx, image_id: Int, differences: Map<Place, Difference>) {
  rows = differences.map((place, difference) => {
    file = difference.trace.file
    trace = TraceRow {
      path: place.path,
      edition: place.edition,
      fate: difference.trace.fate,
      origin_image: saved_id(file.origin.image, image_id),
      origin_layer: file.origin.layer,
      origin_path: file.origin.path,
      placed_image: saved_id(file.placed_by.image, image_id),
      placed_layer: file.placed_by.layer,
    }

    SavedTrace { image_id, trace, was: difference.was }
  })

  _ = tx.insert_all(access.new_traces(), rows)
}

// ## Reading

// Returns all of an image's traces. A child's id is above its parent's, so the highest is nearest.
pub fn of_image(image_id: Int) -> sql.Rows<TraceRow> {
  """
    select distinct on (path, edition)
      path, edition, fate, origin_image, origin_layer, origin_path, placed_image, placed_layer
    from {access.traces()}
    where image_id = any(array(
      select ancestor_id from {access.lineage()} where lineage.image_id = {image_id}))
    order by path, edition, image_id desc
    """
}

pub fn of_editions(image_id: Int, editions: [Text]) -> sql.Rows<TraceRow> {
  of_image(image_id).where("edition = any({editions}::text[])")
}

// Keeps the traces that are at `path`, or beneath it.
pub fn within(take rows: sql.Rows<TraceRow>, path: Str) -> sql.Rows<TraceRow> {
  if path == "/" { return rows }

  // Paths sort by their bytes, and '0' comes just after '/'.
  rows.where("(path = {path} or path > {path} || '/' and path < {path} || '0')")
}

pub fn load(image_id: Int) -> Contents {
  var loaded = Contents.empty()
  for row in db.all<TraceRow>("select * from {of_image(image_id)}") {
    loaded.restore(row.path, Trace { file: row.file(), fate: row.fate })
  }

  loaded
}

// Returns the files that are visible in an image, at `path` or beneath it.
pub fn visible_within(image_id: Int, path: Str) -> Map<Text, File> {
  rows = db.all<TraceRow>("select * from {within(of_image(image_id), path)} where fate = 'visible'")
  Map.of(rows, row => (copy row.path, row.file()))
}

// ## Counting

// `status` is the worst fate that the image has a count for.
pub data Tally is Row { image_id: Int, status: Fate, visible: Int, buried: Int, replaced: Int }

// Counts the traces of these editions by their fates, in every image that has any. Each saved row
// adds one to its fate, and takes one from the fate that it had in the parent. So an image's counts
// are sums over its lineage, and a base's rows are read once, however many images are built on it.
pub fn tallies(editions: [Text]) -> sql.Rows<Tally> {
  """
    select *,
      case when visible > 0 then 'visible' when buried > 0 then 'buried' else 'replaced' end as status
    from (
      select lineage.image_id,
        sum(visible)::bigint as visible, sum(buried)::bigint as buried, sum(replaced)::bigint as replaced
      from (
        select image_id,
          count(*) filter (where fate = 'visible') - count(*) filter (where was = 'visible') as visible,
          count(*) filter (where fate = 'buried') - count(*) filter (where was = 'buried') as buried,
          count(*) filter (where fate = 'replaced') - count(*) filter (where was = 'replaced') as replaced
        from {access.traces()} where edition = any({editions}::text[]) group by image_id
      ) step join {access.lineage()} on lineage.ancestor_id = step.image_id
      group by lineage.image_id
    ) total
    """
}

// ## Showing

pub data ShownFile is Json {
  path: Text,
  edition: Text,
  fate: Fate,
  origin: Origin,
  placed_by: LayerId,
}

pub fn page(edit tx: Tx, rows: sql.Rows<TraceRow>, wanted: db.PageRequest) -> Page<ShownFile> {
  found = tx.page<TraceRow>(rows, "path, edition", wanted)
  items = found.items.map(row => {
    File { edition, origin, placed_by } = row.file()
    ShownFile { path: row.path, edition, fate: row.fate, origin, placed_by }
  })

  Page { items, next: found.next }
}
