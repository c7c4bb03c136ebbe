// Keeps each image's contents in the database. An image only saves the traces that differ from its
// parent's, so a small layer on a large base stays small. To read one, the nearest row wins.
// src/tallies.stet and src/histories.stet read many images' rows at once.
import json { Json }
import sql { Row }
import server/db { Page, Tx }
import ./access
import ./contents { Contents, Difference, Fate, Place }
import ./layers { File, LayerId, Origin }
import ./trace_rows { TraceRow }

// ## Saving

pub fn save(edit tx: Tx, image_id: Int, differences: Map<Place, Difference>) {
  _ = tx.insert_all(access.new_traces(), trace_rows.to_save(image_id, differences))
}

// ## Reading

// Returns all of an image's traces. A child's id is above its parent's, so the highest is nearest.
pub fn of_image(image_id: Int) -> sql.Rows<TraceRow> {
  """
    select distinct on (path, edition)
      path, edition, fate, origin_image, origin_layer, origin_path, placed_image, placed_layer
    from {access.traces()}
    where image_id = any(array(
      select ancestor_id from {access.lineage()} where lineage.image_id = {image_id}))
    order by path, edition, image_id desc
    """
}

pub fn of_editions(image_id: Int, editions: [Text]) -> sql.Rows<TraceRow> {
  of_image(image_id).where("edition = any({editions}::text[])")
}

// Keeps the traces that are at `path`, or beneath it.
pub fn within(take rows: sql.Rows<TraceRow>, path: Str) -> sql.Rows<TraceRow> {
  if path == "/" { return rows }

  // Paths sort by their bytes, and '0' comes just after '/'.
  rows.where("(path = {path} or path > {path} || '/' and path < {path} || '0')")
}

pub fn load(image_id: Int) -> Contents {
  trace_rows.contents_of(db.all<TraceRow>("select * from {of_image(image_id)}"))
}

// Returns the files that are visible in an image, at `path` or beneath it.
pub fn visible_within(image_id: Int, path: Str) -> Map<Text, File> {
  rows = db.all<TraceRow>("select * from {within(of_image(image_id), path)} where fate = 'visible'")
  Map.of(rows, row => (copy row.path, row.file()))
}

// ## Showing

pub data ShownFile is Json {
  path: Text,
  edition: Text,
  fate: Fate,
  origin: Origin,
  placed_by: LayerId,
}

pub fn page(edit tx: Tx, rows: sql.Rows<TraceRow>, wanted: db.PageRequest) -> Page<ShownFile> {
  found = tx.page<TraceRow>(rows, "path, edition", wanted)
  items = found.items.map(row => {
    File { edition, origin, placed_by } = row.file()
    ShownFile { path: row.path, edition, fate: row.fate, origin, placed_by }
  })

  Page { items, next: found.next }
}
