// The rows that hold an image's contents. src/traces.stet has the SQL that saves and finds them.
import sql { Row }
import ./contents { Contents, Difference, Fate, Place, Trace }
import ./layers { File, LayerId, Origin }

pub data TraceRow is Row {
  path: Text,
  edition: Text,
  fate: Fate,
  origin_image: Int,
  origin_layer: Int,
  origin_path: Text,
  placed_image: Int,
  placed_layer: Int,
}

pub fn TraceRow.file(self) -> File {
  File {
    edition: @edition,
    origin: Origin { image: @origin_image, layer: @origin_layer, path: @origin_path },
    placed_by: LayerId { image: @placed_image, layer: @placed_layer },
  }
}

pub spec fn TraceRow.place(self) -> Place { Place { path: @path, edition: @edition } }

pub spec fn TraceRow.as_trace(self) -> Trace { Trace { file: @file(), fate: @fate } }

// ## Saving

// Stands for a new image's own id, which it only gets when it's saved. Real ids begin at 1.
pub const unsaved_image = 0

fn saved_id(image: Int, new_id: Int) -> Int {
  if image == unsaved_image { new_id } else { image }
}

// The same trace, once the image that it was worked out for has its id.
pub spec fn with_id(trace: Trace, id: Int) -> Trace {
  var saved = trace
  if trace.file.origin.image == unsaved_image { saved.file.origin.image = id }
  if trace.file.placed_by.image == unsaved_image { saved.file.placed_by.image = id }
  saved
}

pub data SavedTrace is Row { image_id: Int, trace: TraceRow, was: Fate? }

pub spec fn SavedTrace.records(self, id: Int, place: Place, difference: Difference) -> Bool {
  @image_id == id
    and @trace.place() == place
    and @was == difference.was
    and if difference.trace.file.edition == place.edition {
      @trace.as_trace() == with_id(difference.trace, id)
    }
}

pub fn to_save(image_id: Int, differences: Map<Place, Difference>) -> List<SavedTrace> {
  // Each difference gets one row, which reads back as the same trace.
  claim result.size == differences.size
  claim every at, entry in differences.entry_list() {
    result[at].records(image_id, entry.key, entry.value)
  }

  differences.map((place, difference) => {
    file = difference.trace.file
    trace = TraceRow {
      path: place.path,
      edition: place.edition,
      fate: difference.trace.fate,
      origin_image: saved_id(file.origin.image, image_id),
      origin_layer: file.origin.layer,
      origin_path: file.origin.path,
      placed_image: saved_id(file.placed_by.image, image_id),
      placed_layer: file.placed_by.layer,
    }

    SavedTrace { image_id, trace, was: difference.was }
  })
}

// ## Loading

pub fn contents_of(rows: [TraceRow]) -> Contents {
  // Each row's file is there, and no other is.
  claim every row in rows { result.shipped.get(row.place()) == row.file() }
  claim every place, _ in result.shipped {
    any row in rows { row.place() == place }
  }

  // The visible files are those that the rows call visible.
  claim every row in rows {
    if row.fate is :visible { result.visible.has(row.path) }
  }

  claim every path, file in result.visible {
    any row in rows {
      row.fate is :visible and row.path == path and row.file() == file
    }
  }

  var loaded = Contents.empty()
  for row in rows {
    loaded.restore(row.path, Trace { file: row.file(), fate: row.fate })
  }

  loaded
}
