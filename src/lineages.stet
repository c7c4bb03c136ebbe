// Proves that an image's contents and counts can be had from the differences that its lineage
// saved. None of this runs. The spec functions say what two queries are meant to do, which are
// `traces.of_image` and `tallies.by_fate`. That they do so is only tested.
//
// Two others read the same rows, and aren't described here: `tallies.exposing`, for the rebuild
// order, and `histories.find`, for the plan. Nothing about those is proved.
import ./clearance { FlagTerms, Sighting, judge }
import ./contents { Contents, Fate, Place }
import ./layers { Layer }
import ./trace_rows { SavedTrace, TraceRow, contents_of, to_save, unsaved_image, with_id }

// ## What the SQL does
// `saved` is always the rows of an image and its ancestors.

// What `traces.of_image` selects: for each place, the row of the image with the highest id.
spec fn is_selected(selected: [TraceRow], saved: [SavedTrace]) -> Bool {
  selected.all_distinct(chosen => chosen.place())
    and (every row in saved {
      any chosen in selected { chosen.place() == row.trace.place() }
    })
    and every chosen in selected {
      any row in saved { row.trace == chosen and is_highest(row, saved) }
    }
}

spec fn is_highest(row: SavedTrace, saved: [SavedTrace]) -> Bool {
  every other in saved {
    if other.trace.place() == row.trace.place() { other.image_id <= row.image_id }
  }
}

// What `tallies.by_fate` adds up for one fate.
spec fn tally(saved: [SavedTrace], editions: [Text], fate: Fate) -> Int {
  saved.count(row => editions.has(row.trace.edition) and row.trace.fate == fate)
    - saved.count(row => editions.has(row.trace.edition) and row.was == fate)
}

// ## What's true of the rows

// The last row about a place.
spec fn nearest(saved: [SavedTrace], place: Place) -> TraceRow? {
  claim (result is none) == every row in saved { row.trace.place() != place }
  claim if result is some(found) {
    found.place() == place and any at, row in saved {
      row.trace == found
        and every later in at + 1..saved.size { saved[later].trace.place() != place }
    }
  }

  last = saved.last() else return none
  if last.trace.place() == place { return last.trace }
  nearest(saved[..saved.size - 1], place)
}

// Of two rows about one place, the later is a newer image's.
spec fn is_in_order(saved: [SavedTrace]) -> Bool {
  every later, row in saved {
    every earlier in 0..later {
      if saved[earlier].trace.place() == row.trace.place() {
        saved[earlier].image_id < row.image_id
      }
    }
  }
}

// Each row's `was` is the fate in the last row before it about the same place.
spec fn is_chained(saved: [SavedTrace]) -> Bool {
  every at, row in saved { row.was == nearest(saved[..at], row.trace.place())?.fate }
}

// Whether these rows hold just these contents.
spec fn holds(saved: [SavedTrace], image: Contents) -> Bool {
  is_in_order(saved)
    and is_chained(saved)
    and (every row in saved {
      row.trace.origin_image != unsaved_image and row.trace.placed_image != unsaved_image
    })
    and every place: Place { nearest(saved, place)?.as_trace() == image.trace(place) }
}

// Whether an image with this id can be built on a parent that has these rows.
spec fn can_add(inherited: [SavedTrace], parent: Contents, id: Int) -> Bool {
  holds(inherited, parent) and id != unsaved_image and every row in inherited { row.image_id < id }
}

// ## The proof
// It goes by induction, one image at a time, so it covers a lineage of any length.

// Whether a submission with these layers works out `built`, and saves `rows`.
spec fn is_submitted(
  parent: Contents,
  added: [Layer],
  id: Int,
  built: Contents,
  rows: [SavedTrace],
) -> Bool {
  parent.with_layers(added) returns _
    and identical(parent.with_layers(added), built)
    and built.differences_from(parent) returns _
    and to_save(id, built.differences_from(parent)) returns _
    and to_save(id, built.differences_from(parent)) == rows
}

spec fn is_loaded(loaded: Contents, selected: [TraceRow]) -> Bool {
  contents_of(selected) returns _ and identical(contents_of(selected), loaded)
}

// An image that has no parent inherits no rows, and starts from nothing.
pub proof fn a_lineage_can_begin(id: Int) {
  require id > 0
  claim can_add([], Contents.empty(), id)
}

pub proof fn an_image_reads_back(
  inherited: [SavedTrace],
  parent: Contents,
  added: [Layer],
  id: Int,
  built: Contents,
  rows: [SavedTrace],
  selected: [TraceRow],
  loaded: Contents,
) {
  require can_add(inherited, parent, id), is_submitted(parent, added, id, built, rows)
  require is_selected(selected, inherited + rows), is_loaded(loaded, selected)

  // Every file has the fate and the origin that were worked out, and there are no others.
  claim every place: Place {
    loaded.trace(place) == built.trace(place).map(trace => with_id(trace, id))
  }

  // So the image can be a parent in its turn.
  claim holds(inherited + rows, loaded)

  saved = inherited + rows
  saving_records(parent, added, id, built, rows)
  prove every place: Place {
    nearest(saved, place)?.as_trace() == built.trace(place).map(trace => with_id(trace, id))
  } by {
    nearest_of_both(inherited, rows, place)
  }

  prove is_in_order(saved)
  prove every at, row in rows {
    row.was == nearest(inherited + rows[..at], row.trace.place())?.fate
  }

  prove every place: Place { loaded.trace(place) == nearest(saved, place)?.as_trace() } by {
    loading_restores(saved, selected, loaded, built, place)
  }
}

// The sums over a lineage count the image's files of those editions that met that fate.
pub proof fn tallies_are_counts(
  saved: [SavedTrace],
  image: Contents,
  editions: [Text],
  fate: Fate,
) {
  require holds(saved, image)
  claim tally(saved, editions, fate) == image.shipped.entry_list()
    .count(entry => editions.has(entry.key.edition) and image.trace(entry.key)?.fate == fate)

  entries = image.shipped.entry_list()
  places = entries.map(entry => entry.key)
  prove every row in saved { nearest(saved, row.trace.place()) is not none }
  prove every row in saved { places.has(row.trace.place()) }
  tally_counts_places(saved, places, editions, fate)
}

// A report never calls a flagged file buried or replaced, or leaves the image out, while it's
// visible.
pub proof fn no_visible_file_is_missed(saved: [SavedTrace], image: Contents, editions: [Text]) {
  require holds(saved, image)
  claim (tally(saved, editions, :visible) > 0)
    == any _, file in image.visible { editions.has(file.edition) }

  tallies_are_counts(saved, image, editions, :visible)
}

// An image isn't cleared while a flagged file is visible, whichever ancestor's row records that
// file.
pub proof fn no_exposed_image_is_cleared(
  saved: [SavedTrace],
  image: Contents,
  selected: [TraceRow],
  flags: [FlagTerms],
  sightings: [Sighting],
) {
  require holds(saved, image), is_selected(selected, saved)
  require every row in selected {
    if any flag in flags { flag.editions.has(row.edition) } {
      sightings.has(Sighting { edition: row.edition, fate: row.fate })
    }
  }

  claim every flag in flags {
    every _, file in image.visible {
      if not flag.is_withdrawn and flag.editions.has(file.edition) {
        not judge(flags, sightings).cleared
      }
    }
  }
}

// ## Lemmas

proof fn nearest_of_both(first: [SavedTrace], second: [SavedTrace], place: Place) {
  claim nearest(first + second, place) == (nearest(second, place) else nearest(first, place))

  if second.size > 0 { nearest_of_both(first, second[..second.size - 1], place) }
}

proof fn highest_is_nearest(selected: [TraceRow], saved: [SavedTrace]) {
  require is_in_order(saved), is_selected(selected, saved)
  claim every row in selected { nearest(saved, row.place()) == row }
  claim every place: Place {
    if nearest(saved, place) is some(row) { selected.has(row) }
  }
}

// The rows only have to give the fates of some image. They needn't give its origins.
proof fn loading_restores(
  saved: [SavedTrace],
  selected: [TraceRow],
  loaded: Contents,
  image: Contents,
  place: Place,
) {
  require is_in_order(saved), is_selected(selected, saved), is_loaded(loaded, selected)
  require every other: Place { nearest(saved, other)?.fate == image.trace(other)?.fate }
  claim loaded.trace(place) == nearest(saved, place)?.as_trace()

  highest_is_nearest(selected, saved)
  prove loaded.shipped.get(place) == nearest(saved, place)?.file()
  prove if image.visible.get(place.path) is some(file) {
    nearest(saved, Place { path: place.path, edition: file.edition })?.fate == :visible
  }

  prove if loaded.visible.get(place.path) is some(file) {
    nearest(saved, Place { path: place.path, edition: file.edition })?.fate == :visible
  }
}

proof fn saving_records(
  parent: Contents,
  added: [Layer],
  id: Int,
  built: Contents,
  rows: [SavedTrace],
) {
  require is_submitted(parent, added, id, built, rows)
  claim rows.all_distinct(row => row.trace.place())
  claim every row in rows {
    row.image_id == id
      and row.was == parent.trace(row.trace.place())?.fate
      and built.trace(row.trace.place()) is some(trace)
      and row.trace.as_trace() == with_id(trace, id)
  }

  claim every place: Place {
    built.trace(place) == parent.trace(place) or any row in rows { row.trace.place() == place }
  }
}

spec fn is_counted(saved: [SavedTrace], place: Place, editions: [Text], fate: Fate) -> Bool {
  editions.has(place.edition) and nearest(saved, place)?.fate == fate
}

// Each row changes the fate of one place, and the tally by just as much.
proof fn tally_counts_places(saved: [SavedTrace], places: [Place], editions: [Text], fate: Fate) {
  require is_chained(saved), places.all_distinct(place => place)
  require every row in saved { places.has(row.trace.place()) }
  claim tally(saved, editions, fate)
    == places.count(place => is_counted(saved, place, editions, fate))

  if saved.last() is some(last) {
    before = saved[..saved.size - 1]
    tally_counts_places(before, places, editions, fate)
    if places.find_where(place => place == last.trace.place()) is some(at) {
      count_differs_at(
        places,
        at,
        place => is_counted(before, place, editions, fate),
        place => is_counted(saved, place, editions, fate),
      )
    }
  }
}
