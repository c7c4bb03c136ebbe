// What an image holds: its visible files, and what became of every other that its layers shipped.
import json { Json }
import sql { Row }
import ./layers { File, Layer, file_at }

pub type Fate =
  | visible   // It's in the final contents.
  | buried    // No file is at its path now, but its bytes are still in a lower layer.
  | replaced  // Another edition is at its path now.

pub Fate is Json
pub Fate is Row

// One edition at one path.
pub data Place { path: Text, edition: Text }

// What became of the file that was last put in some place.
pub data Trace { file: File, fate: Fate }

pub type Contents {
  pub readonly visible: Map<Text, File> = Map(),
  pub readonly shipped: Map<Place, File> = Map(),
}
  // A visible file is the last that was put in its place, so both have the same origin.
  claim every path, file in @visible { @shipped.get(Place { path, edition: file.edition }) == file }
  claim every place, file in @shipped { file.edition == place.edition }

pub fn Contents.empty() -> Contents { Contents {} }

// Adds a trace that was saved.
pub fn Contents.restore(edit self, path: Text, trace: Trace) {
  earlier = @shipped.put(Place { path, edition: trace.file.edition }, trace.file)
  if earlier is not none { panic("only the nearest trace of each place is read") }
  if trace.fate is :visible { @visible[path] = trace.file }
}

// Returns none if no layer ever put that edition at that path.
pub fn Contents.trace(self, place: Place) -> Trace? {
  claim result?.file == @shipped.get(place)
  claim if result is some(trace) {
    match @visible.get(place.path) {
      none => trace.fate is :buried
      some(file) if file.edition == place.edition => trace.fate is :visible and trace.file == file
      some(_) => trace.fate is :replaced
    }
  }

  shipped = try @shipped.get(place)
  now = @visible.get(place.path) else return Trace { file: shipped, fate: :buried }
  if now.edition != place.edition { return Trace { file: shipped, fate: :replaced } }
  Trace { file: now, fate: :visible }
}

spec fn ships(layer: Layer, place: Place) -> Bool {
  layer.files.get(place.path) is some(file) and file.edition == place.edition
}

// The file that the nearest layer to put that edition at that path put there.
spec fn last_shipped(stack: [Layer], place: Place) -> File? {
  nearest = stack.last() else return none
  if ships(nearest, place) { return nearest.files.get(place.path) }
  last_shipped(stack[..stack.size - 1], place)
}

proof fn what_shows_was_shipped_last(base: Layer, added: [Layer], path: Text) {
  claim if file_at([base] + added, path) is some(file) {
    (last_shipped(added, Place { path, edition: file.edition }) else base.files.get(path)) == file
  }

  if added.size > 0 {
    what_shows_was_shipped_last(base, added[..added.size - 1], path)
  }
}

// Returns the contents of an image that adds these layers to this one.
pub fn Contents.with_layers(self, added: [Layer]) -> Contents {
  claim every path: Text {
    result.visible.get(path) == file_at([Layer { files: @visible }] + added, path)
  }

  // No file is forgotten, and none is made up.
  claim every place: Place {
    result.shipped.has(place) == (@shipped.has(place) or any layer in added { ships(layer, place) })
  }

  // Whatever a file's fate, its origin and placing layer are those that it was last put there with.
  claim every place: Place {
    result.shipped.get(place) == (last_shipped(added, place) else @shipped.get(place))
  }

  var shipped = copy @shipped
  for at, layer in added {
    invariant every place: Place {
      shipped.get(place) == (last_shipped(added[..at], place) else @shipped.get(place))
    }

    for path, file in layer.files {
      invariant every place: Place {
        shipped.get(place)
          == if ships(layer, place) and not _rest.has(place.path) {
            layer.files.get(place.path)
          } else {
            last_shipped(added[..at], place) else @shipped.get(place)
          }
      }

      shipped[Place { path, edition: file.edition }] = file
    }
  }

  prove every path: Text {
    if file_at([Layer { files: @visible }] + added, path) is some(file) {
      shipped.get(Place { path, edition: file.edition }) == file
    }
  } by {
    what_shows_was_shipped_last(Layer { files: @visible }, added, path)
  }

  Contents { visible: layers.flatten([Layer { files: @visible }] + added), shipped }
}

// A trace that isn't the same as in the image's parent. `was` is its fate there, if it had one.
pub data Difference { trace: Trace, was: Fate? }

// Returns what has to be saved for an image, so that the rest can be read from its parent.
pub fn Contents.differences_from(self, parent: Contents) -> Map<Place, Difference> {
  claim every place, _ in @shipped { result.has(place) == (@trace(place) != parent.trace(place)) }
  claim every place, difference in result {
    difference.trace == @trace(place) and difference.was == parent.trace(place)?.fate
  }

  var differences = Map<Place, Difference>()
  for place, _ in @shipped {
    before = parent.trace(place)
    if @trace(place) is some(trace) and trace != before {
      differences[place] = Difference { trace, was: before?.fate }
    }
  }

  differences
}

// A visible file is never missed, or passed off as buried or replaced.
pub proof fn visible_files_are_traced(image: Contents) {
  claim every path, file in image.visible {
    image.trace(Place { path, edition: file.edition }) == Trace { file, fate: :visible }
  }
}
