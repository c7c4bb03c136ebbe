// Works out a new image's contents, before any of it is saved. That can take seconds, so it's done
// outside a transaction. It only reads other images, which never change.
import cores
import error
import json { Json }
import server/db
import ./access
import ./changes { Change, CopySources }
import ./contents { Contents, Difference, Place }
import ./layers { Layer, LayerId }
import ./paths { is_beneath }
import ./sizes { Footprint, max_files, max_path_megabytes }
import ./trace_rows { unsaved_image }
import ./traces

// The most that an image may have, with those that it inherits.
const max_layers = 500

// Each source takes a statement to read.
const max_sources = 1000

type Name = Text where 1 <= it.char_count() <= 255
type Note = Text where it.char_count() <= 10_000
type NewLayers = List<NewLayer> where 1 <= it.size <= max_layers, "must have 1 to 500 layers"

pub data NewLayer is Json { note: Note? = none, changes: List<Change> }
pub data NewImage is Json { name: Name, parent: Int? = none, layers: NewLayers }

// An image that's ready to be saved.
pub data PreparedImage {
  name: Text,
  parent: Int?,
  depth: Int,             // Its layers, with those that it inherits.
  submitted: List<Text>,  // Each of its own layers, as JSON.
  built_from: Set<Int>,   // Its parent, and the images that it copies from.
  differences: Map<Place, Difference>,
}

// Fails with 422 if the image can't be built.
pub fn prepare(new: NewImage) -> PreparedImage {
  depth = inherited_depth(new.parent) + new.layers.size
  if depth > max_layers {
    fail too_large("would make over {max_layers} with the parent's")
  }

  sources = load_sources(new.layers)
  inherited = if new.parent is some(parent) { traces.load(parent) } else { Contents.empty() }
  var built_from = Set.of(sources.map((source, _) => source.image))
  if new.parent is some(parent) { built_from.add(parent) }

  // On this core, it would hold up other requests.
  prepared = cores.compute(() => PreparedImage {
    name: new.name,
    parent: new.parent,
    depth,
    submitted: new.layers.map(layer => json.encode(layer)),
    built_from,
    differences: apply_layers(new.layers, inherited, sources),
  })

  prepared else fail error.unavailable("there's too much work to do")
}

fn inherited_depth(parent: Int?) -> u16 {
  id = parent else return 0
  db.one<u16>("select depth from {access.images()} where id = {id}")
    else fail refusal("parent", "isn't an image", "unknown_image")
}

// Stops as soon as the layers are known to write too much.
fn load_sources(new: [NewLayer]) -> CopySources {
  var sources: CopySources = Map(), written = Footprint {}
  for layer in new {
    for change in layer.changes {
      if change is :copy_from(copied) and not sources.has(copied.source()) {
        if sources.size == max_sources { fail too_large("copy from over {max_sources} places") }
        sources[copied.source()] = traces.visible_within(copied.image, copied.from)
      }

      written.add_change(change, sources)
      check_size(written)
    }
  }

  sources
}

// `stack` has the parent's files, and then the layers that `new` makes.
spec fn copies_onto_directory(new: [NewLayer], sources: CopySources, stack: [Layer]) -> Bool {
  any at in 0..new.size {
    any change in new[at].changes {
      any path: Text {
        changes.copies_to(change, sources, path) and layers.finds_directory(stack, at + 1, path)
      }
    }
  }
}

// Returns how the new image's contents differ from its parent's.
fn apply_layers(
  new: [NewLayer],
  inherited: Contents,
  sources: CopySources,
) -> Map<Place, Difference> {
  // Layers that make sense, and aren't too large, are refused just if a copy lands on a directory.
  claim succeeds
    == (to_layers(new, sources) returns added
      and not sizes.footprint_of(inherited.with_layers(added)).is_too_large()
      and not copies_onto_directory(new, sources, [Layer { files: inherited.visible }] + added))

  added = to_layers(new, sources)
  built = inherited.with_layers(added)
  check_size(sizes.footprint_of(built))

  // This comes last, so that a submission with any other problem is refused for that.
  if not sources.is_empty() {
    check_copies(new, sources, [Layer { files: inherited.visible }] + added)
  }

  built.differences_from(inherited)
}

// The id of the layer at this position in a submission.
fn id_at(at: Int) -> LayerId { LayerId { image: unsaved_image, layer: at + 1 } }

fn to_layers(new: [NewLayer], sources: CopySources) -> List<Layer> {
  claim succeeds == every at in 0..new.size {
    changes.to_layer(id_at(at), new[at].changes, sources) returns _
  }

  claim if succeeds {
    every at in 0..new.size {
      changes.to_layer(id_at(at), new[at].changes, sources) returns made
        and identical(made, result[at])
    }
  }

  claim if succeeds {
    result.size == new.size and every at in 0..new.size { has_copies(result[at], new[at], sources) }
  }

  var added = List<Layer>()
  for at, layer in new {
    invariant added.size == at
      and every done in 0..at { has_copies(added[done], new[done], sources) }

    added.push(changes.to_layer(id_at(at), layer.changes, sources) catch refused {
      fail refusal(field_of(at, refused.change), "{refused.problem.message}", "{refused.problem}")
    })
  }

  added
}

// What check_copies needs to know of the stack: each copied file is in the layer that copies it.
spec fn is_made_from(stack: [Layer], new: [NewLayer], sources: CopySources) -> Bool {
  stack.size == new.size + 1
    and every at in 0..new.size { has_copies(stack[at + 1], new[at], sources) }
}

spec fn has_copies(layer: Layer, new: NewLayer, sources: CopySources) -> Bool {
  every change in new.changes {
    every path: Text {
      if changes.copies_to(change, sources, path) { layer.files.has(path) }
    }
  }
}

// Docker would put such a file inside the directory, and a put would replace the directory with it.
// There's no telling which the team meant, and a wrong guess could clear an exposed image.
fn check_copies(new: [NewLayer], sources: CopySources, stack: [Layer]) {
  proved require is_made_from(stack, new, sources)
  claim fails == copies_onto_directory(new, sources, stack)

  overwritten = layers.overwritten_directories(stack)
  for at, layer in new {
    if changes.find_copy_to(layer.changes, sources, overwritten[at + 1]) is some(change) {
      fail refusal(
        field_of(at, change),
        "copies a file onto a directory, so give the file's full path, or hide the directory if you mean to replace it",
        "onto_directory",
      )
    }
  }
}

fn check_size(footprint: Footprint) {
  if footprint.is_too_large() {
    fail too_large("would make over {max_files} files, or {max_path_megabytes} MiB of paths")
  }
}

fn field_of(layer: Int, change: Int) -> Text { "layers[{layer}].changes[{change}]" }

fn too_large(reason: error.Sentence) -> error.Error { refusal("layers", reason, "too_large") }

fn refusal(field: Str, reason: error.Sentence, code: error.Sentence) -> error.Error {
  error.with_field(error.new(422, reason, code), field)
}

// A copy can bury a file by writing beneath it, but never by taking its directory's place.
spec fn may_bury(change: Change, sources: CopySources, path: Text) -> Bool {
  match change {
    :hide(hide) => path == hide.path or is_beneath(path, hide.path)
    :put(put) => is_beneath(path, put.path) or is_beneath(put.path, path)
    :copy_from(_) => any inner: Text {
      changes.copies_to(change, sources, inner) and is_beneath(inner, path)
    }
  }
}

// In a submission that's accepted, a layer only buries a file if one of its changes may.
pub proof fn no_file_is_buried_by_mistake(
  new: [NewLayer],
  sources: CopySources,
  stack: [Layer],
  at: Int,
  path: Text,
) {
  require 0 <= at < new.size, stack.size == new.size + 1
  require not copies_onto_directory(new, sources, stack)
  require changes.to_layer(id_at(at), new[at].changes, sources) returns made
    and identical(made, stack[at + 1])
  claim if layers.file_at(stack[..at + 1], path) is not none
      and layers.file_at(stack[..at + 2], path) is none {
    any change in new[at].changes { may_bury(change, sources, path) }
  }
}
