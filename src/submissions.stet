// Submitting an image. It's saved in one transaction, and nothing changes it afterward.
import error
import json { Json }
import sql { Row }
import server/db { Tx }
import server/http { Created, SignedIn }
import server/row
import server/verbs { Verbs }
import ./access
import ./changes { Change, Sources }
import ./contents { Contents }
import ./images { Image }
import ./layers { Layer, LayerId }
import ./sizes { Footprint, max_files, max_path_megabytes }
import ./traces

// The most that an image may have, with those that it inherits.
const max_layers = 500

// Each source takes a statement to read.
const max_sources = 1000

// The largest image takes seconds, so it gets more than the usual time and memory.
const options = http.Options { max_body: 32 << 20, cpu: 20s, time_limit: 3m, memory: 2 << 30 }

pub fn add_routes(edit router: http.Router<Text>) {
  router.with(options, large => large.change("POST /images", submit))
}

type Name = Text where 1 <= it.char_count() <= 255
type Note = Text where it.char_count() <= 10_000
type NewLayers = List<NewLayer> where 1 <= it.size <= max_layers, "must have 1 to 500 layers"

data NewLayer is Json { note: Note? = none, changes: List<Change> }
data NewImage is Json { name: Name, parent: Int? = none, layers: NewLayers }

fn submit(caller: SignedIn<Text>, edit tx: Tx, new: NewImage) -> Created<Image> {
  // These are read first, so that an image's id is above those of all that it's built from.
  sources = load_sources(edit tx, new.layers)
  id = add_image(edit tx, caller, new)
  var added = List<Layer>()
  for at, layer in new.layers {
    added.push(to_layer(LayerId { image: id, layer: at + 1 }, layer.changes, sources))
  }

  inherited = if new.parent is some(parent) {
    traces.load(edit tx, parent)
  } else {
    Contents.empty()
  }

  built = inherited.with_layers(added)
  check_size(sizes.footprint_of(built))
  traces.save(edit tx, id, built.differences_from(inherited))
  save_layers(edit tx, id, new.layers)
  save_dependencies(edit tx, id, new.parent, sources)
  Created(images.get(edit tx, id))
}

// Stops as soon as the layers are known to write too much.
fn load_sources(edit tx: Tx, new: [NewLayer]) -> Sources {
  var sources: Sources = Map(), written = Footprint {}
  for layer in new {
    for change in layer.changes {
      if change is :copy_from(copied) and not sources.has(copied.source()) {
        if sources.size == max_sources { fail too_large("copy from over {max_sources} places") }
        sources[copied.source()] = traces.visible_within(edit tx, copied.image, copied.from)
      }

      written.add_change(change, sources)
      check_size(written)
    }
  }

  sources
}

// Adds the image's own row and its lineage, and returns its id.
fn add_image(edit tx: Tx, caller: SignedIn<Text>, new: NewImage) -> Int {
  depth = inherited_depth(edit tx, new.parent) + new.layers.size
  if depth > max_layers {
    fail too_large("would make over {max_layers} with the parent's")
  }

  id = row.required(tx.execute_one<Int>("""
    insert into {access.own_images(caller)} (owner_id, name, parent_id, layers, depth)
    values ({access.account_id(caller)}, {new.name}, {new.parent}, {new.layers.size}, {depth})
    returning id
    """))

  ancestors =
    tx.all<Int>("select ancestor_id from {access.lineage()} where image_id = {new.parent}")
  _ = tx.insert_all(
    access.new_lineage(),
    (ancestors + [id]).map(ancestor_id => Ancestry { image_id: id, ancestor_id }),
  )
  id
}

data Ancestry is Row { image_id: Int, ancestor_id: Int }

fn inherited_depth(edit tx: Tx, parent: Int?) -> u16 {
  id = parent else return 0
  tx.one<u16>("select depth from {access.images()} where id = {id}")
    else fail refusal("parent", "isn't an image", "unknown_image")
}

fn to_layer(id: LayerId, listed: [Change], sources: Sources) -> Layer {
  changes.to_layer(id, listed, sources) catch refused {
    field = "layers[{id.layer - 1}].changes[{refused.change}]"
    fail refusal(field, "{refused.problem.message}", "{refused.problem}")
  }
}

data LayerRow is Row { image_id: Int, number: Int, submitted: Text }

fn save_layers(edit tx: Tx, image_id: Int, new: [NewLayer]) {
  rows = List.filled_by(new.size, at => LayerRow {
    image_id,
    number: at + 1,
    submitted: json.encode(new[at]),
  })

  _ = tx.insert_all(access.new_layers(), rows)
}

data Dependency is Row { image_id: Int, source_id: Int }

fn save_dependencies(edit tx: Tx, image_id: Int, parent: Int?, sources: Sources) {
  var ids = Set.of(sources.map((source, _) => source.image))
  if parent is some(id) { ids.add(id) }
  _ = tx.insert_all(
    access.new_dependencies(),
    ids.map(source_id => Dependency { image_id, source_id }),
  )
}

fn check_size(footprint: Footprint) {
  if footprint.is_too_large() {
    fail too_large("would make over {max_files} files, or {max_path_megabytes} MiB of paths")
  }
}

fn too_large(reason: error.Sentence) -> error.Error { refusal("layers", reason, "too_large") }

fn refusal(field: Str, reason: error.Sentence, code: error.Sentence) -> error.Error {
  error.with_field(error.new(422, reason, code), field)
}
