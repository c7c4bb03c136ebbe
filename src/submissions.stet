// Submitting an image. It's saved in one transaction, and nothing changes it afterward.
import error
import json { Json }
import sql { Row }
import server/db { Tx }
import server/http { Created, SignedIn }
import server/row
import server/verbs { Verbs }
import ./access
import ./changes { Change, Sources }
import ./contents { Contents }
import ./images { Image }
import ./layers { Layer, LayerId }
import ./traces

// The most that an image may have, with those that it inherits.
const max_layers = 500

pub fn add_routes(edit router: http.Router<Text>) {
  router.with(http.Options { max_body: 32 << 20 }, large => large.change("POST /images", submit))
}

type Name = Text where 1 <= it.char_count() <= 255
type Note = Text where it.char_count() <= 10_000
type NewLayers = List<NewLayer> where 1 <= it.size <= max_layers, "must have 1 to 500 layers"

data NewLayer is Json { note: Note? = none, changes: List<Change> }
data NewImage is Json { name: Name, parent: Int? = none, layers: NewLayers }

fn submit(caller: SignedIn<Text>, edit tx: Tx, new: NewImage) -> Created<Image> {
  // These are read first, so that an image's id is above those of all that it's built from.
  sources = load_sources(edit tx, new.layers)
  id = add_image(edit tx, caller, new)
  var added = List<Layer>()
  for at, layer in new.layers {
    added.push(to_layer(LayerId { image: id, layer: at + 1 }, layer.changes, sources))
  }

  inherited = if new.parent is some(parent) {
    traces.load(edit tx, parent)
  } else {
    Contents.empty()
  }

  traces.save(edit tx, id, inherited.with_layers(added).differences_from(inherited))
  save_layers(edit tx, id, new.layers)
  save_dependencies(edit tx, id, new.parent, sources)
  Created(images.get(edit tx, id))
}

fn load_sources(edit tx: Tx, new: [NewLayer]) -> Sources {
  var sources: Sources = Map()
  for layer in new {
    for change in layer.changes {
      if change is :copy_from(copied) and not sources.has(copied.source()) {
        sources[copied.source()] = traces.visible_within(edit tx, copied.image, copied.from)
      }
    }
  }

  sources
}

// Adds the image's own row and its lineage, and returns its id.
fn add_image(edit tx: Tx, caller: SignedIn<Text>, new: NewImage) -> Int {
  depth = inherited_depth(edit tx, new.parent) + new.layers.size
  if depth > max_layers {
    fail refusal("layers", "would make more than {max_layers} with the parent's", "too_large")
  }

  id = row.required(tx.execute_one<Int>("""
    insert into {access.own_images(caller)} (owner_id, name, parent_id, layers, depth)
    values ({access.account_id(caller)}, {new.name}, {new.parent}, {new.layers.size}, {depth})
    returning id
    """))

  ancestors =
    tx.all<Int>("select ancestor_id from {access.lineage()} where image_id = {new.parent}")
  _ = tx.insert_all(
    access.new_lineage(),
    (ancestors + [id]).map(ancestor_id => Ancestry { image_id: id, ancestor_id }),
  )
  id
}

data Ancestry is Row { image_id: Int, ancestor_id: Int }

fn inherited_depth(edit tx: Tx, parent: Int?) -> u16 {
  id = parent else return 0
  tx.one<u16>("select depth from {access.images()} where id = {id}")
    else fail refusal("parent", "isn't an image", "unknown_image")
}

fn to_layer(id: LayerId, listed: [Change], sources: Sources) -> Layer {
  changes.to_layer(id, listed, sources) catch refused {
    field = "layers[{id.layer - 1}].changes[{refused.change}]"
    fail refusal(field, "{refused.problem.message}", "{refused.problem}")
  }
}

data LayerRow is Row { image_id: Int, number: Int, submitted: Text }

fn save_layers(edit tx: Tx, image_id: Int, new: [NewLayer]) {
  rows = List.filled_by(new.size, at => LayerRow {
    image_id,
    number: at + 1,
    submitted: json.encode(new[at]),
  })

  _ = tx.insert_all(access.new_layers(), rows)
}

data Dependency is Row { image_id: Int, source_id: Int }

fn save_dependencies(edit tx: Tx, image_id: Int, parent: Int?, sources: Sources) {
  var ids = Set.of(sources.map((source, _) => source.image))
  if parent is some(id) { ids.add(id) }
  _ = tx.insert_all(
    access.new_dependencies(),
    ids.map(source_id => Dependency { image_id, source_id }),
  )
}

fn refusal(field: Str, reason: error.Sentence, code: error.Sentence) -> error.Error {
  error.with_field(error.new(422, reason, code), field)
}
