// Submitting an image. It's saved in one transaction, and nothing changes it afterward.
import error
import sql { Row }
import type_parts
import server/db { Tx }
import server/http { Created, SignedIn }
import server/repeats
import server/row
import server/verbs
import ./access
import ./new_images { NewImage, PreparedImage }
import ./images { Image }
import ./quota
import ./traces
import ./turns

// The largest image takes seconds, so it gets more than the usual time and memory.
const options = http.Options {
  max_body: 32 << 20,
  cpu: 20s,
  time_limit: turns.max_wait + 3m,
  memory: 2 << 30,
}

pub fn add_routes(edit router: http.Router<Text>) {
  route: Route = "POST /images"
  router.with(options, large => large.writes(route.planned, submit))
}

// This takes its own steps, since no verb lets one turn cover both the work and the transaction.
fn submit(call: http.Call<SignedIn<Text>>) -> http.Response {
  key = repeats.key_sent(call)
  has_key = key is not none
  turns.in_turn(() => {
    image = new_images.prepare(call.inputs<Inputs>().new)
    verbs.change_once<http.Router<Text>, SignedIn<Text>, Inputs, Created<Image>, error.Error>(
      call,
      key,
      :optional,
      (caller, tx) => save(caller, edit tx, image, has_key),
    )
  })
}

data Inputs { new: NewImage }

// The route's method and path, which are checked against its inputs when the program is built.
type Route { planned: read http.Planned<http.Writes, SignedIn<Text>> }

Route is FromLiteral<()> {
  fn plan(pieces: [Str], _known: [type_parts.Nothing?]) -> http.Planned<http.Writes, SignedIn<Text>>
      fails type_parts.Refused {
    http.plan<http.Writes, Text, SignedIn<Text>>(pieces[0], [], http.taken_by<Inputs>)
  }

  fn fill(plan: http.Planned<http.Writes, SignedIn<Text>>, .._holes: ()) -> Route {
    Route { planned: plan }
  }
}

// All that the image is built from has already been saved, so its id is above theirs.
fn save(
  caller: SignedIn<Text>,
  edit tx: Tx,
  image: PreparedImage,
  has_key: Bool,
) -> Created<Image> {
  quota.charge(edit tx, caller, image, has_key)
  id = row.required(tx.execute_one<Int>("""
    insert into {access.own_images(caller)} (owner_id, name, parent_id, layers, depth)
    values (
      {access.account_id(caller)}, {image.name}, {image.parent}, {image.submitted.size}, {image.depth})
    returning id
    """))

  save_lineage(edit tx, id, image.parent)
  save_layers(edit tx, id, image.submitted)
  save_dependencies(edit tx, id, image.built_from)
  traces.save(edit tx, id, image.differences)
  Created(images.get(edit tx, id))
}

data Ancestry is Row { image_id: Int, ancestor_id: Int }

fn save_lineage(edit tx: Tx, image_id: Int, parent: Int?) {
  ancestors = tx.all<Int>("select ancestor_id from {access.lineage()} where image_id = {parent}")
  rows = (ancestors + [image_id]).map(ancestor_id => Ancestry { image_id, ancestor_id })
  _ = tx.insert_all(access.new_lineage(), rows)
}

data LayerRow is Row { image_id: Int, number: Int, submitted: Text }

fn save_layers(edit tx: Tx, image_id: Int, submitted: [Text]) {
  rows = List.filled_by(submitted.size, at => LayerRow {
    image_id,
    number: at + 1,
    submitted: submitted[at],
  })

  _ = tx.insert_all(access.new_layers(), rows)
}

data Dependency is Row { image_id: Int, source_id: Int }

fn save_dependencies(edit tx: Tx, image_id: Int, built_from: Set<Int>) {
  rows = built_from.map(source_id => Dependency { image_id, source_id })
  _ = tx.insert_all(access.new_dependencies(), rows)
}
