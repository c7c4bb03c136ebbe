// The route for one flag's rebuild order, which src/orders.stet works out.
import error
import json { Json }
import sql { Row }
import server/db
import server/http { SignedIn }
import server/verbs { Verbs }
import ./access
import ./flags
import ./images { Image }
import ./names
import ./orders { Exposed }
import ./tallies

pub fn add_routes(edit router: http.Router<Text>) {
  router.read("GET /flags/:id/rebuild-order", show_order)
}

// If `introduces_fault` is true, a new base won't be enough, as the image's own layers add the
// file.
data ShownStep is Json { wave: Int, image: Image, after: List<Int>, introduces_fault: Bool }
data ShownOrder is Json { steps: List<ShownStep> }

data ExposedRow is Row {
  image: Image,
  newest_build: Int,
  built_from: List<Int>,
  introduces_fault: Bool,
}

// A flag's editions never change, so they needn't be read in the same snapshot as the images. The
// order is worked out on another thread, so that it doesn't hold up other requests.
fn show_order(_: SignedIn<Text>, request: http.Request, id: Int) -> http.Response {
  editions = db.snapshot(tx => flags.get(edit tx, id)).editions
  var rows = List<ExposedRow>()
  db.each_batch<ExposedRow, error.Error>(exposed_builds(editions), batch => rows.append(batch))
  http.json(200, request.compute(() => json.encode(order_from(rows))))
}

fn order_from(rows: [ExposedRow]) -> ShownOrder {
  positions = orders.order(rows.map(row => Exposed {
    id: row.image.id.value,
    newest_build: row.newest_build,
    built_from: row.built_from,
  }))

  var steps = List<ShownStep>()
  for ExposedRow { image, introduces_fault, .. } in rows {
    if positions.get(image.id.value) is some(position) {
      steps.push(ShownStep { wave: position.wave, image, after: position.after, introduces_fault })
    }
  }

  steps.sort_by_int(step => step.wave)
  ShownOrder { steps }
}

// The builds that expose any of these editions. `orders.order` decides which still have to be
// rebuilt. The `where` only saves time, by not sending a fixed name's old builds, and the answer is
// the same without it. `offset 0` has the newest build looked up once for a name, and not for each
// of its builds.
fn exposed_builds(editions: [Text]) -> sql.Statement<ExposedRow> {
  """
    select shown.*, newest_build, introduces_fault,
      array(select source_id from {access.dependencies()} where dependency.image_id = shown.id order by 1)
        as built_from
    from (
      select max(id) as last_exposed, array_agg(id) as ids, array_agg(introduces_fault) as introduces
      from {tallies.exposing(editions)} exposed join {access.images()} on image.id = exposed.image_id
      group by owner_id, name
    ) named
      cross join lateral (
        select newest_build from {names.newest_for()} build
        where build.id = named.last_exposed offset 0) newest
      cross join unnest(ids, introduces) build (id, introduces_fault)
      join {images.all()} shown on shown.id = build.id
    where newest_build = last_exposed
    order by shown.id
    """
}
