// Where flagged files are. Each report is read from one snapshot of the database.
import error
import json { Json }
import sql { Row }
import server/db { Page, Tx }
import server/http { SignedIn }
import server/owned
import server/verbs { Verbs }
import ./access
import ./accounts
import ./clearance { Clearance, FlagTerms, Sighting }
import ./contents { Fate }
import ./flags
import ./images { Image }
import ./orders { Exposed }
import ./traces { ShownFile }

pub fn add_routes(edit router: http.Router<Text>) {
  router.query("GET /images/:id/clearance", show_clearance)
  router.query("GET /flags/:id/images", list_findings)
  router.query("GET /flags/:id/images/:image/files", list_flagged_files)
  router.with(whole_report, large => large.read("GET /flags/:id/rebuild-order", show_rebuild_order))
}

// A report that isn't paged has to answer however long it is, so it gets more than the usual time
// and memory. It should be a long read, since those leave most connections to other callers.
pub const whole_report = http.Options { cpu: 20s, time_limit: 10m, memory: 2 << 30 }

// ## One image's clearance

fn show_clearance(_: SignedIn<Text>, edit tx: Tx, id: Int) -> Clearance {
  _ = images.get(edit tx, id)
  sightings = tx.all<Sighting>("""
    select distinct edition, fate from {traces.of_image(id)}
    where edition in (select unnest(editions) from {access.flags()})
    """)
  matching = tx.all<FlagTerms>("""
    select id, editions, withdrawn_at is not null as is_withdrawn from {access.flags()}
    where editions && {sightings.map(sighting => copy sighting.edition)}::text[]
    order by id
    """)
  clearance.judge(matching, sightings)
}

// ## One flag's images

// `status` is the worst fate among the image's flagged files, and `files` has the first that met
// it.
data Finding is Json { image: Image, status: Fate, counts: Counts, files: List<ShownFile> }
data Counts is Json, Row { visible: Int, buried: Int, replaced: Int }
data FindingRow is Row { image: Image, status: Fate, counts: Counts }
data Filter is http.Query { status: Fate? = none, owner: Text? = none }

const files_per_finding = 10

fn list_findings(
  _: SignedIn<Text>,
  edit tx: Tx,
  id: Int,
  filter: Filter,
  paging: owned.Wanted<100>,
) -> Page<Finding> {
  editions = flags.get(edit tx, id).editions
  var rows: sql.Rows<FindingRow> = """
    select image.*, status, visible, buried, replaced
    from {traces.tallies(editions)} tally join {images.all()} image on image.id = tally.image_id
    """
  if filter.status is some(status) { rows = rows.where("status = {status}") }
  if filter.owner is some(owner) { rows = rows.where("owner = {owner}") }

  found = tx.page<FindingRow>(rows, "id", paging.page())
  accounts.check_owner(edit tx, filter.owner)

  var items = List<Finding>()
  for FindingRow { image, status, counts } in found.items {
    worst = traces.of_editions(image.id.value, editions).where("fate = {status}")
    files = traces.page(edit tx, worst, db.PageRequest { limit: files_per_finding }).items
    items.push(Finding { image, status, counts, files })
  }

  Page { items, next: found.next }
}

fn list_flagged_files(
  _: SignedIn<Text>,
  edit tx: Tx,
  id: Int,
  image: Int,
  paging: owned.Wanted<1000>,
) -> Page<ShownFile> {
  editions = flags.get(edit tx, id).editions
  _ = images.get(edit tx, image)
  traces.page(edit tx, traces.of_editions(image, editions), paging.page())
}

// ## One flag's rebuild order

// If `introduces_fault` is true, a new base won't be enough, as the image's own layers add the
// file.
data Step is Json { wave: Int, image: Image, after: List<Int>, introduces_fault: Bool }
data RebuildOrder is Json { steps: List<Step> }

data ExposedRow is Row {
  image: Image,
  newest_build: Int,
  built_from: List<Int>,
  introduces_fault: Bool,
}

// A flag's editions never change, so they needn't be read in the same snapshot as the images. The
// order is worked out on another thread, so that it doesn't hold up other requests.
fn show_rebuild_order(_: SignedIn<Text>, request: http.Request, id: Int) -> http.Response {
  editions = db.snapshot(tx => flags.get(edit tx, id)).editions
  var rows = List<ExposedRow>()
  db.each_batch<ExposedRow, error.Error>(images_to_rebuild(editions), batch => rows.append(batch))
  http.json(200, request.compute(() => json.encode(order_from(rows))))
}

fn order_from(rows: [ExposedRow]) -> RebuildOrder {
  positions = orders.order(rows.map(row => Exposed {
    id: row.image.id.value,
    newest_build: row.newest_build,
    built_from: row.built_from,
  }))

  var steps = List<Step>()
  for ExposedRow { image, introduces_fault, .. } in rows {
    if positions.get(image.id.value) is some(position) {
      steps.push(Step { wave: position.wave, image, after: position.after, introduces_fault })
    }
  }

  steps.sort_by_int(step => step.wave)
  RebuildOrder { steps }
}

// The exposed builds of each name whose newest build is one of them. A name that's been fixed is
// dropped as a whole, so its old builds are never sent.
fn images_to_rebuild(editions: [Text]) -> sql.Statement<ExposedRow> {
  """
    select shown.*, newest_build, introduces_fault,
      array(select source_id from {access.dependencies()} where dependency.image_id = shown.id order by 1)
        as built_from
    from (
      select owner_id, name, max(id) as newest_build,
        array_agg(id) as ids, array_agg(introduces_fault) as introduces
      from {traces.exposing(editions)} exposed join {access.images()} on image.id = exposed.image_id
      group by owner_id, name
    ) named
      cross join unnest(ids, introduces) build (id, introduces_fault)
      join {images.all()} shown on shown.id = build.id
    where newest_build = (select max(image.id) from {access.images()}
      where image.owner_id = named.owner_id and image.name = named.name)
    order by shown.id
    """
}
