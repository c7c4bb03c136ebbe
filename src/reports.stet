// Where flagged files are: an image's clearance, and a flag's findings. Each reply is read from one
// snapshot of the database.
import json { Json }
import sql { Row }
import server/db { Page, Tx }
import server/http { SignedIn }
import server/owned
import server/verbs { Verbs }
import ./access
import ./accounts
import ./clearance { Clearance, FlagTerms, Sighting }
import ./contents { Fate }
import ./flags
import ./images { Image }
import ./tallies
import ./traces { ShownFile }

pub fn add_routes(edit router: http.Router<Text>) {
  router.query("GET /images/:id/clearance", show_clearance)
  router.query("GET /flags/:id/images", list_findings)
  router.query("GET /flags/:id/images/:image/files", list_flagged_files)
}

// ## One image's clearance

fn show_clearance(_: SignedIn<Text>, edit tx: Tx, id: Int) -> Clearance {
  _ = images.get(edit tx, id)
  sightings = tx.all<Sighting>("""
    select distinct edition, fate from {traces.of_image(id)}
    where edition in (select unnest(editions) from {access.flags()})
    """)
  matching = tx.all<FlagTerms>("""
    select id, editions, withdrawn_at is not null as is_withdrawn from {access.flags()}
    where editions && {sightings.map(sighting => copy sighting.edition)}::text[]
    order by id
    """)
  clearance.judge(matching, sightings)
}

// ## One flag's images

// `status` is the worst fate among the image's flagged files, and `files` has the first that met
// it.
data Finding is Json { image: Image, status: Fate, counts: Counts, files: List<ShownFile> }
data Counts is Json, Row { visible: Int, buried: Int, replaced: Int }
data FindingRow is Row { image: Image, status: Fate, counts: Counts }
data Filter is http.Query { status: Fate? = none, owner: Text? = none }

const files_per_finding = 10

fn list_findings(
  _: SignedIn<Text>,
  edit tx: Tx,
  id: Int,
  filter: Filter,
  paging: owned.Wanted<100>,
) -> Page<Finding> {
  editions = flags.get(edit tx, id).editions
  var rows: sql.Rows<FindingRow> = """
    select image.*, status, visible, buried, replaced
    from {tallies.by_fate(editions)} tally join {images.all()} image on image.id = tally.image_id
    """
  if filter.status is some(status) { rows = rows.where("status = {status}") }
  if filter.owner is some(owner) { rows = rows.where("owner = {owner}") }

  found = tx.page<FindingRow>(rows, "id", paging.page())
  accounts.check_owner(edit tx, filter.owner)

  var items = List<Finding>()
  for FindingRow { image, status, counts } in found.items {
    worst = traces.of_editions(image.id.value, editions).where("fate = {status}")
    files = traces.page(edit tx, worst, db.PageRequest { limit: files_per_finding }).items
    items.push(Finding { image, status, counts, files })
  }

  Page { items, next: found.next }
}

fn list_flagged_files(
  _: SignedIn<Text>,
  edit tx: Tx,
  id: Int,
  image: Int,
  paging: owned.Wanted<1000>,
) -> Page<ShownFile> {
  editions = flags.get(edit tx, id).editions
  _ = images.get(edit tx, image)
  traces.page(edit tx, traces.of_editions(image, editions), paging.page())
}
