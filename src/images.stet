// Reading the images that have been submitted.
import error
import json { Json }
import sql { Row }
import server/db { Page, Tx }
import server/http { SignedIn }
import server/owned
import server/row_ids { Id }
import server/verbs { Verbs }
import ./access { Images }
import ./accounts
import ./contents { Fate }
import ./paths { FilePath }
import ./traces { ShownFile }

pub fn add_routes(edit router: http.Router<Text>) {
  router.query("GET /images", list_images)
  router.query("GET /images/:id", show_image)
  router.read("GET /images/:id/layers/:number", show_layer)
  router.query("GET /images/:id/files", list_files)
}

pub data Image is Json, Row {
  id: Id<Images>,
  owner: Text,
  name: Text,
  parent: Int?,
  layers: Int,
  submitted_at: Moment,
}

pub fn all() -> sql.Rows<Image> {
  """
    select image.id, account.name as owner, image.name, parent_id as parent, layers, submitted_at
    from {access.images()} join {access.accounts()} on account.id = image.owner_id
    """
}

// Fails with 404 if there's no such image.
pub fn get(edit tx: Tx, id: Int) -> Image { error.found(tx.find<Image>(all(), id)) }

data Filter is http.Query { owner: Text? = none, name: Text? = none }

fn list_images(
  _: SignedIn<Text>,
  edit tx: Tx,
  filter: Filter,
  paging: owned.Wanted<100>,
) -> Page<Image> {
  var rows = all()
  if filter.owner is some(owner) { rows = rows.where("owner = {owner}") }
  if filter.name is some(name) { rows = rows.where("name = {name}") }
  found = tx.page<Image>(rows, "id", paging.page())
  accounts.check_owner(edit tx, filter.owner)
  found
}

fn show_image(_: SignedIn<Text>, edit tx: Tx, id: Int) -> Image { get(edit tx, id) }

fn show_layer(_: SignedIn<Text>, id: Int, number: Int) -> http.Response {
  submitted = db.one<Text>(
    "select submitted from {access.layers()} where image_id = {id} and number = {number}"
  )
  http.json(200, error.found(submitted))
}

data FileFilter is http.Query { under: FilePath = "/", fate: Fate = :visible }

fn list_files(
  _: SignedIn<Text>,
  edit tx: Tx,
  id: Int,
  filter: FileFilter,
  paging: owned.Wanted<1000>,
) -> Page<ShownFile> {
  _ = get(edit tx, id)
  rows = traces.within(traces.of_image(id), filter.under).where("fate = {filter.fate}")
  traces.page(edit tx, rows, paging.page())
}
