// An owner retires a name that's no longer built. What's saved is its newest build, so the next
// build brings the name back without any write here.
import error
import sql
import server/db { Page, Tx }
import server/http { SignedIn }
import server/owned
import server/verbs { Verbs }
import ./access
import ./images { Image }

pub fn add_routes(edit router: http.Router<Text>) {
  router.change("POST /images/:id/retire", retire)
  router.read("GET /retired", list_retired)
}

// This needs no lock. If the name is built again meanwhile, the row is for an older build, just as
// if it had been saved first.
fn retire(caller: SignedIn<Text>, edit tx: Tx, id: Int) -> Image {
  image = images.get(edit tx, id)
  if tx.one<Int>("select id from {access.images_of(caller)} where id = {id}") is none {
    fail error.forbidden("Only its owner can retire a name.")
  }

  if tx.one<Int>("select id from {newest_builds()} newest where id = {id}") is none {
    fail error.conflict("That name has a newer build.", code: "not_newest")
  }

  tx.execute(
    "insert into {access.own_retirements(caller)} (image_id) values ({id}) on conflict do nothing"
  )
  image
}

fn list_retired(_: SignedIn<Text>, paging: owned.Wanted<100>) -> Page<Image> {
  rows = images.all().where("""
    id in (select newest.id from {newest_builds()} newest
      join {access.retirements()} on retirement.image_id = newest.id)
    """)
  db.page<Image>(rows, "id", paging.page())
}

data NewestBuild is sql.Row { id: Int }

fn newest_builds() -> sql.Rows<NewestBuild> {
  """
    select image.id from {access.images()}
    where not exists (select 1 from {access.images()} later
      where later.owner_id = image.owner_id and later.name = image.name and later.id > image.id)
    """
}
