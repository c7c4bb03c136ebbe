// An owner retires a name that's no longer built. What's saved is its newest build, so the next
// build brings the name back without any write here.
import error
import server/db { Page, Tx }
import server/http { SignedIn }
import server/owned
import server/verbs { Verbs }
import ./access
import ./images { Image }
import ./names

pub fn add_routes(edit router: http.Router<Text>) {
  router.change("POST /images/:id/retire", retire)
  router.read("GET /retired", list_retired)
}

// This needs no lock. If the name is built again meanwhile, the row is for an older build, just as
// if it had been saved first.
fn retire(caller: SignedIn<Text>, edit tx: Tx, id: Int) -> Image {
  image = images.get(edit tx, id)
  if tx.one<Int>("select id from {access.images_of(caller)} where id = {id}") is none {
    fail error.forbidden("Only its owner can retire a name.")
  }

  if tx.one<Int>("select newest_build from {names.newest_for()} build where id = {id}") != id {
    fail error.conflict("That name has a newer build.", code: "not_newest")
  }

  tx.execute(
    "insert into {access.own_retirements(caller)} (image_id) values ({id}) on conflict do nothing"
  )
  image
}

fn list_retired(_: SignedIn<Text>, paging: owned.Wanted<100>) -> Page<Image> {
  rows = names.newest_builds().where("id in (select image_id from {access.retirements()})")
  db.page<Image>(rows, "id", paging.page())
}
