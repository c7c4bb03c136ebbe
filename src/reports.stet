// Where flagged files are. Each report is read from one snapshot of the database.
import server/db { Tx }
import server/http { SignedIn }
import server/verbs { Verbs }
import ./access
import ./clearance { Clearance, FlagTerms, Sighting }
import ./images
import ./traces

pub fn add_routes(edit router: http.Router<Text>) {
  router.query("GET /images/:id/clearance", show_clearance)
}

// ## One image's clearance

fn show_clearance(_: SignedIn<Text>, edit tx: Tx, id: Int) -> Clearance {
  _ = images.get(edit tx, id)
  sightings = tx.all<Sighting>("""
    select distinct edition, fate from {traces.of_image(id)}
    where edition in (select unnest(editions) from {access.flags()})
    """)
  matching = tx.all<FlagTerms>("""
    select id, editions, withdrawn_at is not null as is_withdrawn from {access.flags()}
    where editions && {sightings.map(sighting => copy sighting.edition)}::text[]
    order by id
    """)
  clearance.judge(matching, sightings)
}
