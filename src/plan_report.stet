// The rebuild plan, which has a step for each name whose newest build is exposed.
import json { Json }
import server/db { Tx }
import server/http { SignedIn }
import server/verbs { Verbs }
import ./access
import ./exposures { Build, CountedFlag, History }
import ./images { Image }
import ./traces

pub fn add_routes(edit router: http.Router<Text>) { router.read("GET /rebuild-plan", show_plan) }

data Step is Json { image: Image, flags: List<Int>, introduces_fault: Bool }
data Plan is Json { steps: List<Step> }

// The plan is worked out after the snapshot has ended, and on another thread, so that it holds up
// neither a connection nor other requests.
fn show_plan(_: SignedIn<Text>, request: http.Request) -> http.Response {
  facts = db.snapshot(tx => read_facts(edit tx))
  http.json(200, request.compute(() => json.encode(plan_from(facts))))
}

// `newest` has the newest build of each name.
data Facts {
  flags: List<CountedFlag>,
  histories: List<History>,
  builds: List<Build>,
  newest: List<Image>,
}

fn read_facts(edit tx: Tx) -> Facts {
  flags = tx.all<CountedFlag>("""
    select id, editions from {access.flags()} where withdrawn_at is null
    """)
  histories = tx.all<History>("""
    select * from {traces.histories(flags.flat_map(flag => copy flag.editions))}
    """)
  builds = tx.all<Build>("""
    select id, parent_id as parent, max(id) over (partition by owner_id, name) as newest_build
    from {access.images()}
    """)
  newest = tx.all<Image>("""
    select * from {images.all()} shown
    where id in (select max(id) from {access.images()} group by owner_id, name)
    order by id
    """)
  Facts { flags, histories, builds, newest }
}

fn plan_from(facts: Facts) -> Plan {
  builds = Map.of(facts.builds, build => (build.id, copy build))
  exposed = exposures.find(builds, facts.flags, facts.histories)
  steps = facts.newest.filter_map(image => {
    exposure = try exposed.get(image.id.value)
    Step { image, flags: exposure.flags, introduces_fault: exposure.introduces_fault }
  })

  Plan { steps }
}
