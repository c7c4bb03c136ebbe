// The rebuild plan, which has a step for each name whose newest build is exposed, unless it's
// retired.
import error
import json { Json }
import server/db { Tx }
import server/http { SignedIn }
import server/verbs { Verbs }
import ./access
import ./exposures { Build, History }
import ./flags
import ./images { Image }
import ./plans
import ./sources { World }
import ./traces

// The plan covers every image, and a cycle's size is squared in its JSON. So it gets more than the
// usual time and memory.
const options = http.Options { cpu: 20s, memory: 2 << 30 }

pub fn add_routes(edit router: http.Router<Text>) {
  router.with(options, large => large.read("GET /rebuild-plan", show_plan))
}

data Step is Json {
  image: Image,
  flags: List<Int>,
  introduces_fault: Bool,
  sources: List<Source>,
  after: List<Int>,
  ready: Bool,
  cycle: Frozen<List<Int>>,
  wave: Int,
}

data Source is Json { was: Int, use: Image }
data Plan is Json { steps: List<Step> }

// An empty `flag` is `some(none)`, so that it can be refused.
data Filter is http.Query { flag: Text?? = none, owner: Text? = none }

// The plan is worked out after the snapshot has ended, and on another thread, so that it holds up
// neither a connection nor other requests.
fn show_plan(_: SignedIn<Text>, request: http.Request, filter: Filter) -> http.Response {
  only_flag = filter.flag.map(text => flag_id(text else ""))
  facts = db.snapshot(tx => read_facts(edit tx, only_flag))
  http.json(200, request.compute(() => json.encode(plan_from(facts, filter.owner))))
}

// A whole number that's too large to be an id is an unknown flag like any other.
fn flag_id(text: Str) -> Int {
  text.parse_int() catch e {
    if e is :malformed {
      fail error.with_field(error.bad_request("must be a whole number"), "flag")
    }

    fail error.not_found()
  }
}

// `newest` has the newest build of each name. `retired` can have older builds too.
data Facts {
  histories: List<History>,
  builds: List<Build>,
  newest: List<Image>,
  retired: List<Int>,
}

fn read_facts(edit tx: Tx, only_flag: Int?) -> Facts {
  counted = counted_flags(edit tx, only_flag)
  histories = tx.all<History>("select * from {traces.histories(counted)}")
  builds = tx.all<Build>("""
    select id, parent_id as parent, max(id) over (partition by owner_id, name) as newest_build,
      array(select source_id from {access.dependencies()} where dependency.image_id = image.id)
        as built_from
    from {access.images()}
    """)
  newest = tx.all<Image>("select * from {images.newest()} shown")
  retired = tx.all<Int>("select image_id from {access.retirements()}")
  Facts { histories, builds, newest, retired }
}

// A flag that's asked for counts even if it's withdrawn.
fn counted_flags(edit tx: Tx, only_flag: Int?) -> List<Int> {
  if only_flag is some(id) { return [flags.get(edit tx, id).id.value] }
  tx.all<Int>("select id from {access.flags()} where withdrawn_at is null")
}

fn plan_from(facts: Facts, owner: Text?) -> Plan {
  builds = Map.of(facts.builds, build => (build.id, copy build))
  exposed = exposures.find(builds, facts.histories)
  newest = Map.of(facts.newest, image => (image.id.value, copy image))
  world = World { builds, exposed: Set.of(exposed.keys()) }
  steps = plans.plan(world, Set.of(facts.retired)).filter_map(step => {
    if owner is some(wanted) and newest[step.image].owner != wanted { return none }
    Step {
      image: newest[step.image],
      flags: exposed[step.image].flags,
      introduces_fault: exposed[step.image].introduces_fault,
      sources: step.sources.map(source => Source { was: source.was, use: newest[source.use] }),
      after: step.after,
      ready: step.is_ready,
      cycle: step.turn.cycle,
      wave: step.turn.wave,
    }
  })

  Plan { steps }
}
