// The route for the rebuild plan. src/plan_facts.stet reads what it rests on, and src/plans.stet
// works it out.
import json { Json }
import server/db
import server/http { SignedIn }
import server/verbs { Verbs }
import ./accounts
import ./exposures
import ./flags
import ./images { Image }
import ./plan_facts { Facts }
import ./plans
import ./sources { World }

pub fn add_routes(edit router: http.Router<Text>) { router.read("GET /rebuild-plan", show_plan) }

data ShownStep is Json {
  image: Image,
  flags: List<Int>,
  introduces_fault: Bool,
  sources: List<ShownSource>,
  after: List<Int>,
  ready: Bool,
  cycle: Frozen<List<Int>>,
  wave: Int,
}

data ShownSource is Json { was: Int, use: Image }
data ShownPlan is Json { steps: List<ShownStep> }

// An empty `flag` is `some(none)`, so that it can be refused.
data Filter is http.Query { flag: Text?? = none, owner: Text? = none }

// The plan is worked out after the snapshot has ended, and on another thread, so that it holds up
// neither a connection nor other requests.
fn show_plan(_: SignedIn<Text>, request: http.Request, filter: Filter) -> http.Response {
  only_flag = filter.flag.map(text => flags.parse_id(text else ""))

  // A long snapshot has to be given somewhere to write as it reads, which the plan has no use for.
  var no_output = ()
  facts = db.long_snapshot(edit no_output, (tx, _) => {
    counted = flags.counted(edit tx, only_flag)
    accounts.check_owner(edit tx, filter.owner)
    plan_facts.read_all(edit tx, counted)
  })

  http.json(200, request.compute(() => json.encode(plan_from(facts, filter.owner))))
}

fn plan_from(facts: Facts, owner: Text?) -> ShownPlan {
  Facts { builds, histories, newest_builds, images, retired } = facts
  exposed = exposures.find(builds, histories, newest_builds)
  world = World { builds, newest_builds, exposed: Set.of(exposed.keys()) }
  steps = plans.plan(world, retired).filter_map(step => {
    if owner is some(wanted) and images[step.image].owner != wanted { return none }
    ShownStep {
      image: images[step.image],
      flags: exposed[step.image].flags,
      introduces_fault: exposed[step.image].introduces_fault,
      sources: step.sources.map(source => ShownSource { was: source.was, use: images[source.use] }),
      after: step.after,
      ready: step.is_ready,
      cycle: step.timing.cycle,
      wave: step.timing.wave,
    }
  })

  ShownPlan { steps }
}
