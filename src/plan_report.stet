// The rebuild plan, which has a step for each name whose newest build is exposed, unless it's
// retired.
import error
import json { Json }
import sql { Row }
import server/db { Tx }
import server/http { SignedIn }
import server/verbs { Verbs }
import ./access
import ./accounts
import ./exposures { Build, History }
import ./flags
import ./images { Image }
import ./names
import ./plans
import ./sources { World }
import ./traces

pub fn add_routes(edit router: http.Router<Text>) { router.read("GET /rebuild-plan", show_plan) }

data ShownStep is Json {
  image: Image,
  flags: List<Int>,
  introduces_fault: Bool,
  sources: List<ShownSource>,
  after: List<Int>,
  ready: Bool,
  cycle: Frozen<List<Int>>,
  wave: Int,
}

data ShownSource is Json { was: Int, use: Image }
data ShownPlan is Json { steps: List<ShownStep> }

// An empty `flag` is `some(none)`, so that it can be refused.
data Filter is http.Query { flag: Text?? = none, owner: Text? = none }

// The plan is worked out after the snapshot has ended, and on another thread, so that it holds up
// neither a connection nor other requests.
fn show_plan(_: SignedIn<Text>, request: http.Request, filter: Filter) -> http.Response {
  only_flag = filter.flag.map(text => flag_id(text else ""))
  var nothing = ()
  facts = db.long_snapshot(edit nothing, (tx, _) => {
    counted = counted_flags(edit tx, only_flag)
    accounts.check_owner(edit tx, filter.owner)
    read_facts(edit tx, counted)
  })

  http.json(200, request.compute(() => json.encode(plan_from(facts, filter.owner))))
}

// A whole number that's too large to be an id is an unknown flag like any other.
fn flag_id(text: Str) -> Int {
  text.parse_int() catch e {
    if e is :malformed {
      fail error.with_field(error.bad_request("must be a whole number"), "flag")
    }

    fail error.not_found()
  }
}

// `needed` has the builds whose files can matter, and `histories` has just their rows. `mentioned`
// adds the builds that they're made from, or that their files came from, since the plan needs
// those builds' names. `newest` has the newest build of each name. `retired` can have older builds.
data Facts {
  needed: List<Build>,
  histories: List<History>,
  mentioned: List<Build>,
  newest: List<Image>,
  retired: List<Int>,
}

fn read_facts(edit tx: Tx, counted: [Int]) -> Facts {
  // Postgres expects far too much of a recursive statement, and would spend a second compiling it.
  _ = tx.one<Text>("select set_config('jit', 'off', true)")

  newest = tx.all<Image>("select * from {names.newest_builds()} shown")
  newest_ids = newest.map(image => image.id.value)
  needed = read_builds(edit tx, needed_builds(newest_ids))
  ids = Set.of(needed.map(build => build.id))
  histories = tx.all<History>("select * from {traces.histories(counted, ids)}")

  var others = Set.of(needed.flat_map(build => copy build.built_from))
  for history in histories { others.extend(history.origins.filter_map(origin => origin)) }
  mentioned_ids = newest_ids + others.difference(ids).keys()
  mentioned = read_builds(edit tx, all_builds().where("id = any({mentioned_ids})"))

  retired = tx.all<Int>("select image_id from {access.retirements()}")
  Facts { needed, histories, mentioned, newest, retired }
}

data BuildRow is Row { id: Int, owner_id: Int, name: Text, parent: Int?, built_from: List<Int> }

fn all_builds() -> sql.Rows<BuildRow> {
  """
    select id, owner_id, name, parent_id as parent,
      array(select source_id from {access.dependencies()} where dependency.image_id = image.id)
        as built_from
    from {access.images()}
    """
}

// `rows` has to include each name's newest build.
fn read_builds(edit tx: Tx, rows: sql.Rows<BuildRow>) -> List<Build> {
  tx.all<Build>("""
    select id, parent, built_from, max(id) over (partition by owner_id, name) as newest_build
    from {rows} build
    """)
}

// The plan asks whether a name's newest build is exposed, and then whether the earlier builds of
// that name that it's made from are. That depends on their ancestors' files, and on no others'.
// `offset 0` has each source looked up by its id, so that no round reads the whole table.
fn needed_builds(newest: [Int]) -> sql.Rows<BuildRow> {
  """
    with recursive needed as (
      select * from {all_builds()} build where id = any({newest})
      union
      select source.* from needed cross join unnest(needed.built_from) direct (id)
        cross join lateral (select * from {all_builds()} build where build.id = direct.id offset 0) source
      where source.id = needed.parent or (source.owner_id, source.name) = (needed.owner_id, needed.name))
    select * from needed
    """
}

// A flag that's asked for counts even if it's withdrawn.
fn counted_flags(edit tx: Tx, only_flag: Int?) -> List<Int> {
  if only_flag is some(id) { return [flags.get(edit tx, id).id.value] }
  tx.all<Int>("select id from {access.flags()} where withdrawn_at is null")
}

fn plan_from(facts: Facts, owner: Text?) -> ShownPlan {
  builds = Map.of(facts.needed + facts.mentioned, build => (build.id, copy build))
  exposed = exposures.find(facts.needed, builds, facts.histories)
  newest = Map.of(facts.newest, image => (image.id.value, copy image))
  world = World { builds, exposed: Set.of(exposed.keys()) }
  steps = plans.plan(world, Set.of(facts.retired)).filter_map(step => {
    if owner is some(wanted) and newest[step.image].owner != wanted { return none }
    ShownStep {
      image: newest[step.image],
      flags: exposed[step.image].flags,
      introduces_fault: exposed[step.image].introduces_fault,
      sources: step.sources.map(source => ShownSource { was: source.was, use: newest[source.use] }),
      after: step.after,
      ready: step.is_ready,
      cycle: step.timing.cycle,
      wave: step.timing.wave,
    }
  })

  ShownPlan { steps }
}
