// Reads what the rebuild plan is worked out from. It leaves out the builds that can't change the
// plan, since most of a name's old builds can't.
import sql { Row }
import server/db { Tx }
import ./access
import ./exposures { Build }
import ./histories { History }
import ./images { Image }
import ./names

pub data Facts {
  builds: Map<Int, Build>,       // Those whose files can change the plan.
  histories: List<History>,      // Their flagged files.
  newest_builds: Map<Int, Int>,  // For each id in those two, the newest build of its name.
  images: Map<Int, Image>,       // Each name's newest build, as a reply shows it.
  retired: Set<Int>,             // The builds through which names have been retired.
}

// Only the flags that are `counted` make a build exposed.
pub fn read_all(edit tx: Tx, counted: [Int]) -> Facts {
  // Postgres expects far too much of a recursive statement, and would spend a second compiling it.
  _ = tx.one<Text>("select set_config('jit', 'off', true)")

  newest = tx.all<Image>("select * from {names.newest_builds()} shown")
  images = Map.of(newest, image => (image.id.value, copy image))
  var builds = Map<Int, Build>()
  for build in take tx.all<Build>(builds_that_matter(images.keys())) { builds[build.id] = build }

  var ids = Set.of(builds.keys())
  flagged = histories.find(edit tx, counted, ids)
  for _, build in builds { ids.extend(build.built_from) }
  for history in flagged { ids.extend(history.origins.filter_map(origin => origin)) }

  // Often most of these are newest builds themselves, which needn't be looked up.
  var newest_builds = names.newest_for_all(edit tx, ids.keys().filter(id => not images.has(id)))
  for id, _ in images { newest_builds[id] = id }

  retired = Set.of(tx.all<Int>("select image_id from {access.retirements()}"))
  Facts { builds, histories: flagged, newest_builds, images, retired }
}

// The plan asks whether a name's newest build is exposed, and then whether the earlier builds of
// that name that it's made from are. That depends on their ancestors' files, and on no others'.
// `offset 0` has each source looked up by its id, so that no round reads the whole table.
fn builds_that_matter(newest: [Int]) -> sql.Statement<Build> {
  """
    with recursive found as (
      select id, owner_id, name, parent_id,
        array(select source_id from {access.dependencies()} where dependency.image_id = image.id)
          as built_from
      from {access.images()} where id = any({newest})
      union
      select source.*,
        array(select source_id from {access.dependencies()} where dependency.image_id = source.id)
      from found cross join unnest(found.built_from) direct (id) cross join lateral (
        select image.id, owner_id, name, parent_id from {access.images()}
        where image.id = direct.id offset 0) source
      where source.id = found.parent_id or (source.owner_id, source.name) = (found.owner_id, found.name))
    select id, parent_id as parent, built_from from found
    """
}
