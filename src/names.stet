// Finds a name's newest build, which is the image of that owner and name with the highest id.
// Everything else asks here. For speed the rule has two forms, which have to agree.
import sql { Row }
import server/db { Tx }
import ./access
import ./images { Image }

// The newest build of every name. This goes through all the images once.
pub fn newest_builds() -> sql.Rows<Image> {
  images.all().where(
    "id in (select max(image.id) from {access.images()} group by image.owner_id, image.name)"
  )
}

pub data NewestFor is Row { id: Int, newest_build: Int }

// Pairs each image with its name's newest build. Pick a row out by its `id`, which only takes a
// lookup in an index. To ask about many builds, group them by name and pick one of each.
pub fn newest_for() -> sql.Rows<NewestFor> {
  """
    select asked.id, newest.id as newest_build
    from (select * from {access.images()}) asked cross join lateral (
      select image.id from {access.images()}
      where image.owner_id = asked.owner_id and image.name = asked.name
      order by image.id desc limit 1) newest
    """
}

data Named is Row { newest_build: Int, ids: List<Int> }

// Returns the newest build of each of these images' names, by the image's id.
pub fn newest_for_all(edit tx: Tx, ids: [Int]) -> Map<Int, Int> {
  found = tx.all<Named>("""
    select array_agg(id) as ids,
      (select newest_build from {newest_for()} build where build.id = max(image.id)) as newest_build
    from {access.images()} where id = any({ids}) group by owner_id, name
    """)

  var newest_builds = Map<Int, Int>()
  for named in found {
    for id in named.ids { newest_builds[id] = named.newest_build }
  }

  newest_builds
}
