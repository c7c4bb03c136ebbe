// Counts the files of some editions in every image that has any. Each saved row adds one to its
// fate, and takes one from the fate that it had in the parent. So an image's counts are sums over
// its lineage, and a base's rows are read once, however many images are built on it.
import sql { Row }
import ./access
import ./contents { Fate }

// What an image's own rows add to its parent's counts. `introduces_fault` says that its own layers
// put one of these files, and that it's visible.
data Gain is Row { image_id: Int, visible: Int, buried: Int, replaced: Int, introduces_fault: Bool }

// Postgres only works out the columns that a caller selects.
fn gains(editions: [Text]) -> sql.Rows<Gain> {
  """
    select image_id,
      count(*) filter (where fate = 'visible') - count(*) filter (where was = 'visible') as visible,
      count(*) filter (where fate = 'buried') - count(*) filter (where was = 'buried') as buried,
      count(*) filter (where fate = 'replaced') - count(*) filter (where was = 'replaced') as replaced,
      bool_or(fate = 'visible' and origin_image = image_id) as introduces_fault
    from {access.traces()} where edition = any({editions}::text[]) group by image_id
    """
}

// `status` is the worst fate that the image has a count for.
pub data Tally is Row { image_id: Int, status: Fate, visible: Int, buried: Int, replaced: Int }

pub fn by_fate(editions: [Text]) -> sql.Rows<Tally> {
  """
    select *,
      case when visible > 0 then 'visible' when buried > 0 then 'buried' else 'replaced' end as status
    from (
      select lineage.image_id,
        sum(visible)::bigint as visible, sum(buried)::bigint as buried, sum(replaced)::bigint as replaced
      from {gains(editions)} gain join {access.lineage()} on lineage.ancestor_id = gain.image_id
      group by lineage.image_id
    ) total
    """
}

pub data Exposing is Row { image_id: Int, introduces_fault: Bool }

// The images whose tally of visible files is above zero. Only an ancestor that changes that count
// is added in, so a long line of builds that each put the file again costs no more than its length.
pub fn exposing(editions: [Text]) -> sql.Rows<Exposing> {
  """
    with gain as (select image_id, visible, introduces_fault from {gains(editions)} own)
    select image_id, bool_or(introduces_fault) as introduces_fault
    from (
      select image_id, 0 as visible, introduces_fault from gain
      union all
      select heir, visible, false from gain cross join unnest(array(
        select lineage.image_id from {access.lineage()} where ancestor_id = gain.image_id)) heir
      where visible <> 0
    ) part
    group by image_id having sum(visible) > 0
    """
}
