// Finds the flags that are visible in many images at once. Reading each image by itself would read
// a base's rows again for all that's built on it. So this walks down from each image to its
// children, applying an image's rows on the way down and undoing them on the way back.
import sql { Row }
import ./histories { History }

// `built_from` has its parent, and the images that it copies from.
pub data Build is Row { id: Int, parent: Int?, built_from: List<Int> }

// `flags` ascend. `introduces_fault` says that one of their files came from a build of this name.
pub data Exposure { flags: List<Int>, introduces_fault: Bool }

// Returns just those of `builds` that are exposed. It has to have their ancestors too. A name goes
// by the id of its newest build, which `newest_builds` has for each build and each origin.
pub fn find(
  builds: Map<Int, Build>,
  histories: [History],
  newest_builds: Map<Int, Int>,
) -> Map<Int, Exposure> {
  var children = Map<Int?, List<Child>>()
  for id, build in builds {
    children.get_or_insert(build.parent, []).push(Child { id, name: newest_builds[id] })
  }

  tree = Tree { children, updates: updates_by_image(histories, newest_builds) }
  var visible = Visible.empty(histories), found = Map<Int, Exposure>()
  tree.visit_children(none, edit visible, edit found)
  found
}

// Says whether a flagged file is visible from some image down. `history` is a position in the list
// of histories. `from_name` is the name of the file's origin, or none if the file isn't visible.
data Update { history: Int, from_name: Int? }

fn updates_by_image(histories: [History], newest_builds: Map<Int, Int>) -> Map<Int, List<Update>> {
  var updates = Map<Int, List<Update>>()
  for history, History { images, origins, .. } in histories {
    for at, image in images {
      from_name = origins[at].map(origin => newest_builds[origin])
      updates.get_or_insert(image, []).push(Update { history, from_name })
    }
  }

  updates
}

data Child { id: Int, name: Int }
type Tree { children: Map<Int?, List<Child>>, updates: Map<Int, List<Update>> }

// allow(may-not-terminate): a parent is older than its child, and a lineage has at most 500 layers.
fn Tree.visit_children(self, parent: Int?, edit visible: Visible, edit found: Map<Int, Exposure>) {
  for child in @children.get(parent) else return {
    var undo = List<Update>()
    if @updates.get(child.id) is some(updates) {
      for update in updates { undo.push(visible.apply(update)) }
    }

    if visible.exposure_of(child.name) is some(exposure) { found[child.id] = exposure }
    @visit_children(child.id, edit visible, edit found)
    for update in undo { _ = visible.apply(update) }
  }
}

// The flagged files that are visible in one image. The lists have an item for each history, and the
// Maps count those that are visible.
type Visible {
  flags: List<List<Int>>,
  from_names: List<Int?>,
  by_flag: Map<Int, Int> = Map(),
  by_name: Map<Int, Int> = Map(),
}

fn Visible.empty(histories: [History]) -> Visible {
  Visible {
    flags: histories.map(history => copy history.flags),
    from_names: List.filled(histories.size, none),
  }
}

// Returns the update that undoes this one.
fn Visible.apply(edit self, update: Update) -> Update {
  before = replace(edit @from_names[update.history], update.from_name)
  if update.from_name is some(name) { @count(update.history, name, 1) }
  if before is some(name) { @count(update.history, name, -1) }
  Update { history: update.history, from_name: before }
}

fn Visible.count(edit self, history: Int, name: Int, amount: Int) {
  add_to_count(edit @by_name, name, amount)
  for flag in @flags[history] { add_to_count(edit @by_flag, flag, amount) }
}

// A key is only there while its count isn't zero.
fn add_to_count(edit counts: Map<Int, Int>, key: Int, amount: Int) {
  counts.get_or_insert(key, 0) += amount
  if counts[key] == 0 { _ = counts.swap_remove(key) }
}

fn Visible.exposure_of(self, name: Int) -> Exposure? {
  if @by_flag.is_empty() { return none }
  Exposure { flags: @by_flag.keys().sorted(), introduces_fault: @by_name.has(name) }
}
