// A slow, plain version of the service, written from the spec. It shares no code with the real one.
// Each image holds all of its files, a path is a list of names, and layers apply from the bottom
// up.
import ./client

pub type Names = List<Text>

pub type Edit =
  | put(path: Names, text: Text)
  | hide(path: Names)
  | copy_from(image: Int, from: Names, to: Names)

// `origin` is an image, a layer and a path, and `placed_by` an image and a layer.
pub data Entry { path: Names, text: Text, origin: (Int, Int, Text), placed_by: (Int, Int) }

// `history` has every file that any of its layers has written, including its parents'. All of a
// name's builds say whether it's retired.
pub data Build {
  id: Int,
  owner: Text,
  name: Text,
  files: List<Entry> = [],
  history: List<Entry> = [],
  built_from: List<Int> = [],
  is_retired: Bool = false,
}

pub data Flag { id: Int, texts: List<Text>, is_withdrawn: Bool = false }

pub fn spelled(path: Names) -> Text { "/" + path.join("/") }

pub fn to_json(change: Edit) -> Text {
  match change {
    :put(path, text) => client.put(spelled(path), text)
    :hide(path) => client.hide(spelled(path))
    :copy_from(image, from, to) => client.copy_from(image, spelled(from), spelled(to))
  }
}

pub fn is_within(path: Names, top: Names) -> Bool { path.first_items(top.size) == top }

fn clash(a: Entry, b: Entry) -> Bool { is_within(a.path, b.path) or is_within(b.path, a.path) }

// A copy onto a directory is only refused if nothing else is wrong, and the first is named.
pub type Refusal = onto_directory(layer: Int, change: Int) | other

pub fn build(
  world: Map<Int, Build>,
  id: Int,
  owner: Str,
  name: Str,
  parent: Int?,
  stack: [List<Edit>],
) -> Build {
  var made = Build { id, owner, name }, misplaced = List<Refusal>()
  if parent is some(base) {
    made = Build {
      ..world.get(base) else fail Refusal.other,
      id,
      owner,
      name,
      built_from: [base],
      is_retired: false,
    }
  }

  for at, edits in stack {
    for change in edits {
      if change is :hide(path) { made.files.retain(file => not is_within(file.path, path)) }
    }

    var written = List<Entry>()
    for position, change in edits {
      if change is :copy_from(image, _, _) { made.built_from.push_unique(image) }
      for file in entries_of(world, change, (id, at + 1)) else fail Refusal.other {
        if file.path.is_empty() or written.any(other => clash(file, other)) { fail Refusal.other }
        if change is :copy_from(_, _, _) and made.is_directory(file.path) {
          misplaced.push(:onto_directory(at, position))
        }

        written.push(file)
      }
    }

    made.files.retain(file => not written.any(new => clash(file, new)))
    made.files.extend(written)
    made.history.extend(written)
  }

  if misplaced.first() is some(first) { fail first }
  made
}

fn Build.is_directory(self, path: Names) -> Bool {
  @files.any(file => file.path != path and is_within(file.path, path))
}

fn entries_of(world: Map<Int, Build>, change: Edit, layer: (Int, Int)) -> List<Entry>? {
  match change {
    :put(path, text) => [
      Entry { path, text, origin: (layer.0, layer.1, spelled(path)), placed_by: layer },
    ]
    :hide(_) => List<Entry>()
    :copy_from(image, from, to) => {
      found = (try world.get(image)).files.filter(file => is_within(file.path, from))
      if found.is_empty() { return none }
      found.map(file => Entry { ..file, path: to + file.path[from.size..], placed_by: layer })
    }
  }
}

// The last file with each text at each path, and its fate.
pub fn Build.fates(self) -> List<(Entry, Text)> {
  var last = List<Entry>()
  for file in @history {
    last.retain(other => other.path != file.path or other.text != file.text)
    last.push(file)
  }

  last.map(file => (copy file, @fate(file)))
}

fn Build.fate(self, file: Entry) -> Text {
  if @files.has(file) { return "visible" }
  if @files.any(other => other.path == file.path) { "replaced" } else { "buried" }
}

// The files that hold any of these texts, and their fates.
pub fn Build.flagged(self, texts: [Text]) -> List<(Entry, Text)> {
  @fates().filter(((file, _)) => texts.has(file.text))
}

pub fn Build.count(self, texts: [Text], fate: Str) -> Int {
  @flagged(texts).count(((_, its_fate)) => its_fate == fate)
}

pub fn Build.status(self, texts: [Text]) -> Text? {
  fates: List<Text> = ["visible", "buried", "replaced"]
  fates.first_where(fate => @count(texts, fate) > 0)
}

pub fn Build.exposes(self, texts: [Text]) -> Bool { @files.any(file => texts.has(file.text)) }

// Returns the ids of each wave: all the images that are left, apart from those that have to wait.
pub fn waves(builds: [Build], texts: [Text]) -> List<List<Int>> {
  var left = builds.filter(each => {
    each.exposes(texts)
      and builds
          .last_where(other => other.owner == each.owner and other.name == each.name)
          ?.exposes(texts)
        == true
  })

  var done = List<List<Int>>()
  while not left.is_empty() {
    ready =
      left.filter(each => not left.any(other => each.built_from.has(other.id))).map(each => each.id)
    left.retain(each => not ready.has(each.id))
    done.push(ready)
  }

  done
}

// ## Retired names

// Adds a build, which brings its name back.
pub fn add(edit world: Map<Int, Build>, built: Build) {
  world[built.id] = built
  set_retired(edit world, built.id, false)
}

// Returns the reply's status.
pub fn retire(edit world: Map<Int, Build>, caller: Str, id: Int) -> Int {
  if not world.has(id) { return 404 }
  if world[id].owner != caller { return 403 }
  if newest_of(world, id) != id { return 409 }
  set_retired(edit world, id, true)
  200
}

fn set_retired(edit world: Map<Int, Build>, id: Int, is_retired: Bool) {
  for other in world.keys() {
    if world[other].has_name_of(world[id]) { world[other].is_retired = is_retired }
  }
}

pub fn retired(world: Map<Int, Build>) -> List<Int> {
  world.keys().filter(id => world[id].is_retired and newest_of(world, id) == id).sorted()
}

// ## The rebuild plan

// Each source is the image that it was built from, and the one to use.
pub data Step {
  image: Int,
  flags: List<Int>,
  introduces_fault: Bool,
  sources: List<(Int, Int)>,
  after: List<Int>,
  is_ready: Bool,
  cycle: List<Int> = [],
  wave: Int = 1,
}

fn Build.has_name_of(self, other: Build) -> Bool { @owner == other.owner and @name == other.name }

fn newest_of(world: Map<Int, Build>, id: Int) -> Int {
  world.keys().filter(other => world[other].has_name_of(world[id])).max()
    else panic("it has itself")
}

fn sources_of(world: Map<Int, Build>, id: Int, texts: [Text]) -> List<Int> {
  var found = List<Int>()
  for source in world[id].built_from {
    if not world[source].has_name_of(world[id]) {
      found.push_unique(source)
    } else if world[source].exposes(texts) {
      for passed_on in sources_of(world, source, texts) { found.push_unique(passed_on) }
    }
  }

  found.sorted()
}

// Whether one step waits for another, directly or through others.
fn waits_for(steps: [Step], step: Step, other: Step) -> Bool {
  var reached = copy step.after
  for _ in steps {
    for each in steps {
      if reached.has(each.image) {
        for id in each.after { reached.push_unique(id) }
      }
    }
  }

  reached.has(other.image)
}

pub fn plan(builds: [Build], counted: [Flag]) -> List<Step> {
  world = Map.of(builds, each => (each.id, copy each))
  texts = counted.flat_map(flag => copy flag.texts)
  var steps = List<Step>()
  for each in builds.filter(each => newest_of(world, each.id) == each.id and each.exposes(texts)) {
    if each.is_retired { continue }
    sources = sources_of(world, each.id, texts).map(was => (was, newest_of(world, was)))
    steps.push(Step {
      image: each.id,
      flags: counted.filter(flag => each.exposes(flag.texts)).map(flag => flag.id).sorted(),
      introduces_fault: each.files.any(
        file => texts.has(file.text) and world[file.origin.0].has_name_of(each)
      ),
      sources,
      after: world.keys()
        .filter(id => world[id].exposes(texts) and sources.any(((_, use)) => use == id))
        .filter(id => not world[id].is_retired)
        .sorted(),
      is_ready: sources.all(((_, use)) => not world[use].exposes(texts)),
    })
  }

  for at in 0..steps.size {
    steps[at].cycle = steps
      .filter(other => waits_for(steps, steps[at], other) and waits_for(steps, other, steps[at]))
      .map(other => other.image)
      .sorted()
  }

  // No chain is longer than the plan, so the waves have settled after that many rounds.
  for _ in 0..steps.size {
    for at in 0..steps.size { steps[at].wave = wave_of(steps, steps[at]) }
  }

  steps.sorted_by(step => (step.wave, step.image))
}

fn wave_of(steps: [Step], step: Step) -> Int {
  together = steps.filter(each => each.image == step.image or step.cycle.has(each.image))
  awaited = steps.filter(other => {
    not step.cycle.has(other.image) and together.any(each => each.after.has(other.image))
  })

  1 + (awaited.map(other => other.wave).max() else 0)
}
