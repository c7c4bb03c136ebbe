// Compares the whole server with the plain model in src/model.tests, on random images.
import random
import server/scenarios { TestClient }
import ../client { add_flag, add_team, admin, planned, retire, retired, submit }
import ../main { with_server }
import ../model { Build, Edit, Flag, Names }
import ./same_answers {
  expect_same_clearance, expect_same_files, expect_same_findings, expect_same_order,
  expect_same_plans, owners,
}

with main

// There are few names, so that paths often meet. Each starts with "a", to catch a wrong prefix.
fn some_path(edit rng: random.Rng) -> Names {
  names = ["a", "a.", "a0"]
  List.filled_by([0, 1, 1, 1, 2, 2, 2, 2, 2, 3, 3, 3][rng.below(12)], _ => copy names[rng.below(3)])
}

fn some_edit(edit rng: random.Rng, builds: [Build]) -> Edit {
  kind = rng.below(10)
  if kind < 2 { return :hide(some_path(edit rng)) }
  if kind < 4 and rng.choice(builds) is some(source) {
    from = rng.choice(source.files)?.path else some_path(edit rng)
    return :copy_from(source.id, from.first_items(rng.below(4)), some_path(edit rng))
  }

  :put(some_path(edit rng), ["good", "bad", "worse"][rng.below(3)])
}

// There are two paths and few names, so faults come and go, and names often form cycles.
fn some_small_edit(edit rng: random.Rng, builds: [Build], path: Names) -> Edit {
  kind = rng.below(7)
  if kind < 2 { return :hide(path) }
  if kind < 4 and rng.choice(builds) is some(source) and rng.choice(source.files) is some(file) {
    return :copy_from(source.id, file.path, path)
  }

  :put(path, ["good", "bad", "bad", "worse", "worse"][rng.below(5)])
}

// A third of these are copies from the first image, of a file or of a directory.
fn some_crowded_edit(edit rng: random.Rng) -> Edit {
  path = List.filled_by(1 + rng.below(3), _ => copy ["a", "a0"][rng.below(2)])
  match rng.below(6) {
    0 | 1 => :hide(path.first_items(rng.below(8)))
    2 => :copy_from(1, ["file"], path)
    3 => :copy_from(1, ["directory"], path[1..])
    else => :put(path, "good")
  }
}

// Submits an image, and expects the model to accept or refuse it as the server does.
fn submit_to_both(
  edit world: Map<Int, Build>,
  team: TestClient,
  owner: Str,
  name: Str,
  parent: Int?,
  stack: [List<Edit>],
) {
  reply = submit(team, name, parent, stack.map(edits => edits.map(model.to_json)))
  id = if reply.status() == 201 { reply.int_at("id") } else { 0 }
  built = model.build(world, id, owner, name, parent, stack) catch refusal {
    expect reply.status() == 422
    expect (reply.text_at("code") == "onto_directory") == (refusal is not :other)
    if refusal is :onto_directory(layer, change) {
      expect reply.text_at("field") == "layers[{layer}].changes[{change}]"
    }

    return
  }

  expect reply.status() == 201
  model.add(edit world, built)
}

// Submits random images as either team, and returns those that were accepted.
fn submit_random_images(edit rng: random.Rng) -> List<Build> {
  teams = owners.map(owner => add_team(owner))
  var world = Map<Int, Build>()
  for _ in 0..16 {
    builds = world.values()
    parent = if rng.below(5) == 0 { none } else { rng.choice(builds.last_items(3))?.id }
    stack = List.filled_by(
      1 + rng.below(3),
      _ => List.filled_by(rng.below(3), _ => some_edit(edit rng, builds)),
    )
    (team, name) = (rng.below(2), "image {rng.below(5)}")
    submit_to_both(edit world, teams[team], owners[team], name, parent, stack)
  }

  world.values()
}

fn flag_on(texts: [Str]) -> Flag {
  Flag { id: add_flag(texts), texts: texts.map(text => copy text) }
}

// Either team asks to retire one of the latest images, or one that isn't there yet.
fn retire_in_both(edit rng: random.Rng, edit world: Map<Int, Build>, teams: [TestClient]) {
  (team, id) = (rng.below(2), (world.keys().last() else 0) + 1 - rng.below(8))
  expect retire(teams[team], id).status() == model.retire(edit world, owners[team], id)
}

fn compare_plans(seed: u64, retirements_per_build: Int) {
  with_server(() => {
    var rng = random.new(seed), world = Map<Int, Build>()
    var flags: List<Flag> = [flag_on(["bad"]), flag_on(["worse", "bad"]), flag_on(["worse"])]
    edit withdrawn = flags[rng.below(3)]
    expect admin().post("/flags/{withdrawn.id}/withdraw", "").status() == 200
    withdrawn.is_withdrawn = true

    teams = owners.map(owner => add_team(owner))
    for count in 0..80 {
      builds = world.values()
      parent = if rng.below(5) == 0 { none } else { rng.choice(builds.last_items(8))?.id }
      stack = List.filled_by(1 + rng.below(2), _ => {
        List.filled(1, some_small_edit(edit rng, builds, ["{rng.below(2)}"]))
      })

      (team, name) = (rng.below(2), "image {rng.below(2 + count / 20)}")
      submit_to_both(edit world, teams[team], owners[team], name, parent, stack)
      for _ in 0..retirements_per_build { retire_in_both(edit rng, edit world, teams) }
      if count % 5 == 4 {
        expect_same_plans(world.values(), flags)
        expect retired() == model.retired(world).map(id => "{id}").join(" ")
      }
    }
  })
}

test "the server agrees with a plain model" (seed: u64) {
  set_time_limit(5m)
  with_server(() => {
    // One flag comes before the images, and two come after them.
    var rng = random.new(seed), flags: List<Flag> = [flag_on(["bad"])]
    builds = submit_random_images(edit rng)
    for build in builds {
      expect_same_files(build, under: [])
      expect_same_files(build, under: some_path(edit rng))
      expect_same_clearance(build, flags)
    }

    // Until the third is raised, "worse" is only flagged as a second edition.
    flags.push(flag_on(["bad", "worse"]))
    for build in builds { expect_same_clearance(build, flags) }

    flags.push(flag_on(["worse"]))
    edit withdrawn = flags[rng.below(3)]
    expect admin().post("/flags/{withdrawn.id}/withdraw", "").status() == 200
    withdrawn.is_withdrawn = true

    for build in builds { expect_same_clearance(build, flags) }
    for flag in flags {
      expect_same_findings(builds, flag)
      expect_same_order(builds, flag)
    }

    expect_same_plans(builds, flags)
  })
}

test "retired names' images, clearance and reports are as if none had been retired" (seed: u64) {
  set_time_limit(5m)
  with_server(() => {
    var rng = random.new(seed), world = Map<Int, Build>()
    (flag, teams) = (flag_on(["bad"]), owners.map(owner => add_team(owner)))
    for _ in 0..12 {
      parent = rng.choice(world.keys())
      change = some_small_edit(edit rng, world.values(), ["{rng.below(2)}"])
      (team, name) = (rng.below(2), "image {rng.below(3)}")
      submit_to_both(edit world, teams[team], owners[team], name, parent, [[change]])
      images = admin().get("/images").body
      expect retire(teams[team], world.size).status() == 200
      expect admin().get("/images").body == images
    }

    for _, build in world {
      expect_same_files(build, under: [])
      expect_same_clearance(build, [copy flag])
    }

    expect_same_findings(world.values(), flag)
    expect_same_order(world.values(), flag)
    expect planned("image.id") == ""
  })
}

test "copies are refused just where the model has them land on a directory" (seed: u64) {
  set_time_limit(5m)
  with_server(() => {
    var rng = random.new(seed), world = Map<Int, Build>()
    paths: List<Names> = [["file"], ["directory", "a"], ["directory", "a0", "a"]]
    submit_to_both(edit world, admin(), "admin", "tools", none, [
      paths.map(path => :put(path, "good")),
    ])
    for _ in 0..60 {
      parent = rng.choice(world.keys().last_items(3))
      stack = List.filled_by(
        1 + rng.below(5),
        _ => List.filled_by(1 + rng.below(2), _ => some_crowded_edit(edit rng)),
      )
      submit_to_both(edit world, admin(), "admin", "app", parent, stack)
    }
  })
}

test "the plan agrees with a plain model, as names are built again and again" (seed: u64) {
  set_time_limit(5m)
  compare_plans(seed, retirements_per_build: 0)
}

test "the plan and /retired agree with a plain model, as names are retired and built again" (
  seed: u64,
) {
  set_time_limit(5m)
  compare_plans(seed, retirements_per_build: 2)
}
