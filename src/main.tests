// These tests run the real server beside an empty database, on a simulated network and clock.
import json
import random
import sql
import tasks
import server/db { Schema }
import server/scenarios { Reply, TestClient, anonymous, kill, start, wait }
import server/test_db
import ./client {
  add_account, add_flag, add_image, add_team, admin, column, copy_from, digest, hide, put,
  raise_flag, submit, with_token, add_build, bad, ordered, planned, planned_sources, retire,
  retired,
}
import ./model { Build, Edit, Entry, Flag, Names }

with main

// Starts the server on a database that has had the first `migrations`, and then `inserts`.
pub fn with_server(
  settings: [Str] = [],
  migrations: Int = database.Migrations.steps.size,
  inserts: [Sql] = [],
  scene: fn(),
) {
  steps = database.Migrations.steps[..migrations]
  test_db.run(main, steps, settings: settings, inserts: inserts, scene)
}

// Starts with those two teams, and with flag 1 on the edition "bad".
pub fn with_os_and_web(scene: fn(TestClient, TestClient)) {
  with_server(() => {
    expect add_flag(["bad"]) == 1
    scene(add_team("os"), add_team("web"))
  })
}

// ## Against a plain model

const owners: List<Text> = ["os", "web"]
const fates: List<Text> = ["visible", "buried", "replaced"]

// There are few names, so that paths often meet. Each starts with "a", to catch a wrong prefix.
fn some_path(edit rng: random.Rng) -> Names {
  names = ["a", "a.", "a0"]
  List.filled_by([0, 1, 1, 1, 2, 2, 2, 2, 2, 3, 3, 3][rng.below(12)], _ => copy names[rng.below(3)])
}

fn some_edit(edit rng: random.Rng, builds: [Build]) -> Edit {
  kind = rng.below(10)
  if kind < 2 { return :hide(some_path(edit rng)) }
  if kind < 4 and rng.choice(builds) is some(source) {
    from = rng.choice(source.files)?.path else some_path(edit rng)
    return :copy_from(source.id, from.first_items(rng.below(4)), some_path(edit rng))
  }

  :put(some_path(edit rng), ["good", "bad", "worse"][rng.below(3)])
}

// Submits an image, and expects the model to accept or refuse it as the server does.
fn submit_to_both(
  edit world: Map<Int, Build>,
  team: TestClient,
  owner: Str,
  name: Str,
  parent: Int?,
  stack: [List<Edit>],
) {
  reply = submit(team, name, parent, stack.map(edits => edits.map(model.to_json)))
  id = if reply.status() == 201 { reply.int_at("id") } else { 0 }
  built = model.build(world, id, owner, name, parent, stack) catch refusal {
    expect reply.status() == 422
    expect (reply.text_at("code") == "onto_directory") == (refusal is not :other)
    if refusal is :onto_directory(layer, change) {
      expect reply.text_at("field") == "layers[{layer}].changes[{change}]"
    }

    return
  }

  expect reply.status() == 201
  model.add(edit world, built)
}

// Submits random images as either team, and returns those that were accepted.
fn submit_random_images(edit rng: random.Rng) -> List<Build> {
  teams = owners.map(owner => add_team(owner))
  var world = Map<Int, Build>()
  for _ in 0..16 {
    builds = world.values()
    parent = if rng.below(5) == 0 { none } else { rng.choice(builds.last_items(3))?.id }
    stack = List.filled_by(
      1 + rng.below(3),
      _ => List.filled_by(rng.below(3), _ => some_edit(edit rng, builds)),
    )
    (team, name) = (rng.below(2), "image {rng.below(5)}")
    submit_to_both(edit world, teams[team], owners[team], name, parent, stack)
  }

  world.values()
}

// A file's path, edition, fate, origin and placing layer.
type Listed = (Text, Text, Text, (Int, Int, Text), (Int, Int))

fn listed_in(reply: Reply, list: Str = "items") -> List<Listed> {
  List.filled_by(reply.int_at("{list}.size"), at => {
    item = "{list}.{at}"
    origin = (
      reply.int_at("{item}.origin.image"),
      reply.int_at("{item}.origin.layer"),
      reply.text_at("{item}.origin.path"),
    )
    placed_by = (reply.int_at("{item}.placed_by.image"), reply.int_at("{item}.placed_by.layer"))
    (path, edition) = (reply.text_at("{item}.path"), reply.text_at("{item}.edition"))
    (path, edition, reply.text_at("{item}.fate"), origin, placed_by)
  })
}

fn as_listed(files: [(Entry, Text)]) -> List<Listed> {
  listed = files.map(((file, fate)) => {
    (model.spelled(file.path), digest(file.text), copy fate, copy file.origin, file.placed_by)
  })

  listed.sorted()
}

fn expect_same_files(build: Build, under: Names) {
  for fate in fates {
    expected = build.fates()
      .filter(((file, its_fate)) => its_fate == fate and model.is_within(file.path, under))
    expect listed_in(
      admin().get("/images/{build.id}/files?fate={fate}&under={model.spelled(under)}")
    ) == as_listed(expected)
  }
}

fn expect_same_clearance(build: Build, flags: [Flag]) {
  in_force = flags.filter(flag => not flag.is_withdrawn)
  reply = admin().get("/images/{build.id}/clearance")
  expect reply.json_at("cleared") == "{not in_force.any(flag => build.exposes(flag.texts))}"

  met = in_force.filter(flag => build.status(flag.texts) is not none)
  expect column(reply, "flag", "flags") == met.map(flag => "{flag.id}")
  expect column(reply, "status", "flags") == met.filter_map(flag => build.status(flag.texts))
}

fn expect_same_findings(builds: [Build], flag: Flag) {
  report = admin().get("/flags/{flag.id}/images")
  affected = builds.filter(build => build.status(flag.texts) is not none)
  expect column(report, "image.id") == affected.map(build => "{build.id}")
  for at, build in affected {
    (files, status) = (build.flagged(flag.texts), report.text_at("items.{at}.status"))
    expect build.status(flag.texts) == status
    for fate in fates {
      expect report.int_at("items.{at}.counts.{fate}") == build.count(flag.texts, fate)
    }

    worst = as_listed(files.filter(((_, fate)) => fate == status))
    expect listed_in(report, "items.{at}.files") == worst.first_items(10)
    expect listed_in(admin().get("/flags/{flag.id}/images/{build.id}/files")) == as_listed(files)
  }

  for owner in owners {
    for status in fates {
      wanted = builds.filter(build => build.owner == owner and build.status(flag.texts) == status)
      expect column(
        admin().get("/flags/{flag.id}/images?owner={owner}&status={status}"),
        "image.id",
      ) == wanted.map(build => "{build.id}")
    }
  }
}

fn expect_same_order(builds: [Build], flag: Flag) {
  order = admin().get("/flags/{flag.id}/rebuild-order")
  waves = model.waves(builds, flag.texts)
  var at = 0
  for wave, ids in waves {
    for build in builds.filter(build => ids.has(build.id)) {
      introduces = build.files.any(file => flag.texts.has(file.text) and file.origin.0 == build.id)
      after = build.built_from.filter(source => waves.any(others => others.has(source)))
      expect order.int_at("steps.{at}.image.id") == build.id
      expect order.text_at("steps.{at}.image.owner") == build.owner
      expect order.int_at("steps.{at}.wave") == wave + 1
      expect order.json_at("steps.{at}.after") == json.encode(after.sorted())
      expect order.json_at("steps.{at}.introduces_fault") == "{introduces}"
      at += 1
    }
  }

  expect order.int_at("steps.size") == at
}

fn flag_on(texts: [Str]) -> Flag {
  Flag { id: add_flag(texts), texts: texts.map(text => copy text) }
}

test "the server agrees with a plain model" (seed: u64) {
  set_time_limit(5m)
  with_server(() => {
    // One flag comes before the images, and two come after them.
    var rng = random.new(seed), flags: List<Flag> = [flag_on(["bad"])]
    builds = submit_random_images(edit rng)
    for build in builds {
      expect_same_files(build, under: [])
      expect_same_files(build, under: some_path(edit rng))
      expect_same_clearance(build, flags)
    }

    // Until the third is raised, "worse" is only flagged as a second edition.
    flags.push(flag_on(["bad", "worse"]))
    for build in builds { expect_same_clearance(build, flags) }

    flags.push(flag_on(["worse"]))
    edit withdrawn = flags[rng.below(3)]
    expect admin().post("/flags/{withdrawn.id}/withdraw", "").status() == 200
    withdrawn.is_withdrawn = true

    for build in builds { expect_same_clearance(build, flags) }
    for flag in flags {
      expect_same_findings(builds, flag)
      expect_same_order(builds, flag)
    }

    expect_same_plans(builds, flags)
  })
}

test "retired names' images, clearance and reports are as if none had been retired" (seed: u64) {
  set_time_limit(5m)
  with_server(() => {
    var rng = random.new(seed), world = Map<Int, Build>()
    (flag, teams) = (flag_on(["bad"]), owners.map(owner => add_team(owner)))
    for _ in 0..12 {
      parent = rng.choice(world.keys())
      change = some_small_edit(edit rng, world.values(), ["{rng.below(2)}"])
      (team, name) = (rng.below(2), "image {rng.below(3)}")
      submit_to_both(edit world, teams[team], owners[team], name, parent, [[change]])
      images = admin().get("/images").body
      expect retire(teams[team], world.size).status() == 200
      expect admin().get("/images").body == images
    }

    for _, build in world {
      expect_same_files(build, under: [])
      expect_same_clearance(build, [copy flag])
    }

    expect_same_findings(world.values(), flag)
    expect_same_order(world.values(), flag)
    expect planned("image.id") == ""
  })
}

// A third of these are copies from the first image, of a file or of a directory.
fn some_crowded_edit(edit rng: random.Rng) -> Edit {
  path = List.filled_by(1 + rng.below(3), _ => copy ["a", "a0"][rng.below(2)])
  match rng.below(6) {
    0 | 1 => :hide(path.first_items(rng.below(8)))
    2 => :copy_from(1, ["file"], path)
    3 => :copy_from(1, ["directory"], path[1..])
    else => :put(path, "good")
  }
}

test "copies are refused just where the model has them land on a directory" (seed: u64) {
  set_time_limit(5m)
  with_server(() => {
    var rng = random.new(seed), world = Map<Int, Build>()
    paths: List<Names> = [["file"], ["directory", "a"], ["directory", "a0", "a"]]
    submit_to_both(edit world, admin(), "admin", "tools", none, [
      paths.map(path => :put(path, "good")),
    ])
    for _ in 0..60 {
      parent = rng.choice(world.keys().last_items(3))
      stack = List.filled_by(
        1 + rng.below(5),
        _ => List.filled_by(1 + rng.below(2), _ => some_crowded_edit(edit rng)),
      )
      submit_to_both(edit world, admin(), "admin", "app", parent, stack)
    }
  })
}

// `query` says which flags count.
fn expect_same_plan(builds: [Build], counted: [Flag], query: Str) {
  listed = admin().get("/images")
  shown =
    Map.of_pairs(List.filled_by(builds.size, at => (builds[at].id, listed.json_at("items.{at}"))))
  whole = model.plan(builds, counted)
  for owner in [""] + owners {
    wanted = builds.filter(build => owner == "" or build.owner == owner).map(build => build.id)
    steps = whole.filter(step => wanted.has(step.image)).map(step => {
      sources = step.sources.map(((was, use)) => "\{\"was\":{was},\"use\":{shown[use]}}")
      fields: List<Text> = [
        "\"image\":{shown[step.image]}",
        "\"flags\":{json.encode(step.flags)}",
        "\"introduces_fault\":{step.introduces_fault}",
        "\"sources\":[{sources.join(",")}]",
        "\"after\":{json.encode(step.after)}",
        "\"ready\":{step.is_ready}",
        "\"cycle\":{json.encode(step.cycle)}",
        "\"wave\":{step.wave}",
      ]
      "\{{fields.join(",")}}"
    })

    expect admin().get("/rebuild-plan?owner={owner}{query}").body
      == "\{\"steps\":[{steps.join(",")}]}"
  }
}

fn expect_same_plans(builds: [Build], flags: [Flag]) {
  expect_same_plan(builds, flags.filter(flag => not flag.is_withdrawn), "")
  for flag in flags { expect_same_plan(builds, [copy flag], "&flag={flag.id}") }
}

// There are two paths and few names, so faults come and go, and names often form cycles.
fn some_small_edit(edit rng: random.Rng, builds: [Build], path: Names) -> Edit {
  kind = rng.below(7)
  if kind < 2 { return :hide(path) }
  if kind < 4 and rng.choice(builds) is some(source) and rng.choice(source.files) is some(file) {
    return :copy_from(source.id, file.path, path)
  }

  :put(path, ["good", "bad", "bad", "worse", "worse"][rng.below(5)])
}

test "the plan agrees with a plain model, as names are built again and again" (seed: u64) {
  set_time_limit(5m)
  compare_plans(seed, retirements_per_build: 0)
}

test "the plan and /retired agree with a plain model, as names are retired and built again" (
  seed: u64,
) {
  set_time_limit(5m)
  compare_plans(seed, retirements_per_build: 2)
}

// Either team asks to retire one of the latest images, or one that isn't there yet.
fn retire_in_both(edit rng: random.Rng, edit world: Map<Int, Build>, teams: [TestClient]) {
  (team, id) = (rng.below(2), (world.keys().last() else 0) + 1 - rng.below(8))
  expect retire(teams[team], id).status() == model.retire(edit world, owners[team], id)
}

fn compare_plans(seed: u64, retirements_per_build: Int) {
  with_server(() => {
    var rng = random.new(seed), world = Map<Int, Build>()
    var flags: List<Flag> = [flag_on(["bad"]), flag_on(["worse", "bad"]), flag_on(["worse"])]
    edit withdrawn = flags[rng.below(3)]
    expect admin().post("/flags/{withdrawn.id}/withdraw", "").status() == 200
    withdrawn.is_withdrawn = true

    teams = owners.map(owner => add_team(owner))
    for count in 0..80 {
      builds = world.values()
      parent = if rng.below(5) == 0 { none } else { rng.choice(builds.last_items(8))?.id }
      stack = List.filled_by(1 + rng.below(2), _ => {
        List.filled(1, some_small_edit(edit rng, builds, ["{rng.below(2)}"]))
      })

      (team, name) = (rng.below(2), "image {rng.below(2 + count / 20)}")
      submit_to_both(edit world, teams[team], owners[team], name, parent, stack)
      for _ in 0..retirements_per_build { retire_in_both(edit rng, edit world, teams) }
      if count % 5 == 4 {
        expect_same_plans(world.values(), flags)
        expect retired() == model.retired(world).map(id => "{id}").join(" ")
      }
    }
  })
}
