// Helpers that expect each of the server's answers to be the model's.
import json
import server/scenarios { Reply }
import ../client { admin, column, digest }
import ../model { Build, Entry, Flag, Names }

// The teams that submit the images.
pub const owners: List<Text> = ["os", "web"]

const fates: List<Text> = ["visible", "buried", "replaced"]

// A file's path, edition, fate, origin and placing layer.
type Listed = (Text, Text, Text, (Int, Int, Text), (Int, Int))

fn listed_in(reply: Reply, list: Str = "items") -> List<Listed> {
  List.filled_by(reply.int_at("{list}.size"), at => {
    item = "{list}.{at}"
    origin = (
      reply.int_at("{item}.origin.image"),
      reply.int_at("{item}.origin.layer"),
      reply.text_at("{item}.origin.path"),
    )
    placed_by = (reply.int_at("{item}.placed_by.image"), reply.int_at("{item}.placed_by.layer"))
    (path, edition) = (reply.text_at("{item}.path"), reply.text_at("{item}.edition"))
    (path, edition, reply.text_at("{item}.fate"), origin, placed_by)
  })
}

fn as_listed(files: [(Entry, Text)]) -> List<Listed> {
  listed = files.map(((file, fate)) => {
    (model.spelled(file.path), digest(file.text), copy fate, copy file.origin, file.placed_by)
  })

  listed.sorted()
}

pub fn expect_same_files(build: Build, under: Names) {
  for fate in fates {
    expected = build.fates()
      .filter(((file, its_fate)) => its_fate == fate and model.is_within(file.path, under))
    expect listed_in(
      admin().get("/images/{build.id}/files?fate={fate}&under={model.spelled(under)}")
    ) == as_listed(expected)
  }
}

pub fn expect_same_clearance(build: Build, flags: [Flag]) {
  in_force = flags.filter(flag => not flag.is_withdrawn)
  reply = admin().get("/images/{build.id}/clearance")
  expect reply.json_at("cleared") == "{not in_force.any(flag => build.exposes(flag.texts))}"

  met = in_force.filter(flag => build.status(flag.texts) is not none)
  expect column(reply, "flag", "flags") == met.map(flag => "{flag.id}")
  expect column(reply, "status", "flags") == met.filter_map(flag => build.status(flag.texts))
}

pub fn expect_same_findings(builds: [Build], flag: Flag) {
  report = admin().get("/flags/{flag.id}/images")
  affected = builds.filter(build => build.status(flag.texts) is not none)
  expect column(report, "image.id") == affected.map(build => "{build.id}")
  for at, build in affected {
    (files, status) = (build.flagged(flag.texts), report.text_at("items.{at}.status"))
    expect build.status(flag.texts) == status
    for fate in fates {
      expect report.int_at("items.{at}.counts.{fate}") == build.count(flag.texts, fate)
    }

    worst = as_listed(files.filter(((_, fate)) => fate == status))
    expect listed_in(report, "items.{at}.files") == worst.first_items(10)
    expect listed_in(admin().get("/flags/{flag.id}/images/{build.id}/files")) == as_listed(files)
  }

  for owner in owners {
    for status in fates {
      wanted = builds.filter(build => build.owner == owner and build.status(flag.texts) == status)
      expect column(
        admin().get("/flags/{flag.id}/images?owner={owner}&status={status}"),
        "image.id",
      ) == wanted.map(build => "{build.id}")
    }
  }
}

pub fn expect_same_order(builds: [Build], flag: Flag) {
  order = admin().get("/flags/{flag.id}/rebuild-order")
  waves = model.waves(builds, flag.texts)
  var at = 0
  for wave, ids in waves {
    for build in builds.filter(build => ids.has(build.id)) {
      introduces = build.files.any(file => flag.texts.has(file.text) and file.origin.0 == build.id)
      after = build.built_from.filter(source => waves.any(others => others.has(source)))
      expect order.int_at("steps.{at}.image.id") == build.id
      expect order.text_at("steps.{at}.image.owner") == build.owner
      expect order.int_at("steps.{at}.wave") == wave + 1
      expect order.json_at("steps.{at}.after") == json.encode(after.sorted())
      expect order.json_at("steps.{at}.introduces_fault") == "{introduces}"
      at += 1
    }
  }

  expect order.int_at("steps.size") == at
}

// `query` says which flags count.
fn expect_same_plan(builds: [Build], counted: [Flag], query: Str) {
  listed = admin().get("/images")
  shown =
    Map.of_pairs(List.filled_by(builds.size, at => (builds[at].id, listed.json_at("items.{at}"))))
  whole = model.plan(builds, counted)
  for owner in [""] + owners {
    wanted = builds.filter(build => owner == "" or build.owner == owner).map(build => build.id)
    steps = whole.filter(step => wanted.has(step.image)).map(step => {
      sources = step.sources.map(((was, use)) => "\{\"was\":{was},\"use\":{shown[use]}}")
      fields: List<Text> = [
        "\"image\":{shown[step.image]}",
        "\"flags\":{json.encode(step.flags)}",
        "\"introduces_fault\":{step.introduces_fault}",
        "\"sources\":[{sources.join(",")}]",
        "\"after\":{json.encode(step.after)}",
        "\"ready\":{step.is_ready}",
        "\"cycle\":{json.encode(step.cycle)}",
        "\"wave\":{step.wave}",
      ]
      "\{{fields.join(",")}}"
    })

    expect admin().get("/rebuild-plan?owner={owner}{query}").body
      == "\{\"steps\":[{steps.join(",")}]}"
  }
}

pub fn expect_same_plans(builds: [Build], flags: [Flag]) {
  expect_same_plan(builds, flags.filter(flag => not flag.is_withdrawn), "")
  for flag in flags { expect_same_plan(builds, [copy flag], "&flag={flag.id}") }
}
