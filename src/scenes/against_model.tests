// Compares the whole server with the plain model in src/model.tests, on random images.
import ../client { admin, planned, retire, retired }
import ../main { with_server }
import ../model { Names }
import ./same_answers {
  expect_same_clearance, expect_same_files, expect_same_findings, expect_same_order,
  expect_same_plans,
}
import ./trials { Trial, some_path }

with main

test "the server agrees with a plain model" (seed: u64) {
  set_time_limit(5m)
  with_server(() => {
    // One flag comes before the images, and two come after them.
    var trial = Trial(seed)
    trial.raise_flag(["bad"])
    for _ in 0..16 { trial.submit_some_image(:varied, names: 5) }

    builds = trial.builds()
    for build in builds {
      expect_same_files(build, under: [])
      expect_same_files(build, under: some_path(edit trial.rng))
      expect_same_clearance(build, trial.flags)
    }

    // Until the third is raised, "worse" is only flagged as a second edition.
    trial.raise_flag(["bad", "worse"])
    for build in builds { expect_same_clearance(build, trial.flags) }

    trial.raise_flag(["worse"])
    trial.withdraw_some_flag()
    for build in builds { expect_same_clearance(build, trial.flags) }
    for flag in trial.flags {
      expect_same_findings(builds, flag)
      expect_same_order(builds, flag)
    }

    expect_same_plans(builds, trial.flags)
  })
}

test "copies are refused just where the model has them land on a directory" (seed: u64) {
  set_time_limit(5m)
  with_server(() => {
    var trial = Trial(seed)
    paths: List<Names> = [["file"], ["directory", "a"], ["directory", "a0", "a"]]
    trial.submit("os", "tools", none, [paths.map(path => :put(path, "good"))])
    for _ in 0..60 { trial.submit_some_image(:crowded, names: 1) }
  })
}

test "retired names' images, clearance and reports are as if none had been retired" (seed: u64) {
  set_time_limit(5m)
  with_server(() => {
    var trial = Trial(seed)
    trial.raise_flag(["bad"])
    for id in 1..=12 {
      trial.submit_some_image(:tiny, names: 3)

      // Only the server is told of this.
      images = admin().get("/images").body
      expect retire(trial.teams[trial.world[id].owner], id).status() == 200
      expect admin().get("/images").body == images
    }

    for build in trial.builds() {
      expect_same_files(build, under: [])
      expect_same_clearance(build, trial.flags)
    }

    expect_same_findings(trial.builds(), trial.flags[0])
    expect_same_order(trial.builds(), trial.flags[0])
    expect planned("image.id") == ""
  })
}

// ## The plan

fn compare_plans(seed: u64, retirements_per_build: Int) {
  with_server(() => {
    var trial = Trial(seed)
    trial.raise_flag(["bad"])
    trial.raise_flag(["worse", "bad"])
    trial.raise_flag(["worse"])
    trial.withdraw_some_flag()

    for count in 0..80 {
      trial.submit_some_image(:small, names: 2 + count / 20)
      for _ in 0..retirements_per_build { trial.retire_some_image() }
      if count % 5 == 4 {
        expect_same_plans(trial.builds(), trial.flags)
        expect retired() == model.retired(trial.world).map(id => "{id}").join(" ")
      }
    }
  })
}

test "the plan agrees with a plain model, as names are built again and again" (seed: u64) {
  set_time_limit(5m)
  compare_plans(seed, retirements_per_build: 0)
}

test "the plan and /retired agree with a plain model, as names are retired and built again" (
  seed: u64,
) {
  set_time_limit(5m)
  compare_plans(seed, retirements_per_build: 2)
}
