// The rebuild plan: which names have to be rebuilt, on what, and when. A name goes by the id of its
// newest build.
import ./sources { Source, World }
import ./waves { Timing }

// `after` has the builds to use that have steps of their own.
pub data Step {
  image: Int,
  sources: List<Source>,
  after: List<Int>,
  is_ready: Bool,
  timing: Timing,
}

// A name is retired if `retired` has its newest build.
pub fn plan(world: World, retired: Set<Int>) -> List<Step> {
  require world.is_built_in_order()

  // Each name whose newest build is exposed has one step unless it's retired. No other has any.
  claim every id: Int {
    (world.exposed.has(id) and world.name_of(id) == id and not retired.has(id))
      == any step in result { step.image == id }
  }

  claim result.all_distinct(step => step.image)

  // A step lists just its sources, each with the newest build of its name.
  claim every step in result { world.has_sources(step.image, step.sources) }

  // It waits for just those that are exposed and aren't retired.
  claim every step in result {
    lists_waits(step.after, step.sources, world.exposed, retired)
  }

  // It's ready exactly when none is exposed, since a retired build still has its fault.
  claim every step in result {
    step.is_ready == has_no_exposed_use(step.sources, world.exposed)
  }

  // Nobody is held up without a reason that their step shows.
  claim every step in result {
    step.is_ready
      or step.after.size > 0
      or any source in step.sources { retired.has(source.use) and world.exposed.has(source.use) }
  }

  // Each that it waits for has a step, whose wave is earlier unless the two are in one cycle.
  claim every step in result {
    every id in step.after {
      any other in result { other.image == id and comes_after(step, other) }
    }
  }

  names = world.exposed.keys().filter(id => world.newest_builds[id] == id and not retired.has(id))
  var sources_by_name = Map<Int, List<Source>>(), after = Map<Int, List<Int>>()
  for at, name in names {
    invariant every id: Int {
      after.has(id) == names[..at].has(id) and sources_by_name.has(id) == after.has(id)
    }

    invariant every id, listed in sources_by_name { world.has_sources(id, listed) }
    invariant every id, listed in sources_by_name {
      lists_waits(after[id], listed, world.exposed, retired)
    }

    sources_by_name[name] = world.sources_of(name)
    after[name] = waits(sources_by_name[name], world.exposed, retired)
  }

  prove every name, others in after { not others.has(name) }
  timings = waves.assign(after)
  var steps = names.map(name => Step {
    image: name,
    sources: sources_by_name[name],
    after: after[name],
    is_ready: can_start(sources_by_name[name], world.exposed),
    timing: timings[name],
  })

  steps.sort_by(step => (step.timing.wave, step.image))
  prove every step in steps {
    sources_by_name.get(step.image) == step.sources
      and after.get(step.image) == step.after
      and timings.get(step.image) == step.timing
      and step.is_ready == has_no_exposed_use(step.sources, world.exposed)
  }

  prove every name, _ in after {
    any step in steps { step.image == name }
  }

  prove every step in steps {
    every other in steps {
      if step.after.has(other.image) { comes_after(step, other) }
    }
  } by {
    prove waves.is_late_enough(step.image, step.timing, after, timings)
  }

  prove every step in steps {
    every id in step.after { timings.has(id) and after.has(id) }
  } by {
    prove waves.is_late_enough(step.image, step.timing, after, timings)
  }

  steps
}

spec fn comes_after(step: Step, other: Step) -> Bool {
  other.timing.wave < step.timing.wave
    or (other.timing == step.timing
      and step.timing.cycle.has(step.image)
      and step.timing.cycle.has(other.image))
}

// ## What a step waits for

spec fn has_no_exposed_use(sources: [Source], exposed: Set<Int>) -> Bool {
  every source in sources { not exposed.has(source.use) }
}

fn can_start(sources: [Source], exposed: Set<Int>) -> Bool {
  claim result == has_no_exposed_use(sources, exposed)

  not sources.any(source => exposed.has(source.use))
}

spec fn lists_waits(after: [Int], sources: [Source], exposed: Set<Int>, retired: Set<Int>) -> Bool {
  (every id in after {
    exposed.has(id) and not retired.has(id) and any source in sources { source.use == id }
  })
    and every source in sources {
      if exposed.has(source.use) and not retired.has(source.use) { after.has(source.use) }
    }
}

fn waits(sources: [Source], exposed: Set<Int>, retired: Set<Int>) -> List<Int> {
  claim lists_waits(result, sources, exposed, retired)

  var ids =
    sources.map(source => source.use).filter(use => exposed.has(use) and not retired.has(use))
  ids.sort()
  ids.dedup()
  ids
}
