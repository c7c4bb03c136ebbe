// Which names have to be rebuilt, on what, and when. A name goes by the id of its newest build.
import ./sources { Source, World }
import ./waves { Turn }

// `after` has the builds to use that are still exposed.
pub data Step { image: Int, sources: List<Source>, after: List<Int>, is_ready: Bool, turn: Turn }

pub fn plan(world: World) -> List<Step> {
  require world.is_built_in_order()

  // Each name whose newest build is exposed has one step, and no other has any.
  claim every id: Int {
    (world.exposed.has(id) and world.name_of(id) == id) == any step in result { step.image == id }
  }

  claim result.all_distinct(step => step.image)

  // A step lists just its sources, each with the newest build of its name.
  claim every step in result { world.has_sources(step.image, step.sources) }

  // It waits for just those that are exposed, and is ready exactly when there are none.
  claim every step in result { lists_exposed_uses(step.after, step.sources, world.exposed) }
  claim every step in result {
    step.is_ready == has_no_exposed_use(step.sources, world.exposed)
  }

  // Each that it waits for has a step, whose wave is earlier unless the two are in one cycle.
  claim every step in result {
    every id in step.after {
      any other in result { other.image == id and comes_after(step, other) }
    }
  }

  names = world.exposed.keys().filter(id => world.builds[id].newest_build == id)
  var sources_by_name = Map<Int, List<Source>>(), after = Map<Int, List<Int>>()
  for at, name in names {
    invariant every id: Int {
      after.has(id) == names[..at].has(id) and sources_by_name.has(id) == after.has(id)
    }

    invariant every id, listed in sources_by_name { world.has_sources(id, listed) }
    invariant every id, listed in sources_by_name {
      lists_exposed_uses(after[id], listed, world.exposed)
    }

    sources_by_name[name] = world.sources_of(name)
    after[name] = exposed_uses(sources_by_name[name], world.exposed)
  }

  prove every name, others in after { not others.has(name) }
  turns = waves.assign(after)
  var steps = names.map(name => Step {
    image: name,
    sources: sources_by_name[name],
    after: after[name],
    is_ready: after[name].is_empty(),
    turn: turns[name],
  })

  steps.sort_by(step => (step.turn.wave, step.image))
  prove every step in steps {
    sources_by_name.get(step.image) == step.sources
      and after.get(step.image) == step.after
      and turns.get(step.image) == step.turn
      and step.is_ready == step.after.is_empty()
  }

  prove every name, _ in after {
    any step in steps { step.image == name }
  }

  prove every step in steps {
    every other in steps {
      if step.after.has(other.image) { comes_after(step, other) }
    }
  } by {
    prove waves.is_late_enough(step.image, step.turn, after, turns)
  }

  prove every step in steps {
    every id in step.after { turns.has(id) and after.has(id) }
  } by {
    prove waves.is_late_enough(step.image, step.turn, after, turns)
  }

  prove every step in steps {
    step.is_ready == has_no_exposed_use(step.sources, world.exposed)
  } by {
    ready_without_waits(step.after, step.sources, world.exposed)
  }

  steps
}

proof fn ready_without_waits(after: [Int], sources: [Source], exposed: Set<Int>) {
  require lists_exposed_uses(after, sources, exposed)
  claim (after.size == 0) == has_no_exposed_use(sources, exposed)
}

spec fn comes_after(step: Step, other: Step) -> Bool {
  other.turn.wave < step.turn.wave
    or (other.turn == step.turn
      and step.turn.cycle.has(step.image)
      and step.turn.cycle.has(other.image))
}

// ## What a step waits for

spec fn has_no_exposed_use(sources: [Source], exposed: Set<Int>) -> Bool {
  every source in sources { not exposed.has(source.use) }
}

spec fn lists_exposed_uses(after: [Int], sources: [Source], exposed: Set<Int>) -> Bool {
  (every id in after {
    exposed.has(id) and any source in sources { source.use == id }
  })
    and every source in sources {
      if exposed.has(source.use) { after.has(source.use) }
    }
}

fn exposed_uses(sources: [Source], exposed: Set<Int>) -> List<Int> {
  claim lists_exposed_uses(result, sources, exposed)

  var ids = sources.map(source => source.use).filter(use => exposed.has(use))
  ids.sort()
  ids.dedup()
  ids
}
