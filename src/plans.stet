// Which names have to be rebuilt, on what, and when. A name goes by the id of its newest build.
import graph
import ./exposures { Build }
import ./waves { Turn }

// `use` is the newest build of the name that `was` is a build of.
pub data Source { was: Int, use: Int }

// `after` has the builds to use that are still exposed.
pub data Step { image: Int, sources: List<Source>, after: List<Int>, is_ready: Bool, turn: Turn }

// `builds` has every image, and `exposed` has the ids of those in which a flag is visible.
pub fn plan(builds: Map<Int, Build>, exposed: Set<Int>) -> List<Step> {
  names = exposed.keys().filter(id => builds[id].newest_build == id)
  sources = Map.of(names, name => (name, sources_of(name, builds, exposed)))
  after = Map.of(names, name => (name, exposed_uses(sources[name], exposed)))
  turns = waves.assign(after)
  var steps = names.map(name => Step {
    image: name,
    sources: sources[name],
    after: after[name],
    is_ready: after[name].is_empty(),
    turn: turns[name],
  })

  steps.sort_by(step => (step.turn.wave, step.image))
  steps
}

fn exposed_uses(sources: [Source], exposed: Set<Int>) -> List<Int> {
  var ids = sources.map(source => source.use).filter(use => exposed.has(use))
  ids.sort()
  ids.dedup()
  ids
}

// A name's own earlier builds aren't sources. Those that are exposed pass theirs on.
fn sources_of(name: Int, builds: Map<Int, Build>, exposed: Set<Int>) -> List<Source> {
  own_builds = graph.reachable([name], id => {
    builds[id].built_from.filter(
      source => builds[source].newest_build == name and exposed.has(source)
    )
  })

  var others = Set<Int>()
  for id in own_builds {
    for source in builds[id].built_from {
      if builds[source].newest_build != name { others.add(source) }
    }
  }

  others.keys().sorted().map(was => Source { was, use: builds[was].newest_build })
}
