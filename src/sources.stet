// What a name's newest build was made from, leaving out the name's own earlier builds. A name goes
// by the id of its newest build.
import ./exposures { Build }

// `use` is the newest build of the name that `was` is a build of.
pub data Source { was: Int, use: Int }

// `builds` has each name's newest build, and the name's earlier builds that it's made from.
// `newest_builds` gives the name of each of those, and of all that they're directly built from.
pub data World {
  builds: read Map<Int, Build>,
  newest_builds: read Map<Int, Int>,
  exposed: Set<Int>,
}

pub fn World.is_built_in_order(self) -> Bool {
  every id, build in @builds { build.built_from.all(source => 0 <= source < id) }
}

pub spec fn World.name_of(self, id: Int) -> Int? { @newest_builds.get(id) }

// Whether `was` counts as a source of `id`, which is a build of that name. The name's own earlier
// builds never do, but those that are exposed pass their sources on.
spec fn World.is_source(self, was: Int, id: Int, name: Int) -> Bool {
  decreases id

  @builds.has(id) and any direct in @builds[id].built_from {
    if @name_of(direct) == name {
      @exposed.has(direct) and 0 <= direct < id and @is_source(was, direct, name)
    } else {
      direct == was
    }
  }
}

pub spec fn World.has_sources(self, name: Int, listed: [Source]) -> Bool {
  (every source in listed { @name_of(source.was) == source.use and source.use != name })
    and (every source in listed { @is_source(source.was, name, name) })
    and every was: Int {
      if @is_source(was, name, name) {
        any source in listed { source.was == was }
      }
    }
}

pub fn World.sources_of(self, name: Int) -> List<Source> {
  proved require @is_built_in_order()
  claim @has_sources(name, result)

  ids = @source_ids(name).keys().sorted()
  prove every was: Int { ids.has(was) == @is_source(was, name, name) }
  listed = ids.map(was => Source { was, use: @newest_builds[was] })
  prove every at, was in ids { listed[at].was == was }
  listed
}

fn World.source_ids(self, name: Int) -> Set<Int> {
  proved require @is_built_in_order()
  claim every was: Int { result.has(was) == @is_source(was, name, name) }
  claim every was in result { @name_of(was) != name }

  // `own` has the name's builds whose sources count, and `left` has those still to be looked at.
  var found = Set<Int>(), own = Set.of([name]), left: List<Int> = [name]
  while not left.is_empty() {
    invariant own.has(name) and every id in left { @passes_on(id, name) }
    invariant every was in found { @is_source(was, name, name) and @name_of(was) != name }
    invariant every id in own { left.has(id) or @is_covered(id, name, own, found) }

    id = left.remove(left.size - 1)
    for at, direct in @builds[id].built_from {
      invariant own.has(name) and every each in left { @passes_on(each, name) }
      invariant every was in found { @is_source(was, name, name) and @name_of(was) != name }
      invariant every each in own {
        each == id or left.has(each) or @is_covered(each, name, own, found)
      }

      invariant every done in @builds[id].built_from[..at] { @is_met(done, name, own, found) }

      if @newest_builds[direct] != name {
        prove @is_source(direct, id, name)
        found.add(direct)
      } else if @exposed.has(direct) and not own.has(direct) {
        prove every was: Int {
          if @is_source(was, direct, name) { @is_source(was, id, name) }
        }

        own.add(direct)
        left.push(direct)
      }
    }
  }

  prove every was: Int {
    if @is_source(was, name, name) { found.has(was) }
  } by {
    misses_no_source(self, was, name, name, own, found)
  }

  found
}

spec fn World.passes_on(self, id: Int, name: Int) -> Bool {
  every was: Int {
    if @is_source(was, id, name) { @is_source(was, name, name) }
  }
}

spec fn World.is_met(self, direct: Int, name: Int, own: Set<Int>, found: Set<Int>) -> Bool {
  if @name_of(direct) == name {
    own.has(direct) or not @exposed.has(direct)
  } else {
    found.has(direct)
  }
}

spec fn World.is_covered(self, id: Int, name: Int, own: Set<Int>, found: Set<Int>) -> Bool {
  @builds.has(id) and every direct in @builds[id].built_from { @is_met(direct, name, own, found) }
}

proof fn misses_no_source(
  world: World,
  was: Int,
  id: Int,
  name: Int,
  own: Set<Int>,
  found: Set<Int>,
) {
  require own.has(id), every each in own { world.is_covered(each, name, own, found) }
  claim if world.is_source(was, id, name) { found.has(was) }
  decreases id

  prove every earlier in own {
    if 0 <= earlier < id and world.is_source(was, earlier, name) { found.has(was) }
  } by {
    misses_no_source(world, was, earlier, name, own, found)
  }
}
