// The rebuild order: when to rebuild each build that exposes one flag. The plan, which is about
// names and all flags, is in src/plans.stet.

// `newest_build` is the latest image with the same owner and name, which may be this one.
// `built_from` has its parent, and the images that it copies from.
pub data Exposed { id: Int, newest_build: Int, built_from: List<Int> }

// The images of one wave can be rebuilt together. `after` lists those that this one waits for.
pub data Position { wave: Int, after: List<Int> }

// Gives a position to each image that still has to be rebuilt, which is until its newest build no
// longer exposes the fault. So a rebuild that didn't help doesn't release those who wait for it.
pub fn order(exposed: [Exposed]) -> Map<Int, Position> {
  require every at in 1..exposed.size { exposed[at - 1].id < exposed[at].id }
  require every image in exposed {
    every source in image.built_from { source < image.id }
  }

  // Exactly the images that still have to be rebuilt get a position.
  claim every id: Int {
    result.has(id) == any image in exposed {
      image.id == id and any build in exposed { build.id == image.newest_build }
    }
  }

  // Nobody rebuilds before, or along with, an image that theirs is built from.
  claim every image in exposed {
    if result.get(image.id) is some(position) { is_late_enough(position, image, result) }
  }

  // Nobody is kept waiting for nothing.
  claim every image in exposed {
    if result.get(image.id) is some(position) { is_not_delayed(position, image, result) }
  }

  // `after` has just those of an image's sources that still have to be rebuilt.
  claim every image in exposed {
    if result.get(image.id) is some(position) { waits_only_for_sources(position, image, result) }
  }

  exposed_ids = Set.of(exposed.map(image => image.id))
  var positions = Map<Int, Position>()
  for at, image in exposed {
    invariant every id: Int {
      positions.has(id)
        == any done in exposed[..at] { done.id == id and exposed_ids.has(done.newest_build) }
    }

    invariant every done in exposed[..at] {
      if positions.get(done.id) is some(position) {
        is_late_enough(position, done, positions)
          and is_not_delayed(position, done, positions)
          and waits_only_for_sources(position, done, positions)
      }
    }

    prove every done in exposed[..at] { done.id < image.id }
    if exposed_ids.has(image.newest_build) {
      positions[image.id] = earliest_position(image, positions)
    }
  }

  positions
}

spec fn is_late_enough(position: Position, image: Exposed, positions: Map<Int, Position>) -> Bool {
  every source in image.built_from {
    if positions.get(source) is some(earlier) {
      earlier.wave < position.wave and position.after.has(source)
    }
  }
}

spec fn is_not_delayed(position: Position, image: Exposed, positions: Map<Int, Position>) -> Bool {
  position.wave == 1 or any source in image.built_from {
    positions.get(source) is some(earlier) and earlier.wave + 1 == position.wave
  }
}

spec fn waits_only_for_sources(
  position: Position,
  image: Exposed,
  positions: Map<Int, Position>,
) -> Bool {
  every source in position.after { image.built_from.has(source) and positions.has(source) }
}

fn earliest_position(image: Exposed, positions: Map<Int, Position>) -> Position {
  claim is_late_enough(result, image, positions) and is_not_delayed(result, image, positions)
  claim waits_only_for_sources(result, image, positions)

  var position = Position { wave: 1, after: [] }
  for source in image.built_from {
    earlier = positions.get(source) else continue
    position.wave = max(position.wave, earlier.wave + 1)
    position.after.push(source)
  }

  position
}
