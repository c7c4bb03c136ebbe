// The order in which owners should rebuild the images that expose a fault.
import sql { Row }

// `newest_build` is the latest image with the same owner and name, which may be this one.
// `built_from` has its parent, and the images that it copies from.
pub data Exposed is Row { id: Int, newest_build: Int, built_from: List<Int> }

// The images of one wave can be rebuilt together. `after` lists those that this one waits for.
pub data Turn { wave: Int, after: List<Int> }

// Gives a turn to each image that still has to be rebuilt, which is until its newest build no
// longer exposes the fault. So a rebuild that didn't help doesn't release those who wait for it.
pub fn plan(exposed: [Exposed]) -> Map<Int, Turn> {
  require every at in 1..exposed.size { exposed[at - 1].id < exposed[at].id }
  require every image in exposed {
    every source in image.built_from { source < image.id }
  }

  // Exactly the images that still have to be rebuilt get a turn.
  claim every id: Int {
    result.has(id) == any image in exposed {
      image.id == id and any build in exposed { build.id == image.newest_build }
    }
  }

  // Nobody rebuilds before, or along with, an image that theirs is built from.
  claim every image in exposed {
    if result.get(image.id) is some(turn) { is_late_enough(turn, image, result) }
  }

  // Nobody is kept waiting for nothing.
  claim every image in exposed {
    if result.get(image.id) is some(turn) { is_not_delayed(turn, image, result) }
  }

  // `after` has just those of an image's sources that still have to be rebuilt.
  claim every image in exposed {
    if result.get(image.id) is some(turn) { waits_only_for_sources(turn, image, result) }
  }

  exposed_ids = Set.of(exposed.map(image => image.id))
  var turns = Map<Int, Turn>()
  for at, image in exposed {
    invariant every id: Int {
      turns.has(id)
        == any done in exposed[..at] { done.id == id and exposed_ids.has(done.newest_build) }
    }

    invariant every done in exposed[..at] {
      if turns.get(done.id) is some(turn) {
        is_late_enough(turn, done, turns)
          and is_not_delayed(turn, done, turns)
          and waits_only_for_sources(turn, done, turns)
      }
    }

    prove every done in exposed[..at] { done.id < image.id }
    if exposed_ids.has(image.newest_build) { turns[image.id] = earliest_turn(image, turns) }
  }

  turns
}

spec fn is_late_enough(turn: Turn, image: Exposed, turns: Map<Int, Turn>) -> Bool {
  every source in image.built_from {
    if turns.get(source) is some(earlier) { earlier.wave < turn.wave and turn.after.has(source) }
  }
}

spec fn is_not_delayed(turn: Turn, image: Exposed, turns: Map<Int, Turn>) -> Bool {
  turn.wave == 1 or any source in image.built_from {
    turns.get(source) is some(earlier) and earlier.wave + 1 == turn.wave
  }
}

spec fn waits_only_for_sources(turn: Turn, image: Exposed, turns: Map<Int, Turn>) -> Bool {
  every source in turn.after { image.built_from.has(source) and turns.has(source) }
}

fn earliest_turn(image: Exposed, turns: Map<Int, Turn>) -> Turn {
  claim is_late_enough(result, image, turns) and is_not_delayed(result, image, turns)
  claim waits_only_for_sources(result, image, turns)

  var turn = Turn { wave: 1, after: [] }
  for source in image.built_from {
    earlier = turns.get(source) else continue
    turn.wave = max(turn.wave, earlier.wave + 1)
    turn.after.push(source)
  }

  turn
}
