// The order in which owners should rebuild the images that expose a fault.
import sql { Row }

// `newest_build` is the latest image with the same owner and name, which may be this one.
// `built_from` has its parent, and the images that it copies from.
pub data Exposed is Row { id: Int, newest_build: Int, built_from: List<Int> }

// The images of one wave can be rebuilt together. `after` lists those that this one waits for.
pub data Turn { wave: Int, after: List<Int> }

// Gives a turn to each image that still has to be rebuilt, which is until its newest build no
// longer exposes the fault. So a rebuild that didn't help doesn't release those who wait for it.
pub fn plan(exposed: [Exposed]) -> Map<Int, Turn> {
  require every at in 1..exposed.size { exposed[at - 1].id < exposed[at].id }
  require every image in exposed {
    every source in image.built_from { source < image.id }
  }

  exposed_ids = Set.of(exposed.map(image => image.id))
  var turns = Map<Int, Turn>()
  for image in exposed {
    if exposed_ids.has(image.newest_build) { turns[image.id] = earliest_turn(image, turns) }
  }

  turns
}

fn earliest_turn(image: Exposed, turns: Map<Int, Turn>) -> Turn {
  var turn = Turn { wave: 1, after: [] }
  for source in image.built_from {
    earlier = turns.get(source) else continue
    turn.wave = max(turn.wave, earlier.wave + 1)
    turn.after.push(source)
  }

  turn
}
