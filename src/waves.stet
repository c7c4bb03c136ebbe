// Puts steps in waves, when some of them may wait for each other.
import graph

// `cycle` has the steps that this one waits for and that wait for it, and itself if there are any.
// They share the list, since a copy for each would take memory by the square of its size.
pub data Turn { wave: Int, cycle: Frozen<List<Int>> }

// `after` has each step, and the others that it waits for directly.
pub fn assign(after: Map<Int, List<Int>>) -> Map<Int, Turn> {
  var edges = List<(Int, Int)>()
  for step, others in after {
    for other in others { edges.push((step, other)) }
  }

  // A group is a cycle or a lone step, and comes after the groups that it waits for.
  var turns = Map<Int, Turn>()
  for group in graph.strongly_connected_components(after.keys(), edges) {
    turn = earliest_turn(group, after, turns)
    for step in group { turns[step] = turn }
  }

  turns
}

fn earliest_turn(group: [Int], after: Map<Int, List<Int>>, turns: Map<Int, Turn>) -> Turn {
  members = Set.of(group)
  var wave = 1
  for step in group {
    for other in after[step] {
      if not members.has(other) { wave = max(wave, turns[other].wave + 1) }
    }
  }

  Turn { wave, cycle: Frozen.of(if group.size > 1 { group.sorted() } else { List<Int>() }) }
}
