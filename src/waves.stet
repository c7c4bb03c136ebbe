// Puts steps in waves, when some of them may wait for each other.
import graph

// `cycle` has the steps that this one waits for and that wait for it, and itself if there are any.
// They share the list, since a copy for each would take memory by the square of its size.
pub data Turn { wave: Int, cycle: Frozen<List<Int>> }

// `after` has each step, and the others that it waits for directly.
pub fn assign(after: Map<Int, List<Int>>) -> Map<Int, Turn> {
  claim every step, turn in result { is_late_enough(step, turn, after, result) }

  var edges = List<(Int, Int)>()
  for step, others in after {
    for other in others { edges.push((step, other)) }
  }

  // A group is a cycle or a lone step, and comes after the groups that it waits for.
  var turns = Map<Int, Turn>()
  for group in graph.strongly_connected_components(after.keys(), edges) {
    invariant every step, turn in turns { is_late_enough(step, turn, after, turns) }

    if group.any(step => turns.has(step)) { panic("each step is in just one group") }
    turn = earliest_turn(group, after, turns)
    spec before = turns
    for at, step in group {
      invariant every id: Int {
        turns.get(id) == if group[..at].has(id) { some(turn) } else { before.get(id) }
      }

      turns[step] = turn
    }
  }

  turns
}

// A step comes after each other that it waits for, unless they have the same cycle and wave.
pub spec fn is_late_enough(
  step: Int,
  turn: Turn,
  after: Map<Int, List<Int>>,
  turns: Map<Int, Turn>,
) -> Bool {
  after.has(step) and every other in after[step] {
    other == step
      or (turns.get(other) is some(theirs)
        and (theirs.wave < turn.wave
          or (theirs == turn and turn.cycle.has(step) and turn.cycle.has(other))))
  }
}

fn earliest_turn(group: [Int], after: Map<Int, List<Int>>, turns: Map<Int, Turn>) -> Turn {
  claim every step in group { after.has(step) }
  claim every step in group {
    every other in after[step] {
      group.has(other) or (turns.has(other) and turns[other].wave < result.wave)
    }
  }

  claim if group.size > 1 {
    every step in group { result.cycle.has(step) }
  }

  members = Set.of(group)
  var wave = 1
  for step in group {
    for other in after[step] {
      if not members.has(other) { wave = max(wave, turns[other].wave + 1) }
    }
  }

  Turn { wave, cycle: Frozen.of(if group.size > 1 { group.sorted() } else { List<Int>() }) }
}
