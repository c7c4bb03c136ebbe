// Puts steps in waves, when some of them may wait for each other.
import graph

// `cycle` has the steps that this one waits for and that wait for it, and itself if there are any.
// They share the list, since a copy for each would take memory by the square of its size.
pub data Timing { wave: Int, cycle: Frozen<List<Int>> }

// `after` has each step, and the others that it waits for directly.
pub fn assign(after: Map<Int, List<Int>>) -> Map<Int, Timing> {
  claim every step, timing in result { is_late_enough(step, timing, after, result) }

  var edges = List<(Int, Int)>()
  for step, others in after {
    for other in others { edges.push((step, other)) }
  }

  // A group is a cycle or a lone step, and comes after the groups that it waits for.
  var timings = Map<Int, Timing>()
  for group in graph.strongly_connected_components(after.keys(), edges) {
    invariant every step, timing in timings { is_late_enough(step, timing, after, timings) }

    if group.any(step => timings.has(step)) { panic("each step is in just one group") }
    timing = earliest_timing(group, after, timings)
    spec before = timings
    for at, step in group {
      invariant every id: Int {
        timings.get(id) == if group[..at].has(id) { some(timing) } else { before.get(id) }
      }

      timings[step] = timing
    }
  }

  timings
}

// A step comes after each other that it waits for, unless they have the same cycle and wave.
pub spec fn is_late_enough(
  step: Int,
  timing: Timing,
  after: Map<Int, List<Int>>,
  timings: Map<Int, Timing>,
) -> Bool {
  after.has(step) and every other in after[step] {
    other == step
      or (timings.get(other) is some(theirs)
        and (theirs.wave < timing.wave
          or (theirs == timing and timing.cycle.has(step) and timing.cycle.has(other))))
  }
}

fn earliest_timing(group: [Int], after: Map<Int, List<Int>>, timings: Map<Int, Timing>) -> Timing {
  claim every step in group { after.has(step) }
  claim every step in group {
    every other in after[step] {
      group.has(other) or (timings.has(other) and timings[other].wave < result.wave)
    }
  }

  claim if group.size > 1 {
    every step in group { result.cycle.has(step) }
  }

  members = Set.of(group)
  var wave = 1
  for step in group {
    for other in after[step] {
      if not members.has(other) { wave = max(wave, timings[other].wave + 1) }
    }
  }

  Timing { wave, cycle: Frozen.of(if group.size > 1 { group.sorted() } else { List<Int>() }) }
}
