const step_count = 4

// Whether a path of at most `length` waits leads from one step to another.
fn leads_to(after: Map<Int, List<Int>>, from: Int, to: Int, length: Int = step_count) -> Bool {
  length > 0 and after[from].any(next => next == to or leads_to(after, next, to, length - 1))
}

test "however four steps wait, a cycle has those that wait for each other, in the earliest wave" {
  steps = List.filled_by(step_count, step => step)
  for bits in 0..1 << (step_count * (step_count - 1)) {
    after = Map.of(steps, step => {
      others = steps.filter(other => other != step)
      chosen = bits >> (step * others.size)
      (
        step,
        others.filter(
          other => ((chosen >> (others.find(other) else panic("it's there"))) & 1) == 1
        ),
      )
    })

    timings = assign(after)
    expect timings.size == step_count
    for step, timing in timings {
      cycle = steps.filter(other => leads_to(after, step, other) and leads_to(after, other, step))
      expect timing.cycle.value == cycle

      awaited =
        (cycle + [step]).flat_map(each => copy after[each]).filter(other => not cycle.has(other))
      expect timing.wave == 1 + (awaited.map(other => timings[other].wave).max() else 0)
    }
  }
}
