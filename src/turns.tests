import tasks

test "a submission is turned away, with nothing done, if its turn doesn't come in three minutes" {
  began = Clock.now()
  _ = tasks.all(
    () => tasks.each_index(2, _ => { _ = in_turn(() => tasks.sleep(10m)) }),
    () => {
      _ = tasks.sleep(1s)
      expect in_turn(() => panic("it had no turn")) fails error.Error { status: 503, .. }
      expect Clock.now() - began == 3m + 1s
    },
  )
}
