fn image(id: Int, built_from: [Int] = [], newest_build: Int? = none) -> Exposed {
  Exposed { id, newest_build: newest_build else id, built_from }
}

fn waves(exposed: [Exposed]) -> List<(Int, Int)> {
  order(exposed).map((id, position) => (id, position.wave))
}

test "an image waits for the last of the exposed images that it's built from" {
  expect waves([]).is_empty()
  expect waves([image(1), image(2, [1]), image(3, [1]), image(5, [2, 1, 4]), image(6, [4])])
    == [(1, 1), (2, 2), (3, 2), (5, 3), (6, 1)]
  expect order([image(1), image(3, [1, 2])]).get(3) == Position { wave: 2, after: [1] }
}

test "only a rebuild that no longer exposes the fault releases those who wait" {
  expect waves([image(1, newest_build: 3), image(2, [1])]) == [(2, 1)]
  expect waves([image(1, newest_build: 3), image(2, [1]), image(3)]) == [(1, 1), (2, 2), (3, 1)]
}
