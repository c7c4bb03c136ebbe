import ./changes { CopyFrom }
import ./layers { File, LayerId, Origin }

test "the limits themselves are allowed" {
  expect not Footprint { files: 200_000, path_bytes: 64 << 20 }.is_too_large()
  expect Footprint { files: 200_001 }.is_too_large()
  expect Footprint { path_bytes: (64 << 20) + 1 }.is_too_large()
}

test "a copy counts each file, each time" {
  copied = CopyFrom { image: 1, from: "/a", to: "/to" }
  origin = Origin { image: 1, layer: 1, path: "/origin" }
  file = File { edition: "e", origin, placed_by: LayerId { image: 1, layer: 1 } }
  var sources: Sources = Map(), footprint = Footprint {}
  sources[copied.source()] = Map.of_pairs([("/a/b", file), ("/a/c", file)])
  for _ in 0..2 { footprint.add_change(:copy_from(copied), sources) }
  expect footprint == Footprint { files: 4, path_bytes: 4 * (4 + 3 + 7) }
}
