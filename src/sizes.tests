import ./changes { CopyFrom }
import ./layers { File, Layer, LayerId, Origin }

test "the limits themselves are allowed" {
  expect not Footprint { files: 200_000, path_bytes: 64 << 20 }.is_too_large()
  expect Footprint { files: 200_001 }.is_too_large()
  expect Footprint { path_bytes: (64 << 20) + 1 }.is_too_large()
}

test "a copy counts each file, each time" {
  copied = CopyFrom { image: 1, from: "/a", to: "/to" }
  origin = Origin { image: 1, layer: 1, path: "/origin" }
  file = File { edition: "e", origin, placed_by: LayerId { image: 1, layer: 1 } }
  var sources: Sources = Map(), footprint = Footprint {}
  sources[copied.source()] = Map.of_pairs([("/a/b", file), ("/a/c", file)])
  for _ in 0..2 { footprint.add_change(:copy_from(copied), sources) }
  expect footprint == Footprint { files: 4, path_bytes: 4 * (4 + 3 + 7) }
}

test "an image counts its buried and replaced files, and their origins' paths" {
  origin = Origin { image: 1, layer: 1, path: "/origin" }
  file = File { edition: "old", origin, placed_by: LayerId { image: 1, layer: 1 } }
  base = Layer { files: Map.of_pairs([("/a", file), ("/b", file)]) }
  top = Layer {
    files: Map.of_pairs([("/a", File { ..file, edition: "new" })]),
    hidden: Set.of(["/b"]),
  }

  expect footprint_of(Contents.empty().with_layers([base, top]))
    == Footprint { files: 3, path_bytes: 3 * (2 + 7) }
}
