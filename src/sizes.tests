import random
import ./changes { CopyFrom, Put }
import ./layers { File, Layer, LayerId, Origin }

test "the limits themselves are allowed" {
  expect not Footprint { files: 200_000, path_bytes: 64 << 20 }.is_too_large()
  expect Footprint { files: 200_001 }.is_too_large()
  expect Footprint { path_bytes: (64 << 20) + 1 }.is_too_large()
}

test "a copy counts each file, each time" {
  copied = CopyFrom { image: 1, from: "/a", to: "/to" }
  origin = Origin { image: 1, layer: 1, path: "/origin" }
  file = File { edition: "e", origin, placed_by: LayerId { image: 1, layer: 1 } }
  var sources: CopySources = Map(), footprint = Footprint {}
  sources[copied.source()] = Map.of_pairs([("/a/b", file), ("/a/c", file)])
  for _ in 0..2 { footprint.add_change(:copy_from(copied), sources) }
  expect footprint == Footprint { files: 4, path_bytes: 4 * (5 + 7) }
}

test "an image counts its buried and replaced files, and their origins' paths" {
  origin = Origin { image: 1, layer: 1, path: "/origin" }
  file = File { edition: "old", origin, placed_by: LayerId { image: 1, layer: 1 } }
  base = Layer { files: Map.of_pairs([("/a", file), ("/b", file)]) }
  top = Layer {
    files: Map.of_pairs([("/a", File { ..file, edition: "new" })]),
    hidden: Set.of(["/b"]),
  }

  expect footprint_of(Contents.empty().with_layers([base, top]))
    == Footprint { files: 3, path_bytes: 3 * (2 + 7) }
}

// Names differ in length, and one has a character of two bytes. A path may be the root.
fn some_names(edit rng: random.Rng) -> Text {
  names = ["/a", "/é", "/longer"]
  List.filled_by(rng.below(3), _ => names[rng.below(names.size)]).join("")
}

fn or_root(path: Str) -> Text {
  if path.is_empty() { "/" } else { path }
}

test "a change is counted as just the files and paths that it turns out to write" (seed: u64) {
  var rng = random.new(seed), sources: CopySources = Map(), footprint = Footprint {}
  (from, to, id) = (some_names(edit rng), some_names(edit rng), LayerId { image: 1, layer: 1 })
  edition = "sha256:{"0".repeat(64)}"
  copied = CopyFrom { image: 1, from: or_root(from), to: or_root(to) }

  // The source is one file, or a directory of a few.
  is_file = rng.below(3) == 0 and not from.is_empty() and not to.is_empty()
  edit files = sources.get_or_insert(copied.source(), Map())
  for n in 0..=rng.below(3) {
    origin = Origin { image: 1, layer: 1, path: "{some_names(edit rng)}/origin" }
    path = if is_file { copy from } else { "{from}{some_names(edit rng)}/{n}" }
    files[path] = File { edition, origin, placed_by: id }
  }

  listed: List<Change> = [:copy_from(copied), :put(Put { path: "/put{to}", edition })]
  for change in listed { footprint.add_change(change, sources) }
  written = changes.to_layer(id, listed, sources)
  expect footprint == footprint_of(Contents.empty().with_layers([written]))
}
