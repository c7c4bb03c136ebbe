import ./layers { LayerId, Origin }

fn puts(path: Str, edition: Str, image: Int = 1) -> Layer {
  origin = Origin { image, layer: 1, path }
  var layer = Layer {}
  layer.files[path] = File { edition, origin, placed_by: LayerId { image, layer: 1 } }
  layer
}

fn hides(path: Text) -> Layer { Layer { hidden: Set.of([path]) } }

fn base() -> Contents { Contents.empty().with_layers([puts("/lib/ssl", "bad")]) }

fn fate_after(added: [Layer]) -> Fate? {
  base().with_layers(added).trace(Place { path: "/lib/ssl", edition: "bad" })?.fate
}

test "a file's fate goes by what's at its path in the end" {
  expect fate_after([]) == :visible
  expect fate_after([hides("/lib")]) == :buried
  expect fate_after([puts("/lib", "good")]) == :buried
  expect fate_after([puts("/lib/ssl", "good")]) == :replaced
  expect fate_after([hides("/lib"), puts("/lib/ssl", "good")]) == :replaced
  expect fate_after([puts("/lib/ssl", "good"), hides("/lib")]) == :buried
  expect fate_after([puts("/lib/ssl", "good"), puts("/lib/ssl", "bad")]) == :visible
  expect base().trace(Place { path: "/lib/ssl", edition: "good" }) is none
}

fn differences_after(added: [Layer]) -> List<(Text, Fate?, Fate)> {
  differences = base().with_layers(added).differences_from(base())
  differences.map((place, each) => (copy place.edition, each.was, each.trace.fate))
}

test "only what differs from the parent is saved" {
  expect differences_after([hides("/etc")]).is_empty()
  expect differences_after([puts("/lib/ssl", "good")])
    == [("bad", :visible, :replaced), ("good", none, :visible)]

  // The bytes are the same, but another layer now answers for them.
  expect differences_after([puts("/lib/ssl", "bad", image: 2)]) == [("bad", :visible, :visible)]
}
