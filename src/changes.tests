const id = LayerId { image: 7, layer: 2 }
const edition: Text = "sha256:" + "0a".repeat(32)

fn put(path: FilePath) -> Change { :put(Put { path, edition }) }

fn hide(path: FilePath) -> Change { :hide(Hide { path }) }

fn copy_from(from: FilePath, to: FilePath) -> Change { :copy_from(CopyFrom { image: 3, from, to }) }

// Image 3 has a copy of this file at /lib/ssl.
const first_origin = Origin { image: 1, layer: 4, path: "/first" }

fn layer_of(listed: [Change]) -> Layer {
  file = File { edition, origin: first_origin, placed_by: LayerId { image: 3, layer: 1 } }
  var sources: CopySources = Map()
  for path in ["/lib", "/lib/ssl"] {
    sources[CopySource { image: 3, path }] = Map.of_pairs([("/lib/ssl", file)])
  }

  sources[CopySource { image: 3, path: "/etc" }] = Map()
  to_layer(id, listed, sources)
}

test "an edition has just one spelling" {
  expect is_digest(edition)
  expect not is_digest(each("", "1.0", edition.replace("0a", "0A"), edition + "0", edition[7..]))
}

test "a file that's put originates in that layer" {
  layer = layer_of([put("/etc/a"), hide("/etc")])
  expect layer.hidden.keys() == ["/etc"]
  expect layer.files.get("/etc/a")?.origin == Origin { image: 7, layer: 2, path: "/etc/a" }
}

test "changes that contradict each other are refused" {
  expect layer_of([put("/a"), put("/a")]) fails Refused { change: 1, problem: :written_twice, .. }

  expect layer_of([put("/a"), put("/a/b")]) fails Refused { change: 1, problem: :beneath_file, .. }

  expect layer_of([put("/a/b"), put("/a")]) fails Refused { change: 0, problem: :beneath_file, .. }

  expect layer_of([put("/")]) fails Refused { change: 0, problem: :file_at_root, .. }
}

test "a copy keeps its edition and its origin" {
  layer = layer_of([copy_from("/lib", "/opt"), copy_from("/lib/ssl", "/tls")])
  expect layer.files.keys() == ["/opt/ssl", "/tls"]
  expect layer.files.all((_, file) => file == File { edition, origin: first_origin, placed_by: id })
}

test "a copy has to find something, and put it at a path that's allowed" {
  expect layer_of([copy_from("/etc", "/etc")]) fails Refused { problem: :nothing_to_copy, .. }
  expect layer_of([copy_from("/lib/ssl", "/")]) fails Refused { problem: :file_at_root, .. }
  expect layer_of([copy_from("/lib", "/a".repeat(64))]) fails Refused {
    problem: :path_too_long,
    ..,
  }

  expect layer_of([put("/ssl"), copy_from("/lib", "/")]) fails Refused {
    problem: :written_twice,
    ..,
  }
}
