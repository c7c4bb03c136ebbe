const id = LayerId { image: 7, layer: 2 }
const edition: Text = "sha256:" + "0a".repeat(32)

fn put(path: FilePath) -> Change { :put(Put { path, edition }) }

fn hide(path: FilePath) -> Change { :hide(Hide { path }) }

test "an edition has just one spelling" {
  expect is_digest(edition)
  expect not is_digest(each("", "1.0", edition.replace("0a", "0A"), edition + "0", edition[7..]))
}

test "a file that's put originates in that layer" {
  layer = to_layer(id, [put("/etc/a"), hide("/etc")])
  expect layer.hidden.keys() == ["/etc"]
  expect layer.files.get("/etc/a")?.origin == Origin { image: 7, layer: 2, path: "/etc/a" }
}

test "changes that contradict each other are refused" {
  expect to_layer(id, [put("/a"), put("/a")]) fails Refused {
    change: 1,
    problem: :written_twice,
    ..,
  }

  expect to_layer(id, [put("/a"), put("/a/b")]) fails Refused {
    change: 1,
    problem: :beneath_file,
    ..,
  }

  expect to_layer(id, [put("/a/b"), put("/a")]) fails Refused {
    change: 0,
    problem: :beneath_file,
    ..,
  }

  expect to_layer(id, [put("/")]) fails Refused { change: 0, problem: :file_at_root, .. }
}
