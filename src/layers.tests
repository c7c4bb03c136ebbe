// A layer whose files all have the same edition.
fn layer(edition: Str, writes: [Str] = [], hides: [Str] = []) -> Layer {
  var made = Layer {}
  for path in hides { made.hidden.add(path) }
  for path in writes {
    origin = Origin { image: 1, layer: 1, path }
    made.files[path] = File { edition, origin, placed_by: LayerId { image: 1, layer: 1 } }
  }

  made
}

fn shown(stack: [Layer]) -> Text {
  flatten(stack).map((path, file) => "{path}={file.edition}").sorted().join(" ")
}

test "the nearest layer that mentions a path decides" {
  base = layer("old", ["/a", "/b"])
  expect shown([]) == ""
  expect shown([base, layer("new", ["/a"])]) == "/a=new /b=old"
  expect shown([base, layer("new", ["/a"]), layer("", hides: ["/a"])]) == "/b=old"
  expect shown([base, layer("", hides: ["/a"]), layer("new", ["/a"])]) == "/a=new /b=old"
}

test "hiding a directory hides what's inherited beneath it, and nothing else" {
  base = layer("old", ["/lib/a", "/lib/deep/b", "/lib64/c", "/lib.conf"])
  expect shown([base, layer("", hides: ["/lib"])]) == "/lib.conf=old /lib64/c=old"
  expect shown([base, layer("new", ["/lib/d"], hides: ["/"])]) == "/lib/d=new"
}

test "hiding beneath a file leaves the file" {
  expect shown([layer("old", ["/a"]), layer("", hides: ["/a/b"])]) == "/a=old"
}

test "a file and a directory take each other's place for good" {
  (file, directory) = (layer("file", ["/a"]), layer("inner", ["/a/b/c"]))
  expect shown([directory, file]) == "/a=file"
  expect shown([file, directory]) == "/a/b/c=inner"
  expect shown([file, directory, layer("", hides: ["/a/b/c"])]) == ""
  expect shown([directory, file, layer("other", ["/a/d"])]) == "/a/d=other"
}
