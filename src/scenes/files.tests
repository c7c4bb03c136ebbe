// An image's files, with those that it inherits and copies.
import ../client { add_image, add_team, admin, column, copy_from, digest, hide, put, submit }
import ../main { with_server }

with main

test "an image's files are its parents', with its own layers on top" {
  with_server(() => {
    os = add_team("os")
    old_files =
      ["/etc/a", "/lib/b", "/lib/deep/c", "/lib.conf", "/lib0"].map(path => put(path, "old"))
    base = add_image(os, "base", none, [old_files])
    middle = add_image(os, "middle", base, [[hide("/lib")], [put("/etc/a", "new")]])
    app = add_image(os, "app", middle, [[put("/lib/d", "new")]])

    files = os.get("/images/{app}/files")
    expect column(files, "path") == ["/etc/a", "/lib.conf", "/lib/d", "/lib0"]
    expect files.text_at("items.0.edition") == digest("new")
    expect files.json_at("items.0.origin") == `{"image":2,"layer":2,"path":"/etc/a"}`
    expect column(os.get("/images/{app}/files?fate=buried"), "path") == ["/lib/b", "/lib/deep/c"]
    expect column(os.get("/images/{app}/files?fate=replaced"), "edition") == [digest("old")]

    // Its children have changed nothing in the base.
    expect column(os.get("/images/{base}/files?under=/lib"), "path") == ["/lib/b", "/lib/deep/c"]
    expect column(os.get("/images/{base}/files?under=/lib/b"), "path") == ["/lib/b"]
    after = os.get("/images/{base}/files?limit=3").text_at("next")
    expect column(os.get("/images/{base}/files?after={after}"), "path") == ["/lib/deep/c", "/lib0"]
    expect os.get("/images/99/files").status() == 404
  })
}

test "a file keeps its origin through copies of copies, and only what's visible is copied" {
  with_server(() => {
    os = add_team("os")
    base = add_image(os, "base", none, [
      [],
      [put("/lib/ssl", "bad"), put("/lib/z", "z"), put("/lib64/y", "y")],
    ])
    slim = add_image(os, "slim", base, [[hide("/lib/z")]])
    tools = add_image(os, "tools", none, [[copy_from(slim, "/lib", "/opt/lib")]])
    app = add_image(os, "app", none, [[copy_from(tools, "/opt/lib/ssl", "/tls.so")]])

    expect column(os.get("/images/{tools}/files"), "path") == ["/opt/lib/ssl"]
    files = os.get("/images/{app}/files")
    expect column(files, "path") == ["/tls.so"] and column(files, "edition") == [digest("bad")]
    expect files.json_at("items.0.origin") == `{"image":1,"layer":2,"path":"/lib/ssl"}`
    expect files.json_at("items.0.placed_by") == `{"image":4,"layer":1}`

    // The next id would be the image's own.
    for (image, from) in [(app + 1, "/"), (slim, "/lib/z"), (slim, "/li"), (99, "/")] {
      expect submit(os, "a", none, [[copy_from(image, from, "/x")]]).text_at("code")
        == "nothing_to_copy"
    }
  })
}

test "a copy leaves behind the editions that have been replaced" {
  with_server(() => {
    // One of the two orders has the replaced edition sort after the visible one.
    (first, second) = each(("bad", "good"), ("good", "bad"))
    base = add_image(admin(), "base", none, [[put("/ssl", first)], [put("/ssl", second)]])
    app = add_image(admin(), "app", none, [[copy_from(base, "/", "/opt")]])
    expect column(admin().get("/images/{app}/files"), "edition") == [digest(second)]
  })
}
