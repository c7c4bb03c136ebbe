// A flag's report, which has a finding for each image that has had the file.
import tasks
import ../client {
  add_flag, add_image, add_team, admin, column, copy_from, hide, put, raise_flag, submit,
}
import ../main { with_server }

with main

test "a flag's report says where the file is visible, buried or replaced, and who introduced it" {
  with_server(() => {
    (os, web) = (add_team("os"), add_team("web"))
    base = add_image(os, "base", none, [[put("/bin/sh", "sh")], [put("/lib/ssl", "bad")]])
    slim = add_image(os, "slim", base, [[hide("/lib")]])
    _ = add_image(os, "patched", slim, [[put("/lib/ssl", "good")]])
    flag = add_flag(["bad", "worse"])
    _ = add_image(web, "app", base, [[put("/lib/ssl", "worse")]])
    back = add_image(web, "back", slim, [[copy_from(base, "/lib/ssl", "/tls")]])
    _ = add_image(web, "unrelated", none, [[copy_from(base, "/bin", "/bin")]])

    report = web.get("/flags/{flag}/images")
    expect column(report, "image.name") == ["base", "slim", "patched", "app", "back"]
    expect column(report, "status") == ["visible", "buried", "replaced", "visible", "visible"]
    expect report.json_at("items.3.counts") == `{"visible":1,"buried":0,"replaced":1}`
    expect report.int_at("items.4.files.size") == 1
    expect report.json_at("items.4.files.0.origin") == `{"image":1,"layer":2,"path":"/lib/ssl"}`

    exposed = "/flags/{flag}/images?status=visible&limit=2"
    expect column(web.get("{exposed}&after={web.get(exposed).text_at("next")}"), "image.name")
      == ["back"]
    expect column(web.get("{exposed}&owner=os"), "image.name") == ["base"]
    expect column(web.get("/flags/{flag}/images/{back}/files"), "fate") == ["buried", "visible"]
    expect web.get(each("/flags/9/images", "/flags/{flag}/images/99/files")).status() == 404
  })
}

test "a finding shows its first ten files, and counts them all" {
  with_server(() => {
    paths = List.filled_by(12, n => "/lib/{n.zero_pad(2)}")
    base = add_image(admin(), "base", none, [paths.reversed().map(path => put(path, "bad"))])
    flag = add_flag(["bad"])

    report = admin().get("/flags/{flag}/images")
    expect column(report, "path", "items.0.files") == paths[..10]
    expect report.int_at("items.0.counts.visible") == 12
    expect column(admin().get("/flags/{flag}/images/{base}/files"), "path") == paths
  })
}

test "a flag misses no image that's submitted at the same time" {
  with_server(() => {
    teams = [add_team("os"), add_team("web")]
    base = add_image(teams[0], "base", none, [[put("/lib/ssl", "bad")]])
    statuses = simulate(only: [], () => tasks.map_index(4, at => match at {
      0 => submit(teams[0], "child", base, [[put("/a", "a")]]).status()
      1 => submit(teams[1], "copy", none, [[copy_from(base, "/lib", "/opt")]]).status()
      2 => submit(teams[0], "slim", base, [[hide("/lib")]]).status()
      else => raise_flag(admin(), ["bad"]).status()
    }))

    expect statuses == [201, 201, 201, 201]
    exposed = teams[0].get("/flags/1/images?status=visible")
    expect column(exposed, "image.name").sorted() == ["base", "child", "copy"]
    expect column(teams[0].get("/flags/1/images?status=buried"), "image.name") == ["slim"]
  })
}
