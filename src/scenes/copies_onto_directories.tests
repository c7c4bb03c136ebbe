// A copy that would put a file where a directory is.
import ../client {
  add_build, add_flag, add_image, admin, bad, column, copy_from, hide, put, submit,
}
import ../main { with_os_and_web, with_server }

with main

// The ids of the two images that these tests start with.
const libraries = 1
const plugins = 2

fn with_libraries_and_plugins(scene: fn()) {
  with_server(() => {
    files = [
      put("/usr/lib/libssl.so", "bad"),
      put("/usr/lib/libz.so", "z"),
      put("/usr/libexec", "x"),
    ]
    expect add_image(admin(), "base", none, [files]) == libraries

    outputs = ["/out/plugin.so", "/out/lib", "/dist/plugin.so"].map(path => put(path, "plugin"))
    expect add_image(admin(), "tools", none, [outputs]) == plugins
    _ = add_flag(["bad"])
    scene()
  })
}

fn copy_plugin(to: Str) -> Text { copy_from(plugins, "/out/plugin.so", to) }

fn expect_onto_directory(parent: Int?, stack: [List<Text>], field: Str) {
  images = admin().get("/images").body
  reply = submit(admin(), "app", parent, stack)
  expect reply.status() == 422 and reply.text_at("code") == "onto_directory"
  expect reply.text_at("field") == field
  expect reply.contains("give the file's full path") and reply.contains("hide the directory")
  expect admin().get("/images").body == images
}

// The new image's visible files, and how it stands with the flag.
fn outcome_of(stack: [List<Text>]) -> (Text, Text) {
  image = add_image(admin(), "app", libraries, stack)
  clearance = admin().get("/images/{image}/clearance")
  status = clearance.text_at("flags.0.status")
  expect clearance.json_at("cleared") == "{status != "visible"}"
  (column(admin().get("/images/{image}/files"), "path").join(" "), status)
}

test "a copy of a file onto a directory is refused, and nothing is saved" {
  with_libraries_and_plugins(() => {
    for to in ["/usr/lib", "/usr"] {
      expect_onto_directory(libraries, [[copy_plugin(to)]], "layers[0].changes[0]")
    }
  })
}

test "a copy can go inside a directory, or beside it" {
  with_libraries_and_plugins(() => {
    for change in [copy_plugin("/usr/lib/plugin.so"), copy_from(plugins, "/dist", "/usr/lib")] {
      expect outcome_of([[change]])
        == ("/usr/lib/libssl.so /usr/lib/libz.so /usr/lib/plugin.so /usr/libexec", "visible")
    }

    expect outcome_of([[copy_plugin("/usr/li")]])
      == ("/usr/li /usr/lib/libssl.so /usr/lib/libz.so /usr/libexec", "visible")
  })
}

test "no file of a copied directory can land on a directory" {
  with_libraries_and_plugins(() => {
    expect_onto_directory(libraries, [[copy_from(plugins, "/out", "/usr")]], "layers[0].changes[0]")
  })
}

test "a copy can replace a directory that its layer hides, in either order" {
  with_libraries_and_plugins(() => {
    for (hidden, files) in [("/usr/lib", "/usr/lib /usr/libexec"), ("/usr", "/usr/lib")] {
      expect outcome_of([[copy_plugin("/usr/lib"), hide(hidden)]]) == (files, "buried")
      expect outcome_of([[hide(hidden), copy_plugin("/usr/lib")]]) == (files, "buried")
    }
  })
}

test "a directory is there until its last file is buried" {
  with_libraries_and_plugins(() => {
    (ssl, z, onto) = (hide("/usr/lib/libssl.so"), hide("/usr/lib/libz.so"), copy_plugin("/usr/lib"))
    expect_onto_directory(libraries, [[z, onto]], "layers[0].changes[1]")
    expect outcome_of([[ssl, z], [onto]]) == ("/usr/lib /usr/libexec", "buried")

    // Here a write beneath libssl.so buries it, and no hide covers it.
    inner = "/usr/lib/libssl.so/inner"
    expect outcome_of([[put(inner, "x")], [hide(inner), z, onto]])
      == ("/usr/lib /usr/libexec", "buried")
  })
}

test "a submission's earlier layers make directories, and its later ones excuse nothing" {
  with_libraries_and_plugins(() => {
    stack: List<List<Text>> = [
      [put("/opt/a", "a")],
      [put("/x", "x"), copy_plugin("/opt")],
      [hide("/opt")],
    ]
    expect_onto_directory(none, stack, "layers[1].changes[1]")
  })
}

test "a put still buries a directory, and a copy still replaces or buries a file" {
  with_libraries_and_plugins(() => {
    expect outcome_of([[put("/usr/lib", "x")]]) == ("/usr/lib /usr/libexec", "buried")
    expect outcome_of([[copy_plugin("/usr/lib/libssl.so")]])
      == ("/usr/lib/libssl.so /usr/lib/libz.so /usr/libexec", "replaced")

    image = add_image(admin(), "app", libraries, [[copy_plugin("/usr/libexec/plugin.so")]])
    expect column(admin().get("/images/{image}/files?fate=buried"), "path") == ["/usr/libexec"]
  })
}

test "a copy onto a directory doesn't hide any other refusal" {
  with_libraries_and_plugins(() => {
    onto = copy_plugin("/usr/lib")
    refused: List<(List<List<Text>>, Text)> = [
      ([[copy_plugin("/")]], "file_at_root"),
      ([[onto, onto]], "written_twice"),
      ([[onto, put("/usr/lib/a", "a")]], "beneath_file"),
      ([[onto], [copy_from(plugins, "/missing", "/a")]], "nothing_to_copy"),
    ]

    for (stack, code) in refused {
      reply = submit(admin(), "app", libraries, stack)
      expect reply.status() == 422 and reply.text_at("code") == code
    }
  })
}

// README.md warns of this.
test "a file that's copied to an empty directory is called buried by a write beneath it" {
  with_os_and_web((os, web) => {
    add_build(1, os, "base", changes: [bad()])
    add_build(2, web, "app", changes: [copy_from(1, "/ssl", "/tmp")])
    expect web.get("/images/2/clearance").json_at("cleared") == "false"

    add_build(3, web, "app", on: 2, changes: [put("/tmp/log", "log")])
    expect web.get("/images/3/clearance").body
      == `{"cleared":true,"flags":[{"flag":1,"status":"buried"}]}`
  })
}
