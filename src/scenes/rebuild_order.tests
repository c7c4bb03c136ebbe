// A flag's rebuild order, and where it differs from the plan.
import ../client {
  add_build, add_flag, add_image, add_team, bad, column, copy_from, hide, ordered, planned,
  planned_sources, put,
}
import ../main { with_os_and_web, with_server }

with main

test "owners rebuild after the images that theirs are built from, until none is exposed" {
  with_server(() => {
    (os, web) = (add_team("os"), add_team("web"))
    base = add_image(os, "base", none, [[put("/lib/ssl", "bad")]])
    slim = add_image(os, "slim", base, [[hide("/lib")]])
    builder = add_image(web, "builder", base, [[put("/bin/cc", "cc")]])
    _ = add_image(web, "app", slim, [[copy_from(builder, "/lib/ssl", "/tls")]])
    _ = add_image(web, "vendored", none, [[put("/ssl", "bad")]])
    path = "/flags/{add_flag(["bad"])}/rebuild-order"

    order = web.get(path)
    expect column(order, "image.name", "steps") == ["base", "vendored", "builder", "app"]
    expect column(order, "image.owner", "steps") == ["os", "web", "web", "web"]
    expect column(order, "wave", "steps") == ["1", "1", "2", "3"]
    expect column(order, "introduces_fault", "steps") == ["true", "true", "false", "false"]
    expect order.json_at("steps.3.after") == "[{builder}]"

    // Another team's image of the same name isn't a rebuild.
    _ = add_image(web, "base", none, [[put("/lib/ssl", "good")]])
    expect web.get(path).body == order.body

    _ = add_image(os, "base", none, [[put("/lib/ssl", "good")]])
    expect column(web.get(path), "image.name", "steps") == ["builder", "vendored", "app"]
    expect web.get("/images/{base}/clearance").json_at("cleared") == "false"
  })
}

test "a name's old builds leave the order when it's fixed, and return if it's exposed again" {
  with_os_and_web((os, web) => {
    add_build(1, os, "base", changes: [bad()])
    add_build(2, web, "app", on: 1)
    add_build(3, os, "base")
    expect ordered("image.id") == "2" and ordered("wave") == "1"

    add_build(4, os, "base", changes: [bad()])
    expect ordered("image.id") == "1 4 2" and ordered("wave") == "1 1 2"
    expect ordered("after") == "[] [] [1]"
    expect planned("image.id") == "4 2" and planned("wave") == "1 2"
    expect planned("after") == "[] [4]" and planned_sources() == "[] [1→4]"
  })
}

test "a fault that comes back by way of another name is the name's own, but not the build's" {
  with_os_and_web((os, web) => {
    add_build(1, web, "app", changes: [bad()])
    add_build(2, os, "tool", changes: [copy_from(1, "/ssl", "/ssl")])
    add_build(3, os, "tool")
    add_build(4, web, "app", changes: [copy_from(2, "/ssl", "/tls")])
    expect planned("image.id") == "4" and planned_sources() == "[2→3]"
    expect planned("ready") == "true" and planned("introduces_fault") == "true"
    expect ordered("image.id") == "1 4" and ordered("wave") == "1 1"
    expect ordered("introduces_fault") == "true false"
  })
}
