// The rebuild plan. What retiring a name does to it is in retiring.tests.
import tasks
import server/scenarios { anonymous }
import ../client {
  add_build, add_flag, admin, bad, column, copy_from, hide, planned, planned_sources, put,
}
import ../main { with_os_and_web }

with main

test "the plan has a step for each owner and name whose newest build is exposed" {
  with_os_and_web((os, web) => {
    expect web.get("/rebuild-plan").body == `{"steps":[]}`
    expect anonymous().get("/rebuild-plan").status() == 401

    add_build(1, os, "base", changes: [bad()])
    add_build(2, os, "base", changes: [bad(), put("/z", "worse")])
    add_build(3, web, "base", on: 1, changes: [hide("/ssl")])
    add_build(4, web, "app", on: 1)
    expect add_flag(["worse", "worst"]) == 2
    expect planned("image") == "{web.get("/images/2").body} {web.get("/images/4").body}"
    expect planned("flags") == "[1,2] [1]"

    expect admin().post("/flags/1/withdraw", "").status() == 200
    expect planned("image.id") == "2" and planned("flags") == "[2]"
  })
}

test "a name introduces a fault while a visible flagged file comes from any of its builds" {
  with_os_and_web((os, web) => {
    add_build(1, os, "base", changes: [bad(), put("/tls", "bad")])
    add_build(2, web, "base", on: 1)
    add_build(3, os, "base", on: 2)
    expect planned("image.id") == "2 3" and planned("introduces_fault") == "false true"

    // The same bytes get a new origin, at one path and then at the other.
    add_build(4, web, "base", on: 3, changes: [bad()])
    add_build(5, os, "base", on: 4)
    expect planned("introduces_fault") == "true true"
    add_build(6, os, "base", on: 5, changes: [copy_from(4, "/ssl", "/tls")])
    expect planned("introduces_fault") == "true false"
    add_build(7, web, "base", on: 4, changes: [hide("/ssl")])
    expect planned("image.id") == "6 7" and planned("introduces_fault") == "false false"
  })
}

test "the plan can be for one flag and one owner" {
  with_os_and_web((os, web) => {
    expect add_flag(["worse"]) == 2
    add_build(1, os, "base", changes: [bad()])
    add_build(2, web, "app", on: 1)
    add_build(3, web, "job", on: 1, changes: [put("/z", "worse")])
    expect planned("image.id", "?owner=web") == "2 3" and planned("image.id", "?owner=") == "1 2 3"
    expect planned("image.id", "?flag=2&owner=web") == "3"
    expect planned("image.id", "?flag=2&owner=os") == ""

    for unknown in ["3", "0", "-1", "9".repeat(30)[..], "3&owner=nobody"] {
      expect web.get("/rebuild-plan?flag={unknown}").status() == 404
    }

    for malformed in [
      "",
      "x",
      "1.0",
      "1e0",
      "%201",
      "1,2",
      "-",
      "{"9".repeat(30)}x"[..],
      "1&flag=2",
    ] {
      reply = web.get("/rebuild-plan?flag={malformed}")
      expect reply.status() == 400 and reply.text_at("field") == "flag"
    }
  })
}

test "a step is told to use its source's newest build, and is ready once that's clean" {
  with_os_and_web((os, web) => {
    add_build(1, os, "base", changes: [bad()])
    add_build(2, web, "app", on: 1)
    add_build(3, os, "base", changes: [bad()])
    add_build(4, web, "app", on: 1)
    add_build(5, web, "app", on: 1)
    expect planned("image.id") == "3 5" and planned("flags") == "[1] [1]"
    expect planned("introduces_fault") == "true false" and planned_sources() == "[] [1→3]"
    expect planned("after") == "[] [3]" and planned("ready") == "true false"
    expect planned("wave") == "1 2" and planned("cycle") == "[] []"
    expect web.get("/flags/1/rebuild-order").int_at("steps.size") == 5

    add_build(6, os, "base", changes: [put("/ssl", "good")])
    expect planned("image.id") == "5" and planned("ready") == "true" and planned("wave") == "1"
    expect planned("sources") == "[\{\"was\":1,\"use\":{web.get("/images/6").body}}]"

    // A rebuild on the old base doesn't help.
    add_build(7, web, "app", on: 1)
    expect planned("image.id") == "7" and planned("ready") == "true" and planned("wave") == "1"
    expect planned_sources() == "[1→6]"

    add_build(8, web, "app", on: 6)
    expect planned("image.id") == ""
  })
}

test "a name's earlier builds pass their sources on, but only while they're exposed" {
  with_os_and_web((os, web) => {
    add_build(1, os, "base", changes: [bad()])
    add_build(2, web, "app", on: 1)
    add_build(3, web, "app", on: 2)
    expect planned("image.id") == "1 3" and planned_sources() == "[] [1→1]"
    expect planned("after") == "[] [1]" and planned("wave") == "1 2"

    add_build(4, web, "app", on: 3, changes: [hide("/ssl")])
    add_build(5, web, "app", on: 4, changes: [bad()])
    expect planned("image.id") == "1 5" and planned_sources() == "[] []"
    expect planned("ready") == "true true" and planned("wave") == "1 1"
  })
}

test "a step doesn't list what its own clean base was made from" {
  with_os_and_web((os, web) => {
    add_build(1, os, "base")
    add_build(2, web, "app", on: 1)
    add_build(3, os, "tool", changes: [bad()])
    add_build(4, web, "app", on: 2, changes: [copy_from(3, "/ssl", "/ssl")])
    expect planned("image.id") == "3 4" and planned("wave") == "1 2"
    expect planned_sources() == "[] [3→3]"
  })
}

test "a source is passed on through 300 of a name's builds, which are all in the order" {
  set_time_limit(5m)
  with_os_and_web((os, web) => {
    add_build(1, os, "base", changes: [bad()])
    for id in 2..=301 { add_build(id, web, "app", on: id - 1) }
    add_build(302, os, "base", changes: [put("/ssl", "good")])
    expect planned("image.id") == "301" and planned_sources() == "[1→302]"
    expect planned("ready") == "true" and planned("introduces_fault") == "false"

    order = web.get("/flags/1/rebuild-order")
    expect column(order, "image.id", "steps") == List.filled_by(300, at => "{at + 2}")
    expect column(order, "wave", "steps") == List.filled_by(300, at => "{at + 1}")
  })
}

test "another team's image of the same name is another name" {
  with_os_and_web((os, web) => {
    add_build(1, os, "base", changes: [bad()])
    add_build(2, web, "base", on: 1, changes: [hide("/ssl")])
    add_build(3, web, "app", on: 2, changes: [bad()])
    expect planned("image.id") == "1 3" and planned_sources() == "[] [2→2]"
    expect planned("ready") == "true true" and planned("wave") == "1 1"
  })
}

test "an app on an older base comes after that base's newest build, whoever is shown" {
  with_os_and_web((os, web) => {
    add_build(1, os, "base", changes: [bad()])
    add_build(2, web, "app", on: 1)
    add_build(3, os, "tool", changes: [bad()])
    add_build(4, os, "base", changes: [copy_from(3, "/ssl", "/ssl")])
    expect planned("image.id") == "3 4 2" and planned("wave") == "1 2 3"
    expect planned_sources() == "[] [3→3] [1→4]" and planned("after") == "[] [3] [4]"
    expect planned("introduces_fault") == "true false false" and planned("cycle") == "[] [] []"

    expect web.get("/rebuild-plan?owner=web").json_at("steps")
      == "[{web.get("/rebuild-plan").json_at("steps.2")}]"
    expect web.get("/rebuild-plan?owner=nobody").status() == 404
  })
}

test "a step waits for lesser faults too, unless only one flag counts" {
  with_os_and_web((os, web) => {
    expect add_flag(["worse"]) == 2
    add_build(1, os, "base", changes: [bad()])
    add_build(2, web, "app", on: 1, changes: [hide("/ssl"), put("/z", "worse")])
    add_build(3, web, "job", on: 1, changes: [put("/z", "worse")])
    expect planned("image.id") == "1 2 3" and planned("wave") == "1 2 2"
    expect planned("flags") == "[1] [2] [1,2]" and planned("after") == "[] [1] [1]"
    expect planned("introduces_fault") == "true true true"

    urgent = "?flag=2"
    expect planned("image.id", urgent) == "2 3" and planned("wave", urgent) == "1 1"
    expect planned("ready", urgent) == "true true" and planned("flags", urgent) == "[2] [2]"
    expect planned_sources(urgent) == "[1→1] [1→1]"

    before = web.get("/rebuild-plan{urgent}").body
    expect admin().post("/flags/1/withdraw", "").status() == 200
    expect web.get("/rebuild-plan").body == before

    withdrawn = "?flag=1"
    expect planned("image.id", withdrawn) == "1 3" and planned("wave", withdrawn) == "1 2"
    expect planned("flags", withdrawn) == "[1] [1]"
    expect planned("introduces_fault", withdrawn) == "true false"
    expect web.get("/rebuild-plan?flag=9").status() == 404
    expect web.get("/rebuild-plan?flag=x").status() == 400
  })
}

test "names that wait for each other share a wave, and none is ready until one breaks the cycle" {
  with_os_and_web((os, web) => {
    add_build(1, os, "base", changes: [bad()])
    add_build(2, os, "cc", on: 1)
    add_build(3, os, "base", changes: [copy_from(2, "/ssl", "/ssl")])
    add_build(4, web, "app", on: 1)
    expect planned("image.id") == "2 3 4" and planned("wave") == "1 1 2"
    expect planned("cycle") == "[2,3] [2,3] []" and planned("after") == "[3] [2] [3]"
    expect planned("ready") == "false false false"
    expect planned("introduces_fault") == "false true false"

    add_build(5, os, "base", changes: [put("/ssl", "good")])
    expect planned("image.id") == "2 4" and planned("wave") == "1 1"
    expect planned("ready") == "true true" and planned("cycle") == "[] []"
    expect planned_sources() == "[1→5] [1→5]"
  })
}

test "a cycle comes after all that any of its steps waits for" {
  with_os_and_web((os, web) => {
    add_build(1, os, "tool", changes: [bad()])
    add_build(2, os, "base", on: 1)
    add_build(3, os, "cc", on: 2)
    add_build(4, os, "base", on: 1, changes: [copy_from(3, "/ssl", "/cc")])
    add_build(5, web, "app", on: 3, changes: [
      copy_from(2, "/ssl", "/a"),
      copy_from(4, "/ssl", "/b"),
    ])
    expect planned("image.id") == "1 3 4 5" and planned("wave") == "1 2 2 3"
    expect planned("cycle") == "[] [3,4] [3,4] []" and planned("after") == "[] [4] [1,3] [3,4]"
    expect planned_sources() == "[] [2→4] [1→1,3→3] [2→4,3→3,4→4]"
  })
}

test "a plan shows one moment, while flags and images change around it" {
  set_time_limit(2m)
  with_os_and_web((os, web) => {
    add_build(1, os, "base", changes: [bad()])
    add_build(2, web, "app", on: 1, changes: [put("/z", "worse")])
    first = web.get("/rebuild-plan").body
    seen = simulate(only: [], () => tasks.map_index(3, at => {
      if at > 0 { return List.filled_by(4, _ => web.get("/rebuild-plan").body) }

      // This is the only writer, so it sees each plan that there ever is.
      add_build(3, os, "base", changes: [put("/z", "worse")])
      rebuilt = web.get("/rebuild-plan").body
      expect add_flag(["worse"]) == 2
      flagged = web.get("/rebuild-plan").body
      add_build(4, web, "app", on: 3)
      [first, rebuilt, flagged, web.get("/rebuild-plan").body]
    }))

    expect Set.of(seen[0]).size == 4
    for body in seen[1] + seen[2] { expect seen[0].has(body) }
  })
}
