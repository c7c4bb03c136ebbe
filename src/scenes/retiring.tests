// Retiring a name.
import sql
import tasks
import server/scenarios { anonymous, kill, start, wait }
import ../client {
  add_account, add_build, add_flag, admin, bad, column, copy_from, ordered, planned,
  planned_sources, put, retire, retired, submit,
}
import ../main { with_os_and_web, with_server }

with main

test "a name is retired until it's built again, and only through its newest build" {
  with_os_and_web((os, web) => {
    add_build(1, web, "demo", changes: [bad()])
    add_build(2, os, "demo")
    add_build(3, web, "app")
    expect retired() == ""

    image = web.get("/images/1").body
    for _ in 0..2 {
      reply = retire(web, 1)
      expect reply.status() == 200 and reply.body == image
      expect [web, os].all(team => team.get("/retired").json_at("items") == "[{image}]")
    }

    expect retire(os, 1).status() == 403
    add_build(4, os, "demo", on: 1)
    expect retired() == "1"

    add_build(5, web, "demo", on: 1)
    expect retired() == ""

    late = retire(web, 1)
    expect late.status() == 409 and late.text_at("code") == "not_newest"
    expect retire(os, 2).text_at("code") == "not_newest"
    expect retire(os, 1).status() == 403 and retire(web, 2).status() == 403
    expect retired() == "" and planned("image.id") == "5 4"
    expect retire(web, 5).status() == 200 and retired() == "5"
  })
}

test "only its owner retires a name, and another's of the same name keeps its step" {
  with_os_and_web((os, web) => {
    add_build(1, os, "base", changes: [bad()])
    add_build(2, web, "base", changes: [bad()])
    expect retire(web, 1).status() == 403 and retire(admin(), 1).status() == 403
    expect retire(anonymous(), 1).status() == 401 and retire(web, 9).status() == 404
    expect retired() == "" and anonymous().get("/retired").status() == 401
    expect planned("image.id") == "1 2"
    expect retire(web, 2).status() == 200 and planned("image.id") == "1"
  })
}

test "a maintainer can retire its own names, and no others" {
  with_os_and_web((os, _) => {
    runtime = add_account("runtime", "maintainer")
    add_build(1, os, "base")
    add_build(2, runtime, "base")
    expect retire(runtime, 1).status() == 403 and retire(admin(), 2).status() == 403
    expect retired() == ""
    expect retire(runtime, 2).status() == 200 and retired() == "2"
  })
}

test "a repeated key gets the first reply, and doesn't retire a later build or another name" {
  with_os_and_web((_, web) => {
    add_build(1, web, "app", changes: [bad()])
    add_build(2, web, "job", changes: [bad()])
    keyed = web.with_header("idempotency-key", "k")
    first = retire(keyed, 1)
    expect first.status() == 200

    add_build(3, web, "app", changes: [bad()])
    (again, other) = (retire(keyed, 1), retire(keyed, 2))
    expect again.status() == 200 and again.body == first.body
    expect other.status() == 409 and other.text_at("code") == "key_reused"
    expect retired() == "" and planned("image.id") == "2 3"
  })
}

test "retired names are listed by id, a page at a time" {
  with_os_and_web((os, web) => {
    add_build(1, os, "base", changes: [bad()])
    add_build(2, web, "app", on: 1)
    expect retire(web, 2).status() == 200 and retire(os, 1).status() == 200
    expect planned("image.id") == ""

    first = web.get("/retired?limit=1")
    expect column(first, "id") == ["1"]
    expect column(web.get("/retired?limit=1&after={first.text_at("next")}"), "id") == ["2"]
  })
}

test "a name that was saved before the upgrade can be retired" {
  earlier: List<Sql> = ["insert into image (owner_id, name, layers, depth) values (1, 'old', 1, 1)"]
  with_server(migrations: 21, inserts: earlier, () => {
    expect retired() == ""
    expect retire(admin(), 1).status() == 200 and retired() == "1"
  })
}

// ## In the plan

test "a retired name leaves the plan, outlasts a restart, and comes back with its next build" {
  with_os_and_web((os, web) => {
    add_build(1, os, "base", changes: [bad()])
    add_build(2, web, "app", on: 1)
    add_build(3, web, "demo", on: 1)
    unchanged = ["/images/3", "/images/3/clearance", "/flags/1/images", "/flags/1/rebuild-order"]
    before = unchanged.map(path => web.get(path).body)
    expect retire(web, 3).status() == 200

    plan = web.get("/rebuild-plan").body
    expect planned("image.id") == "1 2" and planned("wave") == "1 2"
    expect planned("after") == "[] [1]" and web.get("/rebuild-plan?flag=1").body == plan
    expect planned("image.id", "?owner=web") == "2"

    kill()
    start([])
    expect web.get("/rebuild-plan").body == plan and retired() == "3"
    expect unchanged.map(path => web.get(path).body) == before
    expect web.get("/images/3/clearance").json_at("cleared") == "false"
    expect column(web.get("/flags/1/images?status=visible"), "image.id") == ["1", "2", "3"]
    expect ordered("image.id") == "1 2 3" and ordered("wave") == "1 2 2"

    add_build(4, web, "demo", on: 3)
    expect planned("image.id") == "1 2 4" and planned("wave") == "1 2 2"
    expect planned_sources() == "[] [1→1] [1→1]" and planned("after") == "[] [1] [1]"
    expect retire(web, 4).status() == 200 and planned("image.id") == "1 2"
  })
}

test "a retired name stays out of the plan when a later flag exposes it" {
  with_os_and_web((_, web) => {
    add_build(1, web, "old", changes: [put("/z", "worse")])
    expect web.get("/images/1/clearance").json_at("cleared") == "true"
    expect retire(web, 1).status() == 200 and add_flag(["worse"]) == 2
    expect planned("image.id") == "" and planned("image.id", "?flag=2") == ""
    expect web.get("/images/1/clearance").json_at("cleared") == "false"
  })
}

test "nobody waits for a retired source, but nobody is ready to use one that's exposed" {
  with_os_and_web((os, web) => {
    expect add_flag(["worse"]) == 2
    add_build(1, os, "tool", changes: [bad()])
    add_build(2, os, "base", on: 1)
    expect retire(os, 2).status() == 200
    add_build(3, web, "app", on: 2, changes: [put("/z", "worse")])
    add_build(4, web, "job", changes: [copy_from(2, "/ssl", "/a"), copy_from(3, "/z", "/z")])
    expect planned("image.id") == "1 3 4" and planned("wave") == "1 1 2"
    expect planned_sources() == "[] [2→2] [2→2,3→3]" and planned("after") == "[] [] [3]"
    expect planned("ready") == "true false false"

    // The base doesn't expose this flag.
    expect planned("image.id", "?flag=2") == "3 4" and planned("ready", "?flag=2") == "true false"

    add_build(5, os, "base", changes: [put("/ssl", "good")])
    expect retire(os, 5).status() == 200
    expect planned_sources() == "[] [2→5] [2→5,3→3]" and planned("ready") == "true true false"
  })
}

test "retiring a name breaks its cycle, until it's built again" {
  with_os_and_web((os, web) => {
    add_build(1, os, "base", changes: [bad()])
    add_build(2, os, "cc", on: 1)
    add_build(3, web, "sdk", on: 2)
    add_build(4, os, "base", on: 3)
    expect planned("cycle") == "[2,3,4] [2,3,4] [2,3,4]"

    expect retire(web, 3).status() == 200
    expect planned("image.id") == "4 2" and planned("wave") == "1 2"
    expect planned("cycle") == "[] []" and planned("after") == "[] [4]"
    expect planned("ready") == "false false"

    add_build(5, web, "sdk", on: 3)
    expect planned("cycle") == "[2,4,5] [2,4,5] [2,4,5]" and planned("wave") == "1 1 1"
  })
}

// ## Races and failures

test "a name that's retired twice at once is listed once, and nobody else gets in" {
  set_time_limit(2m)
  with_os_and_web((os, web) => {
    add_build(1, web, "demo", changes: [bad()])
    callers = [web, os, web]
    statuses = simulate(only: [], () => tasks.map_index(3, at => retire(callers[at], 1).status()))
    expect statuses == [200, 403, 200]
    expect retired() == "1" and planned("image.id") == ""
  })
}

test "a build keeps its step, even if its name is being retired at the same time" {
  set_time_limit(2m)
  with_os_and_web((_, web) => {
    add_build(1, web, "demo", changes: [bad()])
    delay = each(0ms, 1ms, 5ms, 20ms)
    replies = simulate(only: [], () => tasks.map_index(2, at => match at {
      0 => submit(web, "demo", 1, [[]])
      else => {
        wait(delay)
        retire(web, 1)
      }
    }))

    expect replies[0].int_at("id") == 2
    expect replies[1].status() == 200 or replies[1].text_at("code") == "not_newest"
    expect retired() == "" and planned("image.id") == "2"
  })
}

test "a retirement that was answered is kept whatever fails, and one that wasn't can be repeated" {
  set_time_limit(5m)
  with_os_and_web((_, web) => {
    add_build(1, web, "demo", changes: [bad()])
    reply = simulate(() => retire(web, 1))
    kill()
    start([])

    if reply.end is :status(200) { expect retired() == "1" }
    expect planned("image.id") == if retired() == "1" { "" } else { "1" }
    expect retire(web, 1).status() == 200 and retired() == "1"
  })
}
