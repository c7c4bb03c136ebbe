// Submitting an image, and reading it back.
import tasks
import server/scenarios { Reply, kill, start }
import ../client { add_flag, add_image, add_team, admin, column, copy_from, hide, put, submit }
import ../main { with_server }

with main

test "an image belongs to the team that submitted it, and every account can read it" {
  with_server(() => {
    (os, web) = (add_team("os"), add_team("web"))
    base = add_image(os, "base", none, [[put("/bin/sh", "sh")]])
    app = add_image(web, "app", base, [[], [hide("/bin")]])

    shown = os.get("/images/{app}")
    expect shown.text_at("owner") == "web" and shown.int_at("parent") == base
    expect shown.int_at("layers") == 2
    expect os.get("/images/{app}/layers/2").json_at("changes.0") == hide("/bin")
    expect os.get("/images/{app}/layers/3").status() == 404
    expect os.get("/images/99").status() == 404
    expect os.get("/images").int_at("items.size") == 2
    expect os.get("/images?owner=web").int_at("items.0.id") == app
    expect os.get("/images?owner=web&name=base").int_at("items.size") == 0
  })
}

test "a name has up to 255 characters, and a layer reads back with its note, if it has one" {
  with_server(() => {
    noted = `{"note":"RUN echo \"é\"","changes":[]}`
    [longest, too_long] = [255, 256].map(length => {
      name = "é".repeat(length)
      admin().post("/images", "\{\"name\":\"{name}\",\"layers\":[{noted},\{\"changes\":[]}]}")
    }) else panic("there are two")

    expect longest.status() == 201 and longest.text_at("name") == "é".repeat(255)
    expect admin().get("/images/1/layers/1").body == noted
    expect admin().get("/images/1/layers/2").body == `{"changes":[]}`
    expect too_long.status() == 400 and too_long.text_at("field") == "name"
  })
}

test "a submission that's refused says where, and saves nothing" {
  with_server(() => {
    os = add_team("os")
    expect submit(os, "a", 1, [[]]).text_at("code") == "unknown_image"
    expect submit(os, "a", none, []).status() == 400
    expect submit(os, "a", none, [[put("/a/../b", "x")]]).status() == 400
    expect submit(os, "a\0", none, [[]]).status() == 400

    twice = submit(os, "a", none, [[put("/a", "x")], [put("/b", "x"), put("/b", "y")]])
    expect twice.status() == 422 and twice.text_at("code") == "written_twice"
    expect twice.text_at("field") == "layers[1].changes[1]"
    expect os.get("/images").int_at("items.size") == 0
  })
}

test "an image has at most 500 layers, with those that it inherits" {
  with_server(() => {
    os = add_team("os")
    base = add_image(os, "base", none, List.filled(499, List<Text>()))
    expect submit(os, "a", base, [[], []]).text_at("code") == "too_large"
    full = add_image(os, "a", base, [[]])
    expect submit(os, "b", full, [[]]).text_at("code") == "too_large"
  })
}

test "a submission copies from at most 1000 places" {
  set_time_limit(2m)
  with_server(() => {
    os = add_team("os")
    base = add_image(os, "base", none, [List.filled_by(1001, n => put("/{n}", "x"))])
    copies = List.filled_by(1001, n => copy_from(base, "/{n}", "/{n}"))
    expect submit(os, "a", none, [copies]).text_at("code") == "too_large"
    expect submit(os, "a", none, [copy copies[1..]]).status() == 201
  })
}

// ## Retries, races and failures

test "a retry doesn't add an image twice, even if a reply is lost" {
  with_server(() => {
    os = add_team("os").with_header("idempotency-key", "k")
    _ = simulate(only: [:lost_reply], () => submit(os, "base", none, [[put("/a", "x")]]))
    expect submit(os, "base", none, [[put("/a", "x")]]).status() == 201
    expect os.get("/images").int_at("items.size") == 1
  })
}

test "a key adds one image for each team, even if it's sent several times at once" {
  with_server(() => {
    teams = ["os", "web"].map(name => add_team(name).with_header("idempotency-key", "k"))
    ids = tasks.map_index(6, at => add_image(teams[at % 2], "base", none, [[put("/a", "x")]]))
    expect ids[0] != ids[1] and ids[2..] == ids[..4]
    expect submit(teams[0], "other", none, [[]]).text_at("code") == "key_reused"
    expect admin().get("/images").int_at("items.size") == 2
  })
}

type Onlooker = asks_clearance | builds_on_it | copies_from_it

// Tries again and again to use the first image, which may not be there yet.
fn use_first_image(onlooker: Onlooker) -> Reply {
  for _ in 0..100 {
    (reply, not_yet) = match onlooker {
      :asks_clearance => (admin().get("/images/1/clearance"), 404)
      :builds_on_it => (submit(admin(), "app", 1, [[hide("/lib")]]), 422)
      :copies_from_it => (submit(admin(), "app", none, [[copy_from(1, "/lib", "/opt")]]), 422)
    }

    if reply.status() != not_yet { return reply }
  }

  panic("the image never appeared")
}

test "nobody sees part of an image that's being saved" {
  set_time_limit(2m)
  with_server(() => {
    (flag, onlooker) = (add_flag(["bad"]), each(Onlooker.all))
    replies = simulate(only: [], () => tasks.map_index(2, at => match at {
      0 => submit(admin(), "base", none, [[put("/lib/ssl", "bad")]])
      else => use_first_image(onlooker)
    }))

    expect replies[0].int_at("id") == 1
    statuses = column(admin().get("/flags/{flag}/images"), "status")
    match onlooker {
      :asks_clearance => expect replies[1].json_at("cleared") == "false"
      :builds_on_it => expect statuses == ["visible", "buried"]
      :copies_from_it => expect statuses == ["visible", "visible"]
    }
  })
}

test "submissions at the same time can't pass a team's quota together" {
  with_server(settings: ["QUOTA_MB=1"], () => {
    (os, web) = (add_team("os"), add_team("web"))
    over_half = List.filled_by(180, n => put("/{n}/{"x".repeat(1000)}", "x"))
    statuses = tasks.map_index(3, _ => submit(os, "large", none, [over_half]).status())
    expect statuses.sorted() == [201, 403, 403]
    expect submit(os, "large", none, [over_half]).text_at("code") == "over_quota"
    expect submit(os, "small", none, [[put("/a", "x")]]).status() == 201
    expect submit(web, "large", none, [over_half]).status() == 201
    expect os.get("/images").int_at("items.size") == 3
  })
}

test "an image is saved whole or not at all, whatever fails" {
  set_time_limit(5m)
  with_server(() => {
    (os, flag) = (add_team("os"), add_flag(["bad"]))
    base = add_image(os, "base", none, [[put("/lib/ssl", "bad")]])
    reply =
      simulate(() => submit(os, "app", base, [[copy_from(base, "/lib", "/opt")], [hide("/lib")]]))
    kill()
    start([])

    saved = column(os.get("/images?name=app"), "id")
    if reply.end is :status(201) { expect saved.size == 1 }
    expect os.get("/flags/{flag}/rebuild-order").int_at("steps.size") == 1 + saved.size
    for id in saved {
      expect column(os.get("/flags/{flag}/images/{id}/files"), "fate") == ["buried", "visible"]
      expect os.get("/images/{id}/layers/2").status() == 200
      expect os.get("/flags/{flag}/rebuild-order").json_at("steps.1.after") == "[{base}]"
    }
  })
}
