// The `owner` that several routes take, to pick out one account's images.
import random
import server/scenarios { anonymous }
import ../client { add_account, add_build, bad, column }
import ../main { with_os_and_web }

with main

// Each route that takes an `owner`, its list, and where an item has its image's id.
const owner_routes: List<(Text, Text, Text)> = [
  ("/rebuild-plan", "steps", "image.id"),
  ("/images", "items", "id"),
  ("/flags/1/images", "items", "image.id"),
]

// There are few pieces, so that names are often equal, or differ only by case, space or a wildcard.
fn some_account_name(edit rng: random.Rng) -> Text {
  pieces = ["a", "A", "é", " ", "%", "_"]
  List.filled_by(1 + rng.below(2), _ => pieces[rng.below(pieces.size)]).join("")
}

test "an owner that's no account's name gets 404, and one that has nothing gets 200" {
  with_os_and_web((os, web) => {
    add_build(1, web, "app", changes: [bad()])
    for (path, list, id) in owner_routes {
      for unknown in ["Web", "nobody"] {
        reply = os.get("{path}?owner={unknown}")
        expect reply.status() == 404 and reply.text_at("field") == "owner"
        expect anonymous().get("{path}?owner={unknown}").status() == 401
      }

      expect os.get("{path}?owner=os").body == "\{\"{list}\":[]}"
      for owner in ["web", ""] {
        expect column(os.get("{path}?owner={owner}"), id, list) == ["1"]
      }
    }
  })
}

test "an answer is only ever for an owner that exists, and any that does gets one" (seed: u64) {
  set_time_limit(2m)
  with_os_and_web((os, _) => {
    var rng = random.new(seed), names = Set.of<Text>(["admin", "os", "web"])
    for _ in 0..12 {
      name = some_account_name(edit rng)
      if rng.below(2) == 0 and not names.has(name) {
        _ = add_account(name, ["team", "maintainer"][rng.below(2)])
        names.add(name)
      }

      for (path, _, _) in owner_routes {
        reply = os.get("{path}?owner={name.percent_encode()}")
        expect reply.status() == if names.has(name) { 200 } else { 404 }
        if not names.has(name) { expect reply.text_at("field") == "owner" }
      }
    }

    // Postgres takes no text with a zero byte, for which the lists have always given 400.
    expect owner_routes.map(((path, _, _)) => os.get("{path}?owner=os%00").status())
      == [404, 400, 400]
  })
}

test "an unknown owner doesn't hide any other refusal" {
  with_os_and_web((os, _) => {
    refused: List<(Text, Int)> = [
      ("/rebuild-plan?flag=x", 400),
      ("/rebuild-plan?flag=9", 404),
      ("/images?after=x", 400),
      ("/images?limit=x", 400),
      ("/images?name=%00", 400),
      ("/flags/1/images?after=x", 400),
      ("/flags/1/images?status=x", 400),
      ("/flags/9/images?status=visible", 404),
    ]

    for (path, status) in refused {
      reply = os.get("{path}&owner=nobody")
      expect reply.status() == status and reply.body == os.get(path).body
    }
  })
}
