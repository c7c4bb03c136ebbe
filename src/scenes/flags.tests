// Raising and withdrawing flags, and the clearance that they decide.
import server/scenarios { wait }
import ../client {
  add_account, add_flag, add_image, add_team, admin, copy_from, hide, put, raise_flag,
}
import ../main { with_server }

with main

test "only maintainers raise and withdraw flags" {
  with_server(() => {
    (web, runtime) = (add_team("web"), add_account("runtime", "maintainer"))
    expect raise_flag(web, ["bad"]).status() == 403
    expect raise_flag(runtime, []).status() == 400

    id = raise_flag(runtime, ["bad", "worse", "bad"]).int_at("id")
    expect web.get("/flags").int_at("items.0.editions.size") == 2
    expect web.post("/flags/{id}/withdraw", "").status() == 403
    expect not web.get("/flags/{id}").contains("withdrawn_at")

    withdrawn_at = runtime.post("/flags/{id}/withdraw", "").text_at("withdrawn_at")
    wait(1m)
    expect runtime.post("/flags/{id}/withdraw", "").text_at("withdrawn_at") == withdrawn_at
    expect runtime.post("/flags/99/withdraw", "").status() == 404
  })
}

test "a retry doesn't raise a flag twice, even if a reply is lost" {
  with_server(() => {
    maintainer = admin().with_header("idempotency-key", "k")
    _ = simulate(only: [:lost_reply], () => raise_flag(maintainer, ["bad"]))
    expect raise_flag(maintainer, ["bad"]).status() == 201
    expect admin().get("/flags").int_at("items.size") == 1
  })
}

// ## Clearance

test "a flag has at most 500 editions, and any one of them blocks clearance" {
  with_server(() => {
    texts = List.filled_by(501, n => "edition {n}")
    expect raise_flag(admin(), texts.map(text => text[..])).status() == 400

    flag = add_flag(texts[..500].map(text => text[..]))
    for at in [0, 1, 499] {
      image = add_image(admin(), "app {at}", none, [[put("/ssl", texts[at])]])
      expect admin().get("/images/{image}/clearance").json_at("cleared") == "false"
    }

    expect admin().get("/flags/{flag}/images?status=visible").int_at("items.size") == 3
  })
}

test "an image isn't cleared while a flagged file is visible, under any name" {
  with_server(() => {
    os = add_team("os")
    base = add_image(os, "base", none, [[put("/lib/ssl", "bad")]])
    renamed = add_image(os, "renamed", base, [[copy_from(base, "/lib/ssl", "/tls"), hide("/lib")]])
    expect os.get("/images/{renamed}/clearance").body == `{"cleared":true,"flags":[]}`

    flag = add_flag(["bad"])
    vendored = add_image(os, "vendored", none, [[put("/vendor/crypto", "bad")]])
    slim = add_image(os, "slim", base, [[hide("/lib")]])
    for image in [base, renamed, vendored] {
      expect os.get("/images/{image}/clearance").body
        == `{"cleared":false,"flags":[{"flag":1,"status":"visible"}]}`
    }

    expect os.get("/images/{slim}/clearance").body
      == `{"cleared":true,"flags":[{"flag":1,"status":"buried"}]}`
    expect os.get("/images/99/clearance").status() == 404

    expect admin().post("/flags/{flag}/withdraw", "").status() == 200
    expect os.get("/images/{base}/clearance").body == `{"cleared":true,"flags":[]}`
  })
}
