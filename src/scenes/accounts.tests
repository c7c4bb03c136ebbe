// Accounts and their tokens.
import random
import server/scenarios { TestClient, anonymous }
import ../client { add_account, add_team, admin, with_token }
import ../main { with_server }

with main

test "only maintainers hand out tokens, and a new token ends the last one" {
  with_server(() => {
    web = add_team("web")
    expect web.get("/accounts").text_at("items.1.name") == "web"
    expect anonymous().get("/accounts").status() == 401
    expect web.post("/accounts", `{"name":"mine","role":"maintainer"}`).status() == 403
    expect admin().post("/accounts", `{"name":"web","role":"team"}`).status() == 409
    expect web.post("/accounts/2/token", "").status() == 403
    expect admin().post("/accounts/2/token", "").status() == 201
    expect web.get("/accounts").status() == 401
  })
}

test "no token is issued for the admin, since that couldn't end ADMIN_TOKEN" {
  with_server(() => {
    expect admin().post("/accounts/1/token", "").status() == 409
    expect admin().get("/accounts").status() == 200
  })
}

test "each account has just one token that works, whichever are issued" (seed: u64) {
  with_server(() => {
    // Each account's tokens, from the oldest.
    var tokens: List<List<TestClient>> = [
      [admin()],
      [add_team("web")],
      [add_account("runtime", "maintainer")],
    ]
    var rng = random.new(seed)
    for _ in 0..6 {
      at = rng.below(tokens.size)
      maintainer = tokens[[0, 2][rng.below(2)]].last() else panic("each has a token")
      reply = maintainer.post("/accounts/{at + 1}/token", "")
      if reply.status() == 201 {
        tokens[at].push(with_token("account {at + 1}", reply.text_at("token")))
      }

      for issued in tokens {
        expect issued.map(each => each.get("/accounts").status())
          == List.filled(issued.size - 1, 401) + [200]
      }
    }
  })
}
