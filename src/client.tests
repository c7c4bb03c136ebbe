// What the tests of the whole server share: its callers, the requests that they send, and ways to
// read its replies.
import codec
import json
import sha256
import server/scenarios { Reply, TestClient, as_user }

// ## Callers

pub const admin_token: Str = "the admin's token for tests"

pub fn with_token(name: Str, token: Str) -> TestClient {
  as_user(name).with_header("authorization", "Bearer {token}")
}

pub fn admin() -> TestClient { with_token("admin", admin_token) }

pub fn add_account(name: Str, role: Str) -> TestClient {
  body = json.object().text("name", name).text("role", role).finish()
  id = admin().post("/accounts", body).int_at("id")
  with_token(name, admin().post("/accounts/{id}/token", "").text_at("token"))
}

pub fn add_team(name: Str) -> TestClient { add_account(name, "team") }

// ## Changes

// The edition of a file that holds this text.
pub fn digest(text: Str) -> Text { "sha256:{codec.hex(sha256.sha256(text))}" }

pub fn put(path: Str, text: Str) -> Text {
  json.object().text("op", "put").text("path", path).text("edition", digest(text)).finish()
}

pub fn bad() -> Text { put("/ssl", "bad") }

pub fn hide(path: Str) -> Text { json.object().text("op", "hide").text("path", path).finish() }

pub fn copy_from(image: Int, from: Str, to: Str) -> Text {
  json.object().text("op", "copy").int("image", image).text("from", from).text("to", to).finish()
}

// ## Requests

// Each of `layers` is a list of changes.
pub fn submit(team: TestClient, name: Str, parent: Int?, layers: [List<Text>]) -> Reply {
  listed = layers.map(changes => "\{\"changes\":[{changes.join(",")}]}").join(",")
  team.post(
    "/images",
    "\{\"name\":{json.quote(name)},\"parent\":{json.encode(parent)},\"layers\":[{listed}]}",
  )
}

pub fn add_image(team: TestClient, name: Str, parent: Int?, layers: [List<Text>]) -> Int {
  submit(team, name, parent, layers).int_at("id")
}

// Submits an image of one layer, which has to get this id.
pub fn add_build(id: Int, team: TestClient, name: Str, on: Int? = none, changes: [Text] = []) {
  expect add_image(team, name, on, [copy changes]) == id
}

pub fn retire(caller: TestClient, id: Int) -> Reply { caller.post("/images/{id}/retire", "") }

// Flags the editions that hold each of these texts.
pub fn raise_flag(caller: TestClient, texts: [Str]) -> Reply {
  body = json.object().text("file", "libssl").text("reason", "It leaks keys.")
  caller.post("/flags", body.put("editions", texts.map(digest)).finish())
}

pub fn add_flag(texts: [Str]) -> Int { raise_flag(admin(), texts).int_at("id") }

// ## Replies

// The value of `field` in each item of a reply's list.
pub fn column(reply: Reply, field: Str, list: Str = "items") -> List<Text> {
  List.filled_by(reply.int_at("{list}.size"), at => reply.text_at("{list}.{at}.{field}"))
}

// The value of `field` in each of a reply's steps, as JSON.
fn in_steps(reply: Reply, field: Str) -> Text {
  List.filled_by(reply.int_at("steps.size"), at => reply.json_at("steps.{at}.{field}")).join(" ")
}

// The value of `field` in each step of the plan.
pub fn planned(field: Str, query: Str = "") -> Text {
  in_steps(admin().get("/rebuild-plan{query}"), field)
}

// The same, for flag 1's rebuild order.
pub fn ordered(field: Str) -> Text { in_steps(admin().get("/flags/1/rebuild-order"), field) }

// Each step's sources, as in "[1→3,2→2]".
pub fn planned_sources(query: Str = "") -> Text {
  plan = admin().get("/rebuild-plan{query}")
  steps = List.filled_by(plan.int_at("steps.size"), at => {
    list = "steps.{at}.sources"
    (was, use) = (column(plan, "was", list), column(plan, "use.id", list))
    "[{List.filled_by(was.size, each => "{was[each]}→{use[each]}").join(",")}]"
  })

  steps.join(" ")
}

// The ids that /retired lists.
pub fn retired() -> Text { column(admin().get("/retired"), "id").join(" ") }
