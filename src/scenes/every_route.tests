// Who may do what, and generated requests, tried on every route.
import sql
import server/access_test { Customer }
import server/request_search
import server/test_db
import ../client { add_account, add_image, add_team, admin, copy_from, hide, put, raise_flag }
import ../main { with_server }

with main

// The id of an image that's there before any team is.
const shell = 1

fn with_shell_image(scene: fn()) {
  with_server(() => {
    expect add_image(admin(), "shell", none, [[put("/bin/sh", "sh")]]) == shell
    scene()
  })
}

fn others_retirements(account: Str) -> Sql {
  """
    select image_id from retirement join image on image.id = image_id
    where owner_id <> (select id from account where name = {account})
    """
}

fn set_up_team(name: Str) -> Customer {
  (team, maintainer) = (add_team(name), add_account("{name}'s maintainer", "maintainer"))

  // The test varies the first submission that it sees here. If that has no copy, it makes one up
  // with words for `from` and `to`, which aren't paths, so it's refused.
  first: List<Text> = [copy_from(shell, "/bin", "/bin"), put("/lib/{name}", name), hide("/tmp")]
  base = add_image(maintainer, "{name}'s base", none, [first])
  stack: List<List<Text>> = [[copy_from(base, "/lib", "/opt")], [hide("/lib"), put("/app", "app")]]
  app = add_image(team, "{name}'s app", base, stack)
  flag = raise_flag(maintainer, [name]).int_at("id")
  _ = team.get("/images/{app}/layers/1")
  _ = team.get("/images/{app}/files?under=/opt")
  _ = team.get("/flags/{flag}/images/{app}/files")
  Customer {
    people: [maintainer, team],
    never_changes: [
      ([team], "select * from flag"),
      ([team], "select id, name, role, token_hash::text from account"),
      (
        [team],
        "select * from image where owner_id <> (select id from account where name = {name})",
      ),
      ([team], others_retirements(name)),
      ([maintainer], others_retirements("{name}'s maintainer")),
      ([maintainer, team], "select * from image where id <= {app}"),
      ([maintainer, team], "select * from layer where image_id <= {app}"),
      ([maintainer, team], "select * from lineage where image_id <= {app}"),
      ([maintainer, team], "select * from dependency where image_id <= {app}"),
      ([maintainer, team], "select * from trace where image_id <= {app}"),
      ([maintainer], "select id, file, editions, reason, raised_at from flag where id <= {flag}"),
    ],
    refused: [(team, "POST /flags/*"), (team, "POST /accounts/*")],
  }
}

// This finds each route by itself, including any that's added later.
test "no route lets a team touch flags, accounts or others' images, or anyone change an image" {
  set_time_limit(5m)
  access_test.run(with_shell_image, set_up_team, [:shared("/*")], read_rows: test_db.rows)
}

test "no request panics, breaks a rule of the database or gets a 500" (seed: request_search.Seed) {
  set_time_limit(5m)
  request_search.run(with_shell_image, seed, set_up_team, requests: 100)
}
