// The rules that the database keeps, whichever program writes to it.
import sql
import server/db
import server/test_db
import ../client { add_flag, add_image, admin, put }
import ../main { with_server }

with main

// Sends a statement that goes round the server, and returns whether it was refused with that rule's
// name, or that code.
fn breaks(rule: Str, statement: sql.Statement) -> Bool {
  with db.Pool = db.new_pool(), db.Db = test_db.of_scene() {
    _ = db.execute(statement) catch e { return "{e.code} {e.detail()}".contains(rule) }
  }

  false
}

fn add_base_and_app() {
  base = add_image(admin(), "base", none, [[put("/lib/ssl", "bad")]])
  _ = add_image(admin(), "app", base, [[put("/app", "app")]])
}

test "the database refuses to change or remove any part of an image" {
  with_server(() => {
    add_base_and_app()
    expect breaks("image_is_final", "update image set name = 'other'")
    expect breaks("layer_is_final", "update layer set submitted = ''")
    expect breaks("lineage_is_final", "update lineage set ancestor_id = ancestor_id")
    expect breaks("dependency_is_final", "update dependency set source_id = source_id")
    expect breaks("trace_is_final", "update trace set origin_layer = 2")

    expect breaks("layer_image_id_fkey", "delete from image where id = 2")
    expect breaks("layer_is_kept", "delete from layer")
    expect breaks("lineage_is_kept", "delete from lineage")
    expect breaks("dependency_is_kept", "delete from dependency")
    expect breaks("trace_is_kept", "delete from trace")
  })
}

test "the database refuses to truncate the tables of images and flags" {
  with_server(() => {
    add_base_and_app()
    _ = add_flag(["bad"])
    truncations: List<sql.Statement> = [
      "truncate image cascade",
      "truncate layer",
      "truncate lineage",
      "truncate dependency",
      "truncate trace",
      "truncate flag",
    ]

    // The rules raise this code, which names none of them.
    for truncation in truncations { expect breaks("55000", truncation) }
    expect admin().get("/images/2/clearance").json_at("cleared") == "false"
  })
}

test "the database refuses an image that's built from a newer one, or from itself" {
  with_server(() => {
    add_base_and_app()
    expect breaks("image_check", "insert into image values (3, 1, 'loop', 3, 1, 1)")
    expect breaks("lineage_check", "insert into lineage values (1, 2)")
    expect breaks("dependency_check", "insert into dependency values (1, 2)")
    expect breaks("dependency_check", "insert into dependency values (2, 2)")
  })
}

test "the database lets a flag be withdrawn, but not changed, removed or restored" {
  with_server(() => {
    flag = add_flag(["bad", "worse"])
    expect breaks("flag_is_only_withdrawn", "update flag set editions = editions[1:1]")
    expect breaks("flag_is_kept", "delete from flag")
    expect admin().post("/flags/{flag}/withdraw", "").status() == 200
    expect breaks("flag_is_only_withdrawn", "update flag set withdrawn_at = null")
  })
}

test "an upgrade ends any stored token of the admin's, and the database refuses another" {
  earlier: List<Sql> = [
    "insert into account (name, role) values ('web', 'team')",
    "update account set token_hash = name::bytea",
  ]

  with_server(migrations: 20, inserts: earlier, () => {
    expect test_db.rows("select name from account where token_hash is not null") == [["web"]]
    expect breaks("admin_has_no_stored_token", "update account set token_hash = 'a' where id = 1")
  })
}
