// Maintainers add an account for each team, and hand out its token.
import error
import json { Json }
import server/auth
import server/db { Page, Tx }
import server/http { Created, SignedIn, Staff }
import server/owned
import server/verbs { Verbs }
import ./access { Account, Role }

pub fn add_routes(edit router: http.Router<Text>) {
  router.read("GET /accounts", list_accounts)
  router.change("POST /accounts", add_account)

  // A token is never stored, so a retry can't be sent the same one. It gets a new one.
  router.change("POST /accounts/:id/token", replace_token, key: :ignored)
}

fn list_accounts(_: SignedIn<Text>, paging: owned.Wanted<100>) -> Page<Account> {
  db.page<Account>(access.accounts(), "id", paging.page())
}

// Fails with 404 if a request's `owner` is no account's name, so that a slip doesn't look like an
// empty answer. Call it after the request's other checks, since their refusals come first.
pub fn check_owner(edit tx: Tx, owner: Text?) {
  name = owner else return

  // Postgres refuses text that has a zero byte, so no name has one.
  if name.contains("\0")
      or tx.one<Int>("select id from {access.accounts()} where name = {name}") is none {
    fail error.with_field(error.not_found("isn't an account's name"), "owner")
  }
}

type Name = Text where 1 <= it.char_count() <= 100

data NewAccount is Json { name: Name, role: Role }

fn add_account(maintainer: Staff<Text>, edit tx: Tx, new: NewAccount) -> Created<Account> {
  added = tx.execute_one<Account>("""
    insert into {access.editable_accounts(maintainer)} (name, role) values ({new.name}, {new.role})
    on conflict (name) do nothing returning *
    """)
  Created(added else fail error.conflict("That name is taken.", code: "name_taken"))
}

// The account's last token stops working. `must_change` fails with 404 if no row matches.
fn replace_token(maintainer: Staff<Text>, edit tx: Tx, id: Int) -> http.Response {
  if id == access.admin_id {
    fail error.conflict("To replace the admin's token, change ADMIN_TOKEN.", code: "admin_token")
  }

  token = auth.new_token()
  tx.must_change(
    "update {access.editable_accounts(maintainer)} set token_hash = {token.hash} where id = {id}"
  )
  http.json_with_token(201, "token", token)
}
