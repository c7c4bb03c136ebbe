// Maintainers flag the faulty editions of a file. A flag matches those bytes under any name.
import error
import json { Json }
import server/db { Page, Tx }
import server/http { Created, SignedIn, Staff }
import server/owned
import server/row
import server/verbs { Verbs }
import ./access { Flag }
import ./changes { Edition }

pub fn add_routes(edit router: http.Router<Text>) {
  router.change("POST /flags", raise)
  router.change("POST /flags/:id/withdraw", withdraw)
  router.read("GET /flags", list_flags)
  router.query("GET /flags/:id", show_flag)
}

// Fails with 404 if there's no such flag.
pub fn get(edit tx: Tx, id: Int) -> Flag { error.found(tx.find<Flag>(access.flags(), id)) }

// Reads a query's `flag`. A whole number that's too large to be an id is unknown like any other.
pub fn parse_id(text: Str) -> Int {
  text.parse_int() catch e {
    if e is :malformed {
      fail error.with_field(error.bad_request("must be a whole number"), "flag")
    }

    fail error.not_found()
  }
}

// The ids of the flags in force, or else of the one that's asked for, even if it's withdrawn.
pub fn counted(edit tx: Tx, only_flag: Int?) -> List<Int> {
  if only_flag is some(id) { return [get(edit tx, id).id.value] }
  tx.all<Int>("select id from {access.flags()} where withdrawn_at is null")
}

type FileName = Text where 1 <= it.size <= 1024
type Reason = Text where 1 <= it.char_count() <= 2000
type Editions = List<Edition> where 1 <= it.size <= 500, "must have 1 to 500 editions"

data NewFlag is Json { file: FileName, editions: Editions, reason: Reason }

fn raise(maintainer: Staff<Text>, edit tx: Tx, new: NewFlag) -> Created<Flag> {
  editions = Set.of(new.editions).keys()
  Created(row.required(tx.execute_one<Flag>("""
    insert into {access.editable_flags(maintainer)} (file, editions, reason)
    values ({new.file}, {editions}::text[], {new.reason})
    returning *
    """)))
}

// The flag and its report can still be read, but it no longer keeps an image from being cleared.
fn withdraw(maintainer: Staff<Text>, edit tx: Tx, id: Int) -> Flag {
  error.found(tx.execute_one<Flag>("""
    update {access.editable_flags(maintainer)} set withdrawn_at = coalesce(withdrawn_at, now())
    where id = {id}
    returning *
    """))
}

fn list_flags(_: SignedIn<Text>, paging: owned.Wanted<100>) -> Page<Flag> {
  db.page<Flag>(access.flags(), "id", paging.page())
}

fn show_flag(_: SignedIn<Text>, edit tx: Tx, id: Int) -> Flag { get(edit tx, id) }
