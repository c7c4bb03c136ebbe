// Who is calling, and which rows they may reach. A statement takes each table from one of these
// functions, so a handler can't forget a rule.

import json { Json }
import keys
import sql { Row }
import server/auth
import server/http { SignedIn, Staff }
import server/row_ids { Id }
import server/tables

// ## Callers

// In order of rank, since the library knows a role by its number. Maintainers are its `Staff`.
pub type Role = team | maintainer
pub Role is Json
pub Role is Row

// The first migration adds this account, which is a maintainer's.
pub const admin_id = 1

data TokenOwner is Row { id: Int, role: Role }

// The admin's token is a setting. Every other is stored, as its hash.
pub fn sign_in(request: http.SignInRequest, admin_token: keys.Key) -> auth.SignIn<Text> {
  proof = auth.verify_key("ADMIN_TOKEN", request.bearer(), admin_token) catch e {
    return auth.key_unavailable(e)
  }

  if proof is not none {
    return auth.by_proof_lookup(proof, _ => :found("{admin_id}", Int(Role.maintainer)))
  }

  auth.by_hash(request.bearer(), hash => {
    owner = Accounts.whole().find_by_token<TokenOwner>("token_hash", hash) else return :unknown
    :found("{owner.id}", Int(owner.role))
  })
}

pub fn account_id(caller: SignedIn<Text>) -> Int {
  caller.id.to_int() else panic("sign_in names each caller by their account's id")
}

// ## Accounts

pub type Accounts {}
pub data Account is Json, Row { id: Id<Accounts>, name: Text, role: Role }

Accounts is tables.Unowned {
  name = "account"
  Public = Account
}

pub Accounts is row_ids.Table {
  Key = Int
  fn column() -> row_ids.Column { Accounts.whole().ids_in("id") }
}

pub fn accounts() -> sql.Rows<Account> { Accounts.readable() }

pub fn editable_accounts(maintainer: Staff<Text>) -> sql.Writable<Accounts, sql.Everyone> {
  Accounts.whole().for_staff(maintainer)
}

// How much each account has stored.
pub type Usage {}

Usage is tables.OfMember {
  name = "usage"
  member_column = "account_id"
}

pub fn own_usage(caller: SignedIn<Text>) -> sql.Writable<Usage> { Usage.writable(caller.owner()) }

// ## Images
// Every account may read every image. These tables are only ever added to, by a submission.

pub type Images {}

Images is tables.Shared {
  name = "image"
  fixed = ["id", "owner_id", "name", "parent_id", "layers", "depth", "submitted_at"]
}

pub Images is row_ids.Table {
  Key = Int
  fn column() -> row_ids.Column { Images.whole().ids_in("id") }
}

pub fn images() -> sql.Rows<Images> { Images.rows().read_only() }

pub fn own_images(caller: SignedIn<Text>) -> sql.Writable<Images, sql.Everyone> {
  Images.rows().restrict_to("owner_id = {account_id(caller)}")
}

pub fn images_of(caller: SignedIn<Text>) -> sql.Rows<Images> { own_images(caller).read_only() }

pub type Layers {}

Layers is tables.Shared {
  name = "layer"
  fixed = ["image_id", "number", "submitted"]
}

pub fn layers() -> sql.Rows<Layers> { Layers.rows().read_only() }

pub fn new_layers() -> sql.Writable<Layers, sql.Everyone> { Layers.rows() }

// Pairs each image with itself, its parent, its parent's parent, and so on.
pub type Lineage {}

Lineage is tables.Shared {
  name = "lineage"
  fixed = ["image_id", "ancestor_id"]
}

pub fn lineage() -> sql.Rows<Lineage> { Lineage.rows().read_only() }

pub fn new_lineage() -> sql.Writable<Lineage, sql.Everyone> { Lineage.rows() }

// Pairs each image with those that it's built from directly: its parent, and those it copies from.
pub type Dependencies {}

Dependencies is tables.Shared {
  name = "dependency"
  fixed = ["image_id", "source_id"]
}

pub fn dependencies() -> sql.Rows<Dependencies> { Dependencies.rows().read_only() }

pub fn new_dependencies() -> sql.Writable<Dependencies, sql.Everyone> { Dependencies.rows() }

pub type Traces {}

Traces is tables.Shared {
  name = "trace"
  fixed = [
    "image_id", "path", "edition", "fate", "was", "origin_image", "origin_layer", "origin_path",
    "placed_image", "placed_layer",
  ]
}

pub fn traces() -> sql.Rows<Traces> { Traces.rows().read_only() }

pub fn new_traces() -> sql.Writable<Traces, sql.Everyone> { Traces.rows() }

// ## Retirements

// The builds through which names have been retired. A row only counts while its build is the
// newest.
pub type Retirements {}

Retirements is tables.Shared {
  name = "retirement"
  fixed = ["image_id"]
}

pub fn retirements() -> sql.Rows<Retirements> { Retirements.rows().read_only() }

pub fn own_retirements(caller: SignedIn<Text>) -> sql.Writable<Retirements, sql.Everyone> {
  Retirements.rows().restrict_to("image_id in (select image.id from {images_of(caller)})")
}

// ## Flags

pub type Flags {}

pub data Flag is Json, Row {
  id: Id<Flags>,
  file: Text,
  editions: List<Text>,
  reason: Text,
  raised_at: Moment,
  withdrawn_at: Moment?,
}

Flags is tables.Unowned {
  name = "flag"
  Public = Flag
  fixed = ["file", "editions", "reason", "raised_at"]
}

pub Flags is row_ids.Table {
  Key = Int
  fn column() -> row_ids.Column { Flags.whole().ids_in("id") }
}

pub fn flags() -> sql.Rows<Flag> { Flags.readable() }

pub fn editable_flags(maintainer: Staff<Text>) -> sql.Writable<Flags, sql.Everyone> {
  Flags.whole().for_staff(maintainer)
}
