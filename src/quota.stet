// Limits how much each account stores, since images are never deleted.
import error
import settings
import server/db { Tx }
import server/http { SignedIn }
import server/row
import ./access
import ./builds { Build }

pub data Quota { bytes: Int }

pub fn from_settings() -> Quota {
  megabytes = settings.int("QUOTA_MB", 1, 1 << 40) else 100_000
  Quota { bytes: megabytes << 20 }
}

// Locks the account's total until the commit, so submissions can't pass the quota together.
pub fn charge(edit tx: Tx, caller: SignedIn<Text>, build: Build) {
  used = row.required(tx.execute_one<Int>("""
    insert into {access.own_usage(caller)} (bytes) values ({stored_bytes(build)})
    on conflict (account_id) do update set bytes = usage.bytes + excluded.bytes
    returning bytes
    """))
  if used > settings.Given<Quota>.get().bytes {
    fail error.forbidden("This account has no room left for that image.", code: "over_quota")
  }
}

// Roughly what a row and its index entries take, apart from its paths or its JSON.
const row_bytes = 300

fn stored_bytes(build: Build) -> Int {
  var bytes = row_bytes * (1 + build.depth + build.built_from.size)
  for layer in build.submitted { bytes += row_bytes + layer.size }
  for place, difference in build.differences {
    bytes += row_bytes + place.path.size + difference.trace.file.origin.path.size
  }

  bytes
}
