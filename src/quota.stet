// Limits how much each account stores, since images are never deleted.
import error
import settings
import server/db { Tx }
import server/http { SignedIn }
import server/row
import ./access
import ./new_images { PreparedImage }

pub data Quota { bytes: Int }

pub fn from_settings() -> Quota {
  megabytes = settings.int("QUOTA_MB", 1, 1 << 40) else 100_000
  Quota { bytes: megabytes << 20 }
}

// Locks the account's total until the commit, so submissions can't pass the quota together.
pub fn charge(edit tx: Tx, caller: SignedIn<Text>, image: PreparedImage, has_key: Bool) {
  used = row.required(tx.execute_one<Int>("""
    insert into {access.own_usage(caller)} (bytes) values ({price_of(image, has_key)})
    on conflict (account_id) do update set bytes = usage.bytes + excluded.bytes
    returning bytes
    """))
  if used > settings.Given<Quota>.get().bytes {
    fail error.forbidden("This account has no room left for that image.", code: "over_quota")
  }
}

// ## What an image is charged

// Pages are seldom as empty as `most_bytes` allows for, so this is nearer to what's really stored.
// The database then grows by at most half as much again.
fn price_of(image: PreparedImage, has_key: Bool) -> Int { most_bytes(image, has_key) * 2 / 3 }

// What a row and its index entries may take, apart from its paths, its name or its JSON. A file's
// row has a digest, which two indexes repeat.
const row_bytes = 450
const file_row_bytes = 500

// An idempotency key is kept for a day, with the reply, which repeats the name.
const key_bytes = 1200

fn most_bytes(image: PreparedImage, has_key: Bool) -> Int {
  var bytes = row_bytes * (1 + image.depth + image.built_from.size) + indexed_bytes(image.name)
  if has_key { bytes += key_bytes + image.name.size }
  for layer in image.submitted { bytes += row_bytes + layer.size }
  for place, difference in image.differences {
    bytes += file_row_bytes + indexed_bytes(place.path) + difference.trace.file.origin.path.size
  }

  bytes
}

// Such a text is in its row, and in a page of an index that may be only half full. Few long keys
// fit in a page, so those waste more of it, and fill the index's upper levels too.
fn indexed_bytes(text: Str) -> Int { 3 * text.size + 2 * max(text.size - 60, 0) }
