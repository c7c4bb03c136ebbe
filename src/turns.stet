// Submissions take turns. However short its request, one may load a whole image into memory, and
// keep a database connection for seconds. So a crowd of them would leave nothing for other callers.
import error
import server/slots

// This is half of the usual number of connections.
const max_at_once = 8

// An account's images are saved one at a time, so this lets it work out the next meanwhile.
const max_per_account = 2

pub const max_wait = 3m

// Runs `work` in the signed-in account's turn. Fails with 503 if that doesn't come in time.
pub fn in_turn<R>(work: fn() -> R fails error.Error) -> R {
  slots.run_when_free(
    "submissions",
    () => max_at_once,
    max_wait,
    max_per_tenant: max_per_account,
    work,
  ) else fail error.with_retry_after(error.unavailable("its turn didn't come", code: "busy"), 30s)
}
