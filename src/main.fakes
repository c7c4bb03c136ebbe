// What a file gets by saying `with main`: a simulated network and clock, and the server's secrets.
import keys { FakeKeys }
import server/scenarios
import ./client { admin_token }

with scenarios

// The test database accepts any client, so its password is empty.
with Keys, KeyChecks =
  FakeKeys.with_keys([("DATABASE_URL", "".bytes), ("ADMIN_TOKEN", admin_token.bytes)])
