// These tests run the real server beside an empty database, on a simulated network and clock. The
// clock starts on 2027-03-01, just after 06:00 in Buenos Aires.
import keys { FakeKeys }
import server/db { Schema }
import server/scenarios { Reply, TestClient, anonymous, as_user }
import server/test_db

with scenarios

const owner_token: Str = "the owner's token for tests"

// The test database accepts any client, so its password is empty.
with Keys, KeyChecks =
  FakeKeys.with_keys([("DATABASE_URL", "".bytes), ("OWNER_TOKEN", owner_token.bytes)])

fn with_server(scene: fn()) { test_db.run(main, database.Migrations.steps, scene) }

fn with_token(name: Str, token: Str) -> TestClient {
  as_user(name).with_header("authorization", "Bearer {token}")
}

fn owner() -> TestClient { with_token("owner", owner_token) }

// ## The menu

test "a section needs a name of its own" {
  with_server(() => {
    expect anonymous().post("/sections", `{"name":"Parrilla"}`).status() == 401
    expect owner().post("/sections", `{"name":"Parrilla"}`).body == `{"id":1,"name":"Parrilla"}`
    expect owner().post("/sections", `{"name":"parrilla "}`).status() == 409
    expect owner().post("/sections", `{"name":" "}`).status() == 400
  })
}
