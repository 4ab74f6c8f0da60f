// These tests run the real server beside an empty database, on a simulated network and clock.
import keys { FakeKeys }
import tasks
import server/db { Schema }
import server/scenarios {
  Reply, TestClient, anonymous, as_user, becomes_true, day, kill, start, wait,
}
import server/test_db

with scenarios

const admin_token: Str = "the admin's token for tests"

// The test database accepts any client, so its password is empty.
with Keys, KeyChecks =
  FakeKeys.with_keys([("DATABASE_URL", "".bytes), ("ADMIN_TOKEN", admin_token.bytes)])

fn with_server(scene: fn()) { test_db.run(main, database.Migrations.steps, scene) }

fn with_token(name: Str, token: Str) -> TestClient {
  as_user(name).with_header("authorization", "Bearer {token}")
}

fn admin() -> TestClient { with_token("admin", admin_token) }

test "an agency's name is taken only once" {
  with_server(() => {
    body = `{"name":"INFN","cash_pledge":1000.50}`
    expect anonymous().post("/agencies", body).status() == 401
    expect admin().post("/agencies", body).body == `{"id":1,"name":"INFN","cash_pledge":1000.50}`
    expect admin().post("/agencies", body).text_at("code") == "name_taken"
    expect admin().post("/agencies", `{"name":"DOE","cash_pledge":-1}`).status() == 400
    expect admin().post("/agencies", `{"name":"DOE","cash_pledge":0.001}`).status() == 400
  })
}
