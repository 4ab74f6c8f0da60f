// Helpers for the tests that run the real server beside an empty database.
import json
import keys { FakeKeys }
import server/db { Schema }
import server/scenarios { Reply, TestClient, as_user }
import server/test_db
import ./database
import ./main

const admin_token: Str = "the admin's token for tests"

// The test database accepts any client, so its password is empty.
pub fn test_keys() -> FakeKeys {
  FakeKeys.with_keys([("DATABASE_URL", "".bytes), ("ADMIN_TOKEN", admin_token.bytes)])
}

pub fn with_server(scene: fn()) { test_db.run(main.main, database.Migrations.steps, scene) }

fn with_token(name: Str, token: Str) -> TestClient {
  as_user(name).with_header("authorization", "Bearer {token}")
}

pub fn admin() -> TestClient { with_token("admin", admin_token) }

pub fn created(reply: Reply) -> Int {
  expect reply.status() == 201
  reply.int_at("id")
}

pub fn sign_up(name: Str, role: Str, institute_id: Int? = none) -> TestClient {
  body = json.object().put("name", name).put("role", role).put("institute_id", institute_id)
  id = created(admin().post("/accounts", body.finish()))
  with_token(name, admin().post("/accounts/{id}/token", "").text_at("token"))
}

// Pisa is institute 1, and agency 1 funds it. Bonn is institute 2, and agency 2 funds it.
pub data Team {
  coordinator: TestClient,
  inspector: TestClient,
  board: TestClient,
  pisa: TestClient,
  bonn: TestClient,
}

pub const pisa = 1
pub const bonn = 2

pub fn set_up_team() -> Team {
  coordinator = sign_up("coordinator", "coordinator")
  _ = created(coordinator.post("/agencies", `{"name":"INFN","cash_pledge":500}`))
  _ = created(coordinator.post("/agencies", `{"name":"BMBF"}`))
  expect created(coordinator.post("/institutes", `{"name":"Pisa","agency_id":1}`)) == pisa
  expect created(coordinator.post("/institutes", `{"name":"Bonn","agency_id":2}`)) == bonn

  Team {
    coordinator,
    inspector: sign_up("inspector", "inspector"),
    board: sign_up("board", "board"),
    pisa: sign_up("pisa", "institute", pisa),
    bonn: sign_up("bonn", "institute", bonn),
  }
}
