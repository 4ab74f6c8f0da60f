import keys
import server/scenarios { anonymous }
import ./scene { admin, set_up_team, sign_up, with_server }

with scenarios
with Keys, keys.KeyChecks = scene.test_keys()

test "only the admin hands out tokens, and one that's replaced or revoked stops working" {
  with_server(() => {
    (ann, bo) = (sign_up("ann", "coordinator"), sign_up("bo", "board"))
    expect ann.get("/agencies").status() == 200 and anonymous().get("/agencies").status() == 401
    expect ann.post("/accounts/3/token", "").status() == 403
    expect admin().post("/accounts/2/token", "").status() == 201
    expect ann.get("/agencies").status() == 401
    expect admin().delete("/accounts/3/token").status() == 204
    expect bo.get("/agencies").status() == 401
    expect admin().delete("/accounts/1/token").text_at("code") == "token_is_set"
    expect admin().get("/accounts").json_at("items.2") == `{"id":3,"name":"bo","role":"board"}`
  })
}

test "only an institute's account names an institute, which has to be a member" {
  with_server(() => {
    _ = set_up_team()
    for body in [
      `{"name":"x","role":"institute"}`,
      `{"name":"x","role":"institute","institute_id":0}`,
      `{"name":"x","role":"institute","institute_id":9}`,
      `{"name":"x","role":"inspector","institute_id":1}`,
    ] {
      expect admin().post("/accounts", body).status() == 400
    }
  })
}
