import keys
import server/scenarios { anonymous, becomes_true, set_peer }
import ./scene { set_up_team, with_server }

with scenarios
with Keys, keys.KeyChecks = scene.test_keys()

fn health() -> Int { anonymous().get("/healthz").status() }

test "the server isn't ready while the database is down, and is again once it's back" {
  with_server(() => {
    team = set_up_team()
    expect health() == 200
    set_peer("sql", :down)
    expect becomes_true(10s, () => health() == 503)
    set_peer("sql", :ok)
    expect becomes_true(10s, () => health() == 200)
    expect team.board.get("/balances").status() == 200
  })
}
