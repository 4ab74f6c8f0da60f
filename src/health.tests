import keys
import tasks
import server/scenarios { anonymous, becomes_true, set_peer }
import ./scene { set_up_team, with_server }

with scenarios
with Keys, keys.KeyChecks = scene.test_keys()

fn health() -> Int { anonymous().get("/healthz").status() }

test "the server isn't ready while the database is down, and is again once it's back" {
  with_server(() => {
    team = set_up_team()
    expect health() == 200
    set_peer("sql", :down)
    expect becomes_true(10s, () => health() == 503)
    set_peer("sql", :ok)
    expect becomes_true(10s, () => health() == 200)
    expect team.board.get("/balances").status() == 200
  })
}

test "within ten seconds of any outage's start or end, /healthz says whether the server can answer" {
  outage: scenarios.PeerResponse = each(:down, :drop, :stall)
  length = each(0s, 40s)
  is_busy = each(false, true)
  with_server(() => {
    team = set_up_team()
    for _ in 0..2 {
      set_peer("sql", outage)

      // More callers than there are connections, all waiting for the database.
      _ = tasks.map_index(if is_busy { 21 } else { 1 }, caller => {
        if caller > 0 {
          _ = team.board.get("/balances")
          return
        }

        expect_soon(() => health() == 503)
        scenarios.wait(length)
        expect_soon(() => health() == 503)
        set_peer("sql", :ok)
        expect_soon(() => health() == 200 and team.board.get("/balances").status() == 200)
      })
    }
  })
}

// Unlike `becomes_true`, this counts the time that the last reply took.
fn expect_soon(is_so: fn() -> Bool) {
  start = Clock.monotonic()
  expect becomes_true(10s, is_so)
  expect Clock.monotonic() - start <= 10s
}
