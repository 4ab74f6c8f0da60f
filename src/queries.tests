import keys
import server/scenarios { Reply }
import ./scene { Team, bonn, created, judge, pisa, set_up_team, ship, with_server }

with scenarios
with Keys, keys.KeyChecks = scene.test_keys()

// Pisa delivers ten, and Bonn's test passes them.
fn set_up() -> Team {
  team = set_up_team()
  _ = scene.add_modules(team, scene.delivered_by_pisa)
  batch = ship(team, pisa, "P1", 10)
  _ = created(judge(team, batch, "delivery", pisa, 10))
  _ = created(judge(team, batch, "testing", bonn, 10))
  team
}

fn refuses(reply: Reply, parameter: Str) -> Bool {
  reply.status() == 400
    and reply.text_at("field") == parameter
    and reply.text_at("error").contains(parameter)
}

test "a mistyped or empty filter is refused, and doesn't give everyone's figures" {
  with_server(() => {
    team = set_up()
    for path in ["/credits?institute_id=1", "/credits?institute_id=1&limit=1"] {
      expect team.board.get(path).int_at("items.size") == 1
    }

    for (path, parameter) in [
      ("/credits?institute=1", "institute"),
      ("/credits?institute_id=", "institute_id"),
      ("/balances?agency_id=1", "agency_id"),
      ("/balances/total?as_of=2026-01-01", "as_of"),
      ("/corrections?entry_id=1", "entry_id"),
      ("/components/1?x=1", "x"),
      ("/assemblies/1/hold-ups?stages=delivery", "stages"),
    ] {
      expect refuses(team.board.get(path), parameter)
    }

    expect scenarios.anonymous().get("/credits?institute=1").status() == 401
    expect team.board.get("/assemblies/1/hold-ups?stage=delivery").int_at("items.size") == 0
    expect scenarios.anonymous().get("/healthz?x=1").status() == 200
  })
}
