import keys
import server/scenarios { Reply, day, kill, start, wait }
import ./scene {
  Team, add_modules, agree, bonn, created, judge, pisa, proposal, set_up_team, ship, with_server,
}

with scenarios
with Keys, keys.KeyChecks = scene.test_keys()

fn short_at(team: Team, stage: Str) -> Reply {
  team.board.get("/assemblies/1/hold-ups?stage={stage}")
}

test "missing deliveries are shown with whoever owes them, until the units are there" {
  with_server(() => {
    team = set_up_team()
    _ = add_modules(team)
    batch = ship(team, pisa, "P1", 5)
    _ = judge(team, batch, "delivery", pisa, 4)
    _ = judge(team, batch, "testing", pisa, 3, rejected: 1)
    for body in [
      proposal("transfer", pisa, [3, 3, 3], to: bonn),
      proposal("cash", pisa, [2, 2, 2]),
    ] {
      _ = agree(team, body)
    }

    shown = short_at(team, "delivery")
    expect shown.int_at("items.0.stock.in_transit") == 1
    expect shown.int_at("items.0.shortfalls.0.missing") == 7
    expect [0, 1, 2].map(at => shown.json_at("items.0.shortfalls.0.awaited_from.{at}")) == [
      `{"institute_id":0,"unfinished":2,"replacements":0}`,
      `{"institute_id":1,"unfinished":1,"replacements":1}`,
      `{"institute_id":2,"unfinished":3,"replacements":0}`,
    ]

    // Pisa and the laboratory still owe theirs, but Bonn's spares fill the gap.
    spares = ship(team, bonn, "B1", 7)
    _ = judge(team, spares, "delivery", bonn, 7)
    expect short_at(team, "delivery").int_at("items.size") == 0
    expect short_at(team, "testing").text_at("items.0.shortfalls.0.stage") == "testing"

    _ = judge(team, spares, "testing", bonn, 7)
    _ = judge(team, spares, "installation", bonn, 7)
    expect team.board.get("/assemblies/1/hold-ups").int_at("items.0.shortfalls.0.missing") == 3
    _ = judge(team, batch, "installation", pisa, 3)
    expect team.board.get("/assemblies/1/hold-ups").int_at("items.size") == 0
    expect team.board.get("/assemblies/2/hold-ups").status() == 404
  })
}

// The clock starts on 2027-03-01. Time passes quickest while the server is off.
test "a delivery is overdue from the day after it's due, and the earliest comes first" {
  with_server(() => {
    team = set_up_team()
    _ = add_modules(team)
    earlier =
      scene.modules_body(scene.all_by_pisa).replace("Module", "Cable").replace("03-10", "03-09")
    _ = created(team.coordinator.post("/components", earlier))
    kill()
    wait(day * 9)
    start([])

    shown = short_at(team, "delivery")
    expect shown.text_at("items.0.name") == "Cable"
      and shown.json_at("items.0.is_overdue") == "true"
    expect shown.json_at("items.1.is_overdue") == "false"
    first = team.board.get("/assemblies/1/hold-ups?limit=1")
    second = team.board.get("/assemblies/1/hold-ups?after={first.text_at("next")}")
    expect second.int_at("items.size") == 1 and second.text_at("items.0.name") == "Module"
  })
}
