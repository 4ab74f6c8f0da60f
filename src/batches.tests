import keys
import server/scenarios
import ./scene { add_modules, bonn, pisa, send_batch, set_up_team, with_server }

with scenarios
with Keys, keys.KeyChecks = scene.test_keys()

test "an institute records its own shipments, each once" {
  with_server(() => {
    team = set_up_team()
    _ = add_modules(team)
    expect send_batch(team.pisa, pisa, "P1", 4).int_at("stock.in_transit") == 4
    expect send_batch(team.pisa, pisa, "P1", 4).text_at("code") == "reference_taken"
    expect send_batch(team.pisa, pisa, "P2", 0).status() == 400
    expect send_batch(team.bonn, pisa, "P2", 4).status() == 403
    expect send_batch(team.inspector, pisa, "P2", 4).status() == 403
    expect send_batch(team.bonn, bonn, "B1", 4).text_at("code") == "no_pledge"
    expect team.bonn.get("/batches/1").text_at("reference") == "P1"
  })
}

test "the coordinator records shipments for any institute, and for the laboratory" {
  with_server(() => {
    team = set_up_team()
    _ = add_modules(team)
    expect send_batch(team.coordinator, pisa, "1", 4).status() == 201
    expect send_batch(team.coordinator, laboratory_id, "1", 2).status() == 201
    expect send_batch(team.pisa, laboratory_id, "2", 2).status() == 403
    expect team.board.get("/batches?component_id=1").int_at("items.size") == 2
    expect team.board.get("/batches?institute_id=0").int_at("items.size") == 1
  })
}
