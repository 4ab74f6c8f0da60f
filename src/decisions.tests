import keys
import server/scenarios
import ./scene {
  conflict, correction, created, pisa, proposal, set_up_split_work, ship, sign_up, with_server,
}

with scenarios
with Keys, keys.KeyChecks = scene.test_keys()

test "only someone who could have withdrawn an amendment or a correction is told that it's closed" {
  with_server(() => {
    team = set_up_split_work()
    colleague = sign_up("colleague", "institute", pisa)
    batch = ship(team, pisa, "P1", 10)
    for (noun, body) in [
      ("amendment", proposal("spares", pisa, [2, 0, 0])),
      ("correction", correction("shipment", batch, `{"units":9}`)),
    ] {
      path = "/{noun}s/{created(team.pisa.post("/{noun}s", body))}"
      expect team.board.post("{path}/approve", "").status() == 200
      for other in [colleague, team.bonn] {
        refused = other.post("{path}/withdraw", "")
        expect refused.status() == 403 and refused.contains(" {noun}.")
      }

      for closer in [team.pisa, team.coordinator] {
        refused = closer.post("{path}/withdraw", "")
        expect conflict(refused) == "already_closed"
        expect refused.text_at("error") == "That {noun} is already approved."
      }

      expect team.pisa.post("/{noun}s/99/withdraw", "").status() == 404
    }
  })
}
