import json
import keys
import server/scenarios
import ./scene { add_modules, created, pisa, send_payment, set_up_team, ship, with_server }

with scenarios
with Keys, keys.KeyChecks = scene.test_keys()

// What copying from a spreadsheet, a mail or a file's first line can leave around a word.
const unseen: List<Text> = [" ", "\t", "\n", "\r\n", "\u{a0}", "\u{200b}", "\u{200e}", "\u{feff}"]

test "nothing is added twice because of unseen characters around its name or reference" {
  with_server(() => {
    team = set_up_team()
    _ = add_modules(team)
    batch = ship(team, pisa, "P1", 100)
    writes: List<(Text, Text)> = [
      ("/agencies", `{"name":NAME,"cash_pledge":1}`),
      ("/institutes", `{"name":NAME,"agency_id":1}`),
      ("/assemblies", `{"name":NAME}`),
      ("/components", scene.modules_body(scene.all_by_pisa).replace(`"Module"`, "NAME")),
      ("/batches", `{"component_id":1,"institute_id":1,"reference":NAME,"units":1}`),
      (
        "/batches/{batch}/acceptances",
        `{"stage":"delivery","institute_id":1,"reference":NAME,"passed":1}`,
      ),
      ("/agencies/1/payments", `{"reference":NAME,"amount":1,"paid_on":"2027-03-01"}`),
    ]

    name = "Liège 7/B"
    var doubled = List<Text>()
    for (path, body) in writes {
      sender = if path.ends_with("acceptances") { team.inspector } else { team.coordinator }
      _ = created(sender.post(path, body.replace("NAME", json.quote(name))))
      for extra in unseen {
        for padded in ["{extra}{name}", "{name}{extra}"] {
          reply = sender.post(path, body.replace("NAME", json.quote(padded)))
          if reply.status() != 400 { doubled.push_unique(path) }
        }
      }
    }

    expect doubled == []
  })
}

test "a reference with a hidden character anywhere doesn't count again" {
  with_server(() => {
    team = set_up_team()
    _ = add_modules(team, scene.delivered_by_pisa)
    _ = created(send_payment(team, "INV-1", 100))
    for reference in [
      "INV-1\u{1d}",
      "\u{2}INV-1",
      "INV-1\u{7f}",
      "INV-1\u{96}",
      "INV-\u{200b}1",
      "INV\u{ad}-1",
      "INV-\t1",
    ] {
      expect (reference, send_payment(team, reference, 100).status()) == (reference, 400)
    }

    _ = created(send_payment(team, "Überweisung 7", 100))
    expect team.board.get("/balances").json_at("items.0.cash.paid") == "200.00"

    reports = "/batches/{ship(team, pisa, "P1", 10)}/acceptances"
    expect scene.send_batch(team.pisa, pisa, "P\u{ad}1", 10).status() == 400
    verdict = `{"stage":"delivery","institute_id":1,"reference":"R1","passed":3}`
    _ = created(team.inspector.post(reports, verdict))
    expect team.inspector.post(reports, verdict.replace("R1", `R1\u001d`)).status() == 400
    expect team.board.get("/balances").json_at("items.0.in_kind.credited") == "90.00"

    expect team.coordinator.post("/agencies", `{"name":"INFN\u001d"}`).status() == 400
    _ = created(team.coordinator.post("/agencies", `{"name":"IP\u200cM"}`))
  })
}
