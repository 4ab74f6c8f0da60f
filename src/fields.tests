import json
import keys
import server/scenarios
import ./scene { add_modules, created, pisa, set_up_team, ship, with_server }

with scenarios
with Keys, keys.KeyChecks = scene.test_keys()

// What copying from a spreadsheet, a mail or a file's first line can leave around a word.
const unseen: List<Text> = [" ", "\t", "\n", "\r\n", "\u{a0}", "\u{200b}", "\u{200e}", "\u{feff}"]

test "nothing is added twice because of unseen characters around its name or reference" {
  with_server(() => {
    team = set_up_team()
    _ = add_modules(team)
    batch = ship(team, pisa, "P1", 100)
    writes: List<(Text, Text)> = [
      ("/agencies", `{"name":NAME,"cash_pledge":1}`),
      ("/institutes", `{"name":NAME,"agency_id":1}`),
      ("/assemblies", `{"name":NAME}`),
      ("/components", scene.modules_body(scene.all_by_pisa).replace(`"Module"`, "NAME")),
      ("/batches", `{"component_id":1,"institute_id":1,"reference":NAME,"units":1}`),
      (
        "/batches/{batch}/acceptances",
        `{"stage":"delivery","institute_id":1,"reference":NAME,"passed":1}`,
      ),
      ("/agencies/1/payments", `{"reference":NAME,"amount":1,"paid_on":"2027-03-01"}`),
    ]

    name = "Liège 7/B"
    var doubled = List<Text>()
    for (path, body) in writes {
      sender = if path.ends_with("acceptances") { team.inspector } else { team.coordinator }
      _ = created(sender.post(path, body.replace("NAME", json.quote(name))))
      for extra in unseen {
        for padded in ["{extra}{name}", "{name}{extra}"] {
          reply = sender.post(path, body.replace("NAME", json.quote(padded)))
          if reply.status() != 400 { doubled.push_unique(path) }
        }
      }
    }

    expect doubled == []
  })
}
