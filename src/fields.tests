import json
import keys
import unicode
import server/scenarios
import ./scene { add_modules, created, pisa, send_payment, set_up_team, ship, with_server }

with scenarios
with Keys, keys.KeyChecks = scene.test_keys()

// The first and last code point of each range that Unicode gives this category or property.
fn ranges_of(name: Str) -> List<Int> {
  unicode.property_ranges(name) else panic("Unicode has that")
}

// Controls, line breaks, what's ignored in drawing, and the other characters that draw nothing.
fn hidden_ranges() -> List<Int> {
  ["Cc", "Zl", "Zp", "Default_Ignorable_Code_Point"].flat_map(name => ranges_of(name))
    + [0x2800, 0x2800, 0xfff9, 0xfffc, 0x13430, 0x1343f, 0x1d159, 0x1d159]
}

fn as_text(code: Int) -> Text { "{Char.of(u32(code)) else panic("that's no surrogate")}" }

// What copying from a spreadsheet, a mail or a file's first line can leave around a word.
const unseen: List<Text> = [" ", "\t", "\n", "\r\n", "\u{a0}", "\u{200b}", "\u{200e}", "\u{feff}"]

test "nothing is added twice because of unseen characters in a reference, or around a name" {
  hidden = hidden_ranges().map(code => as_text(code))
  spaces = ranges_of("Zs").map(code => as_text(code))
  with_server(() => {
    team = set_up_team()
    _ = add_modules(team)
    batch = ship(team, pisa, "P1", 100)
    writes: List<(Text, Text)> = [
      ("/agencies", `{"name":NAME,"cash_pledge":1}`),
      ("/institutes", `{"name":NAME,"agency_id":1}`),
      ("/assemblies", `{"name":NAME}`),
      ("/components", scene.modules_body(scene.all_by_pisa).replace(`"Module"`, "NAME")),
      ("/batches", `{"component_id":1,"institute_id":1,"reference":NAME,"units":1}`),
      (
        "/batches/{batch}/acceptances",
        `{"stage":"delivery","institute_id":1,"reference":NAME,"passed":1}`,
      ),
      ("/agencies/1/payments", `{"reference":NAME,"amount":1,"paid_on":"2027-03-01"}`),
    ]

    name = "Liège 7/B"
    var wrong = List<Text>()
    for (path, body) in writes {
      var cases: List<(Text, Int)> = [(name, 201), ("Liège\u{a0}7/B", 201)]
      for extra in unseen + hidden + spaces {
        cases += [("{extra}{name}", 400), ("{name}{extra}", 400)]
      }

      // Postgres can't store a NUL, even inside a name.
      for extra in Set.of(hidden) {
        is_allowed = not body.contains("reference") and extra != "\u{0}"
        cases.push(("Liège 7{extra}/B", if is_allowed { 201 } else { 400 }))
      }

      sender = if path.ends_with("acceptances") { team.inspector } else { team.coordinator }
      for (text, status) in cases {
        reply = sender.post(path, body.replace("NAME", json.quote(text)))
        if reply.status() != status { wrong.push_unique(path) }
      }
    }

    expect wrong == []
  })
}

test "every character that isn't hidden is allowed inside a reference" {
  var expected = Set<Int>()
  for range in hidden_ranges().chunks(2) {
    for code in range[0]..=range[1] { expected.add(code) }
  }

  for code in 0..=0x10ffff {
    c = Char.of(u32(code)) else continue
    expect (code, Reference.of("A{c}1") is none) == (code, expected.has(code))
  }
}

test "a reference with a hidden character anywhere doesn't count again" {
  with_server(() => {
    team = scene.set_up_split_work(infn_cash: 500)
    _ = created(send_payment(team, "INV-1", 100))
    for reference in [
      "INV-1\u{1d}",
      "\u{2}INV-1",
      "INV-1\u{7f}",
      "INV-1\u{96}",
      "INV-\u{200b}1",
      "INV\u{ad}-1",
      "INV-\t1",
    ] {
      expect (reference, send_payment(team, reference, 100).status()) == (reference, 400)
    }

    _ = created(send_payment(team, "Überweisung 7", 100))
    expect team.board.get("/balances").json_at("items.0.cash.paid") == "200.00"

    reports = "/batches/{ship(team, pisa, "P1", 10)}/acceptances"
    expect scene.send_batch(team.pisa, pisa, "P\u{ad}1", 10).status() == 400
    verdict = `{"stage":"delivery","institute_id":1,"reference":"R1","passed":3}`
    _ = created(team.inspector.post(reports, verdict))
    expect team.inspector.post(reports, verdict.replace("R1", `R1\u001d`)).status() == 400
    expect team.board.get("/balances").json_at("items.0.in_kind.credited") == "90.00"

    expect team.coordinator.post("/agencies", `{"name":"INFN\u001d"}`).status() == 400
    _ = created(team.coordinator.post("/agencies", `{"name":"IP\u200cM"}`))
  })
}
