// Rule 6: nothing counts twice, whether or not the request has an Idempotency-Key.
import json
import keys
import sql
import tasks
import unicode
import server/scenarios { TestClient, day, kill, start, wait }
import server/test_db
import ./scene {
  Team, add_modules, created, deliver, pisa, proposal, set_up_team, ship, with_server,
}

with scenarios
with Keys, keys.KeyChecks = scene.test_keys()

type Write = shipment | acceptance | amendment | approval | payment | correction | restatement

// `status` is for the first time, and `code` for a repeat that no key explains.
data Sample { sender: TestClient, path: Text, body: Text, status: Int = 201, code: Text }

// Sets the scene for the write, and doesn't send it.
fn sample_of(team: Team, write: Write) -> Sample {
  _ = add_modules(team)
  match write {
    :shipment => Sample {
      sender: team.pisa,
      path: "/batches",
      body: `{"component_id":1,"institute_id":1,"reference":"P1","units":4}`,
      code: "reference_taken",
    }
    :acceptance => Sample {
      sender: team.inspector,
      path: "/batches/{ship(team, pisa, "P1", 10)}/acceptances",
      body: `{"stage":"delivery","institute_id":1,"reference":"R1","passed":3}`,
      code: "reference_taken",
    }
    :amendment => Sample {
      sender: team.pisa,
      path: "/amendments",
      body: proposal("spares", pisa, [2, 2, 0]),
      code: "already_proposed",
    }
    :approval => {
      id = created(team.pisa.post("/amendments", proposal("spares", pisa, [2, 2, 0])))
      Sample {
        sender: team.board,
        path: "/amendments/{id}/approve",
        body: "",
        status: 200,
        code: "already_closed",
      }
    }
    :payment => Sample {
      sender: team.coordinator,
      path: "/agencies/1/payments",
      body: `{"reference":"1","amount":100,"paid_on":"2027-03-01"}`,
      code: "reference_taken",
    }
    :correction => Sample {
      sender: team.pisa,
      path: "/corrections",
      body: scene.correction("shipment", ship(team, pisa, "P1", 4)),
      code: "already_proposed",
    }
    :restatement => {
      report = deliver(team, pisa, "P1", 10).report
      id = created(scene.propose_correction(team, "report", report, `{"passed":7}`))
      Sample {
        sender: team.board,
        path: "/corrections/{id}/approve",
        body: "",
        status: 200,
        code: "already_closed",
      }
    }
  }
}

fn Sample.send(self, key: Str? = none) -> scenarios.Reply {
  sender = if key is some(text) { @sender.with_header("Idempotency-Key", text) } else { @sender }
  sender.post(@path, @body)
}

fn expect_counted_once(write: Write) {
  (query, once): (Sql, Str) = match write {
    :shipment => ("select sum(units) from batch", "4")
    :acceptance => ("select sum(credited) from share", "3")
    :amendment => ("select count(*) from amendment", "1")
    :approval => ("select sum(promised) from share", "34")
    :payment => ("select sum(amount) from payment", "100.00")
    :correction => ("select count(*) from correction", "1")
    :restatement => ("select sum(units) from credit", "7")
  }

  expect test_db.rows(query)[0][0] == once
}

test "a repeat with the same key gets the first reply, and any other repeat is refused" {
  write = each(Write.all)
  with_server(() => {
    sample = sample_of(set_up_team(), write)
    first = sample.send("key 1")
    expect first.status() == sample.status

    kill()
    start([])
    again = sample.send("key 1")
    expect again.status() == sample.status and again.body == first.body
    expect sample.send("key 2").text_at("code") == sample.code
    expect sample.send().text_at("code") == sample.code

    // A key only lasts for a day.
    kill()
    wait(day * 2)
    start([])
    expect sample.send("key 1").text_at("code") == sample.code
    expect_counted_once(write)
  })
}

test "of repeats that arrive at once, one counts, and those with its key get its reply" {
  write = each(Write.all)
  key: Str? = each(none, "key 1")
  with_server(() => {
    sample = sample_of(set_up_team(), write)
    statuses = tasks.map_index(3, _ => sample.send(key).status())
    others = if key is none { 409 } else { sample.status }
    expect statuses.sorted() == [sample.status, others, others]
    expect_counted_once(write)
  })
}

test "a write counts once if its reply is lost and it's sent again" {
  set_time_limit(5m)
  write = each(Write.all)
  with_server(() => {
    sample = sample_of(set_up_team(), write)
    _ = simulate(only: [:lost_reply], () => sample.send("key 1"))
    expect sample.send("key 1").status() == sample.status
    expect_counted_once(write)
  })
}

test "a key can't be used for another request" {
  with_server(() => {
    sample = sample_of(set_up_team(), :payment)
    expect sample.send("key 1").status() == 201
    other = Sample { ..copy sample, body: sample.body.replace(`"1"`, `"2"`) }
    expect other.send("key 1").text_at("code") == "key_reused"
    expect_counted_once(:payment)
  })
}

test "a payment counts once, even if its reference is pasted again with a space after it" {
  with_server(() => {
    sample = sample_of(set_up_team(), :payment)
    expect sample.send().status() == 201
    _ = sample.sender.post(sample.path, sample.body.replace(`"1"`, `"1 "`))
    expect_counted_once(:payment)
  })
}

test "a payment counts once, even if its reference is typed again in lower case" {
  with_server(() => {
    sample = sample_of(set_up_team(), :payment)
    for reference in [`"INV-1"`, `"inv-1"`] {
      _ = sample.sender.post(sample.path, sample.body.replace(`"1"`, reference))
    }

    expect_counted_once(:payment)
  })
}

test "a retyped reference is refused, and is still free for another stage" {
  with_server(() => {
    team = scene.set_up_split_work(infn_cash: 500)
    payment = `{"reference":"INV-1","amount":100,"paid_on":"2027-03-01"}`
    _ = created(team.coordinator.post("/agencies/1/payments", payment))
    expect_taken(team.coordinator.post("/agencies/1/payments", payment.lower_ascii()))
    expect team.board.get("/balances").json_at("items.0.cash.paid") == "100.00"
    expect team.board.get("/agencies/1/payments").text_at("items.0.reference") == "INV-1"

    reports = "/batches/{created(scene.send_batch(team.pisa, pisa, "P1", 10))}/acceptances"
    expect_taken(scene.send_batch(team.pisa, pisa, "p1", 10))
    delivery = `{"stage":"delivery","institute_id":1,"reference":"R1","passed":3}`
    _ = created(team.inspector.post(reports, delivery))
    expect_taken(team.inspector.post(reports, delivery.lower_ascii()))
    expect team.board.get("/balances").json_at("items.0.in_kind.credited") == "90.00"
    testing = `{"stage":"testing","institute_id":2,"reference":"r1","passed":3}`
    _ = created(team.inspector.post(reports, testing))

    // Names are compared exactly.
    _ = created(team.coordinator.post("/agencies", `{"name":"infn"}`))
  })
}

fn expect_taken(reply: scenarios.Reply) { expect scene.conflict(reply) == "reference_taken" }

test "of a reference's spellings that arrive at once, one counts" {
  write: Write = each(:shipment, :acceptance, :payment)
  with_server(() => {
    sample = sample_of(set_up_team(), write)
    reference = json.parse(sample.body).at("reference").json()
    replies = tasks.map([`"AB"`, `"Ab"`, `"ab"`], spelling => {
      sample.sender.post(sample.path, sample.body.replace(reference, spelling))
    })

    expect replies.count(reply => reply.status() == 201) == 1
    for reply in replies.filter(reply => reply.status() != 201) { expect_taken(reply) }
    expect_counted_once(write)
  })
}

// Sends each reference as a shipment's, a report's and a payment's.
fn expect_each_saved_once(references: [Text]) {
  with_server(() => {
    team = set_up_team()
    _ = add_modules(team)
    batch = ship(team, pisa, "P1", 100)
    writes: List<(TestClient, Text, Text)> = [
      (team.pisa, "/batches", `{"component_id":1,"institute_id":1,"reference":NAME,"units":1}`),
      (
        team.inspector,
        "/batches/{batch}/acceptances",
        `{"stage":"delivery","institute_id":1,"reference":NAME,"passed":1}`,
      ),
      (
        team.coordinator,
        "/agencies/1/payments",
        `{"reference":NAME,"amount":1,"paid_on":"2027-03-01"}`,
      ),
    ]

    for (sender, path, body) in writes {
      var saved = List<Text>()
      for reference in references {
        reply = sender.post(path, body.replace("NAME", json.quote(reference)))
        if saved.any(earlier => earlier.equals_no_case_ascii(reference)) {
          expect_taken(reply)
        } else {
          expect reply.status() == 201
          saved.push(reference)
        }
      }

      var shown = List<Text>()
      for item in json.parse(team.board.get(path).body).at("items").items() {
        shown.push(item.at("reference").text())
      }

      expect shown.filter(reference => reference != "P1") == saved
    }
  })
}

// Beside plain letters, these have another case in Unicode, or are a bit apart in ASCII as a
// letter's cases are, or would match others in a pattern.
const letters = ["a", "A", "z", "Z", "i", "I", "é", "É", "ı", "İ", "@", "`", "_", "%"]

type Letter = Int where 0 <= it < letters.size
type Word = List<Letter> where 1 <= it.size <= 8

test "references are the same just when they differ only in the case of A to Z" (word: Word) {
  set_time_limit(5m)
  typed = word.map(letter => letters[letter]).join("")
  expect_each_saved_once([
    typed,
    typed.upper_ascii(),
    typed.lower_ascii(),
    unicode.upper(typed),
    unicode.lower(typed),
  ])
}

test "each letter from A to Z is the same in either case, and no other character is" {
  alphabet = "abcdefghijklmnopqrstuvwxyz"
  expect_each_saved_once([alphabet, alphabet.upper_ascii()] + letters.map(letter => "{letter}"))
}
