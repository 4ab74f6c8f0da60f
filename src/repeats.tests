// Rule 6: nothing counts twice, whether or not the request has an Idempotency-Key.
import keys
import sql
import tasks
import server/scenarios { TestClient, day, kill, start, wait }
import server/test_db
import ./scene { Team, add_modules, created, pisa, proposal, set_up_team, ship, with_server }

with scenarios
with Keys, keys.KeyChecks = scene.test_keys()

type Write = shipment | acceptance | amendment | approval | payment

// `status` is for the first time, and `code` for a repeat that no key explains.
data Sample { sender: TestClient, path: Text, body: Text, status: Int = 201, code: Text }

// Sets the scene for the write, and doesn't send it.
fn prepare(team: Team, write: Write) -> Sample {
  _ = add_modules(team)
  match write {
    :shipment => Sample {
      sender: team.pisa,
      path: "/batches",
      body: `{"component_id":1,"institute_id":1,"reference":"P1","units":4}`,
      code: "reference_taken",
    }
    :acceptance => Sample {
      sender: team.inspector,
      path: "/batches/{ship(team, pisa, "P1", 10)}/acceptances",
      body: `{"stage":"delivery","institute_id":1,"reference":"R1","passed":3}`,
      code: "reference_taken",
    }
    :amendment => Sample {
      sender: team.pisa,
      path: "/amendments",
      body: proposal("spares", pisa, [2, 2, 0]),
      code: "already_proposed",
    }
    :approval => {
      id = created(team.pisa.post("/amendments", proposal("spares", pisa, [2, 2, 0])))
      Sample {
        sender: team.board,
        path: "/amendments/{id}/approve",
        body: "",
        status: 200,
        code: "already_closed",
      }
    }
    :payment => Sample {
      sender: team.coordinator,
      path: "/agencies/1/payments",
      body: `{"reference":"1","amount":100,"paid_on":"2027-03-01"}`,
      code: "reference_taken",
    }
  }
}

fn Sample.send(self, key: Str? = none) -> scenarios.Reply {
  sender = if key is some(text) { @sender.with_header("Idempotency-Key", text) } else { @sender }
  sender.post(@path, @body)
}

fn expect_counted_once(write: Write) {
  (query, once): (Sql, Str) = match write {
    :shipment => ("select sum(units) from batch", "4")
    :acceptance => ("select sum(credited) from share", "3")
    :amendment => ("select count(*) from amendment", "1")
    :approval => ("select sum(promised) from share", "34")
    :payment => ("select sum(amount) from payment", "100.00")
  }

  expect test_db.rows(query)[0][0] == once
}

test "a repeat with the same key gets the first reply, and any other repeat is refused" {
  write = each(Write.all)
  with_server(() => {
    sample = prepare(set_up_team(), write)
    first = sample.send("key 1")
    expect first.status() == sample.status

    kill()
    start([])
    again = sample.send("key 1")
    expect again.status() == sample.status and again.body == first.body
    expect sample.send("key 2").text_at("code") == sample.code
    expect sample.send().text_at("code") == sample.code

    // A key only lasts for a day.
    kill()
    wait(day * 2)
    start([])
    expect sample.send("key 1").text_at("code") == sample.code
    expect_counted_once(write)
  })
}

test "of repeats that arrive at once, one counts, and those with its key get its reply" {
  write = each(Write.all)
  key: Str? = each(none, "key 1")
  with_server(() => {
    sample = prepare(set_up_team(), write)
    statuses = tasks.map_index(3, _ => sample.send(key).status())
    others = if key is none { 409 } else { sample.status }
    expect statuses.sorted() == [sample.status, others, others]
    expect_counted_once(write)
  })
}

test "a write counts once if its reply is lost and it's sent again" {
  set_time_limit(5m)
  write = each(Write.all)
  with_server(() => {
    sample = prepare(set_up_team(), write)
    _ = simulate(only: [:lost_reply], () => sample.send("key 1"))
    expect sample.send("key 1").status() == sample.status
    expect_counted_once(write)
  })
}

test "a key can't be used for another request" {
  with_server(() => {
    sample = prepare(set_up_team(), :payment)
    expect sample.send("key 1").status() == 201
    other = Sample { ..copy sample, body: sample.body.replace(`"1"`, `"2"`) }
    expect other.send("key 1").text_at("code") == "key_reused"
    expect_counted_once(:payment)
  })
}

test "a payment counts once, even if its reference is pasted again with a space after it" {
  with_server(() => {
    sample = prepare(set_up_team(), :payment)
    expect sample.send().status() == 201
    _ = sample.sender.post(sample.path, sample.body.replace(`"1"`, `"1 "`))
    expect_counted_once(:payment)
  })
}

test "a payment counts once, even if its reference is typed again in lower case" {
  with_server(() => {
    sample = prepare(set_up_team(), :payment)
    for reference in [`"INV-1"`, `"inv-1"`] {
      _ = sample.sender.post(sample.path, sample.body.replace(`"1"`, reference))
    }

    expect_counted_once(:payment)
  })
}
