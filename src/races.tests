// Writes to one component take turns, whichever of them meet. A deadlock is retried, so it seldom
// shows in a reply, but it stalls every writer for a second.
import keys
import tasks
import server/scenarios { checkpoint }
import ./scene {
  Team, add_modules, agree, bonn, created, deliver, decide, judge, pisa, proposal, set_up_team,
  ship, with_server,
}

with scenarios
with Keys, keys.KeyChecks = scene.test_keys()

type ComponentWrite =
  | shipment
  | delivery
  | failed_test
  | failed_installation
  | transfer_to_bonn
  | transfer_to_pisa
  | cancellation
  | proposal
  | payment
  | due_date
  | corrected_test
  | void_shipment
  | correction

fn ComponentWrite.status(self) -> Int {
  match self {
    :transfer_to_bonn | :transfer_to_pisa | :cancellation => 200
    :due_date | :corrected_test | :void_shipment => 200
    else => 201
  }
}

// A few units of each stage, which differ for each number, so that no amendment repeats another.
fn units_for(number: Int) -> [Int; 3] { [1 + number % 5, 1 + number / 5 % 5, 1 + number / 25] }

// Returns the id of the entry, amendment or correction that the write needs, if any. `number` is
// unique.
fn prepare(team: Team, write: ComponentWrite, number: Int) -> Int {
  match write {
    :delivery | :failed_test | :failed_installation => {
      batch = ship(team, pisa, "{number}", 3)
      if write != :delivery { _ = created(judge(team, batch, "delivery", pisa, 3)) }
      if write == :failed_installation {
        _ = created(judge(team, batch, "testing", bonn, 2))
        _ = created(judge(team, batch, "testing", pisa, 1))
      }

      batch
    }
    :transfer_to_bonn | :transfer_to_pisa => {
      (from, to) = if write == :transfer_to_bonn { (pisa, bonn) } else { (bonn, pisa) }
      created(team.pisa.post("/amendments", proposal("transfer", from, units_for(number), to)))
    }
    :cancellation => {
      _ = agree(team, proposal("spares", pisa, units_for(number)))
      created(team.pisa.post("/amendments", proposal("cancel_spares", pisa, units_for(number))))
    }
    :corrected_test => {
      batch = prepare(team, :failed_test, number)
      report = created(judge(team, batch, "testing", bonn, 3))
      to = `{"passed":1,"rejected":2,"institute_id":1}`
      created(scene.propose_correction(team, "report", report, to))
    }
    :void_shipment =>
      created(scene.propose_correction(team, "shipment", ship(team, pisa, "{number}", 3)))
    :correction => deliver(team, pisa, "{number}", 3).report
    :shipment | :proposal | :payment | :due_date => 0
  }
}

fn send(team: Team, write: ComponentWrite, number: Int, id: Int) -> scenarios.Reply {
  match write {
    :shipment => scene.send_batch(team.pisa, pisa, "{number}", 1)
    :delivery => judge(team, id, "delivery", pisa, 2, rejected: 1)
    :failed_test => judge(team, id, "testing", pisa, 2, rejected: 1)
    :failed_installation => judge(team, id, "installation", pisa, 1, rejected: 2)
    :transfer_to_bonn | :transfer_to_pisa | :cancellation => decide(team, id, "approve")
    :proposal => team.pisa.post("/amendments", proposal("cash", pisa, units_for(number)))
    :payment => team.coordinator.post(
      "/agencies/1/payments",
      `{"reference":"NAME","amount":1,"paid_on":"2027-03-01"}`.replace("NAME", "{number}"),
    )
    :due_date => team.coordinator.put("/components/1/due-date", `{"due_on":"2028-01-01"}`)
    :corrected_test | :void_shipment => scene.approve_correction(team, id)
    :correction => scene.propose_correction(team, "report", id)
  }
}

const shared_evenly: Str = `
  [{"institute_id":1,"units":{"delivery":500,"testing":500,"installation":500}},
  {"institute_id":2,"units":{"delivery":500,"testing":500,"installation":500}}]
  `

test "any two writes that overlap are both saved, without a deadlock" {
  set_time_limit(5m)
  first = each(ComponentWrite.all)
  with_server(() => {
    team = set_up_team()
    _ = created(team.coordinator.post("/assemblies", `{"name":"Tracker"}`))
    body = scene.modules_body(shared_evenly).replace(`"quantity":10`, `"quantity":1000`)
    _ = created(team.coordinator.post("/components", body))

    var deadlocked = List<ComponentWrite>(), sent = 0
    for second in ComponentWrite.all {
      for lag in [0ms, 5ms, 10ms, 20ms] {
        writes = [(first, sent, 0ms), (second, sent + 1, lag)]
        sent += 2
        ids = writes.map(((write, number, _)) => prepare(team, write, number))
        since = checkpoint()
        statuses = tasks.map_index(2, i => {
          (write, number, delay) = writes[i]
          _ = tasks.sleep(delay)
          send(team, write, number, ids[i]).status()
        })

        expect statuses == [first.status(), second.status()]
        if since.was_logged("deadlock") { deadlocked.push_unique(second) }
      }
    }

    expect deadlocked == []
  })
}
