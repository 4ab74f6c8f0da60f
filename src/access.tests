import json
import keys
import server/access_test { Customer }
import server/scenarios
import server/test_db
import ./scene { created, sign_up, with_server }

with scenarios
with Keys, keys.KeyChecks = scene.test_keys()

// An agency with one institute, which is partway through one component.
fn set_up_agency(name: Str) -> Customer {
  coordinator = sign_up("{name} coordinator", "coordinator")
  inspector = sign_up("{name} inspector", "inspector")
  board = sign_up("{name} board", "board")

  agency = created(
    coordinator.post("/agencies", json.object().put("name", name).put("cash_pledge", 90).finish())
  )
  institute = created(
    coordinator.post(
      "/institutes",
      json.object().put("name", name).put("agency_id", agency).finish(),
    )
  )
  assembly = created(coordinator.post("/assemblies", json.object().put("name", name).finish()))
  member = sign_up(name, "institute", institute)

  // The shared bodies are about the first row of each table.
  own = `"institute_id":` + "{institute}"
  component_body = scene.modules_body(scene.all_by_pisa)
    .replace(`"institute_id":1`, own)
    .replace(`"assembly_id":1`, `"assembly_id":` + "{assembly}")
  component = created(coordinator.post("/components", component_body))
  _ = coordinator.put("/components/{component}/due-date", `{"due_on":"2028-01-01"}`)

  shipment = json.object()
    .put("component_id", component)
    .put("institute_id", institute)
    .put("reference", name)
    .put("units", 6)
  batch = created(member.post("/batches", shipment.finish()))
  for stage in ["delivery", "testing", "installation"] {
    verdict = json.object()
      .put("stage", stage)
      .put("institute_id", institute)
      .put("reference", name)
      .put("passed", if stage == "delivery" { 4 } else { 1 })
    _ = created(inspector.post("/batches/{batch}/acceptances", verdict.finish()))
  }

  amendment = scene.proposal("cash", institute, [1, 1, 1])
    .replace(`"component_id":1`, `"component_id":` + "{component}")

  // The test can't repeat a proposal to get one that it may reject, so some are left open for it.
  ids = [1, 2, 3, 4, 5, 6, 7].map(tests => {
    created(member.post("/amendments", amendment.replace(`"testing":1`, `"testing":` + "{tests}")))
  })

  spares = created(member.post("/amendments", amendment.replace("cash", "spares")))
  _ = board.post("/amendments/{spares}/approve", "")
  _ = created(member.post("/amendments", amendment.replace("cash", "cancel_spares")))
  _ = board.post("/amendments/{ids[0]}/approve", "")
  second_lot = scene.proposal("cash", institute, [1, 1, 1], in_addition_to: ids[0])
    .replace(`"component_id":1`, `"component_id":` + "{component}")
  _ = member.post("/amendments/{created(member.post("/amendments", second_lot))}/withdraw", "")
  _ = member.post("/amendments/{ids[2]}/withdraw", "")

  payment =
    json.object().put("reference", "{name} invoice").put("amount", 5).put("paid_on", "2027-03-01")
  _ = created(coordinator.post("/agencies/{agency}/payments", payment.finish()))

  // The search has a budget, and more corrections here would keep it from the other routes. Who may
  // correct a report or a payment is in corrections.tests.
  more = scene.correction("shipment", batch, `{"units":7}`)
  _ = member.post("/corrections/{created(member.post("/corrections", more))}/withdraw", "")

  Customer {
    people: [member],
    staff: [coordinator, inspector, board, scene.admin()],
    staff_only: [
      "/accounts/*",
      "/balances/total",
      "POST /agencies/*",
      "POST /institutes",
      "POST /assemblies",
      "POST /components",
      "PUT /components/:id/due-date",
      "POST /batches/:batch_id/acceptances",
      "POST /amendments/:id/approve",
      "POST /amendments/:id/reject",
      "POST /corrections/:id/approve",
      "POST /corrections/:id/reject",
    ],
    refused: [
      (
        inspector,
        "POST PUT DELETE /* except /batches/:batch_id/acceptances /corrections /corrections/:id/withdraw",
      ),
      (inspector, "/balances/*"),
      (inspector, "/agencies/:agency_id/payments"),
      (inspector, "/accounts/*"),
      (
        board,
        "POST PUT DELETE /* except /amendments/:id/approve /amendments/:id/reject /corrections/:id/approve /corrections/:id/reject",
      ),
      (coordinator, "POST /batches/:batch_id/acceptances"),
      (coordinator, "POST /amendments/:id/approve"),
      (coordinator, "POST /amendments/:id/reject"),
      (coordinator, "POST /corrections/:id/approve"),
      (coordinator, "POST /corrections/:id/reject"),
      (coordinator, "/accounts/*"),
      (scene.admin(), "POST PUT DELETE /* except /accounts/*"),
    ],
    never_changes: [([member], "select * from share order by 1, 2, 3")],
  }
}

// This finds each route by itself, including any that are added later.
test "each role keeps to its own routes, and each agency's cash is its own" {
  set_time_limit(5m)
  access_test.run(
    with_server,
    set_up_agency,
    [
      :shared("GET /agencies"),
      :shared("GET /institutes"),
      :shared("GET /assemblies/*"),
      :shared("GET /components/*"),
      :shared("GET /batches/*"),
      :shared("GET /amendments/*"),
      :shared("GET /credits"),
      // Only a payment's corrections are private, which corrections.tests and balances.tests cover.
      :shared("GET /corrections/*"),
      // A component is no one institute's, so any may offer spares for it. The board decides.
      :shared_input("POST /amendments", "component_id"),
    ],
    read_rows: test_db.rows,
  )
}
