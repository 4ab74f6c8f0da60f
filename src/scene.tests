// Helpers for the tests that run the real server beside an empty database.
import json
import keys { FakeKeys }
import sql
import tasks
import server/db { Db, Schema }
import server/scenarios { Reply, TestClient, as_user }
import server/test_db
import ./database
import ./history
import ./main
import ./money { Money }

const admin_token: Str = "the admin's token for tests"

// The test database accepts any client, so its password is empty.
pub fn test_keys() -> FakeKeys {
  FakeKeys.with_keys([("DATABASE_URL", "".bytes), ("ADMIN_TOKEN", admin_token.bytes)])
}

pub fn with_server(scene: fn()) { test_db.run(main.main, database.Migrations.steps, scene) }

// Writes to the scene's database as another program would, in one transaction.
pub fn send_sql(statement: Sql) {
  with db.Pool = db.new_pool(), Db = test_db.of_scene() {
    db.transaction(tx => tx.execute(db.unchecked(statement)))
  }
}

// Reads one column from the scene's database.
pub fn column(query: Sql) -> List<Text> { test_db.rows(query).map(row => row[0] else "null") }

fn with_token(name: Str, token: Str) -> TestClient {
  as_user(name).with_header("authorization", "Bearer {token}")
}

pub fn admin() -> TestClient { with_token("admin", admin_token) }

pub fn created(reply: Reply) -> Int {
  expect reply.status() == 201
  reply.int_at("id")
}

// The code of a refusal, which has to be a 409.
pub fn conflict(reply: Reply) -> Text {
  expect reply.status() == 409
  reply.text_at("code")
}

pub fn sign_up(name: Str, role: Str, institute_id: Int? = none) -> TestClient {
  body = json.object().put("name", name).put("role", role).put("institute_id", institute_id)
  id = created(admin().post("/accounts", body.finish()))
  with_token(name, admin().post("/accounts/{id}/token", "").text_at("token"))
}

// INFN funds the institute Pisa, and BMBF funds Bonn.
pub data Team {
  coordinator: TestClient,
  inspector: TestClient,
  board: TestClient,
  pisa: TestClient,
  bonn: TestClient,
}

pub const infn = 1
pub const bmbf = 2
pub const pisa = 1
pub const bonn = 2

pub fn set_up_team(infn_cash: Int = 500) -> Team {
  coordinator = sign_up("coordinator", "coordinator")
  with_cash = json.object().put("name", "INFN").put("cash_pledge", infn_cash)
  expect created(coordinator.post("/agencies", with_cash.finish())) == infn
  expect created(coordinator.post("/agencies", `{"name":"BMBF"}`)) == bmbf
  expect created(coordinator.post("/institutes", `{"name":"Pisa","agency_id":1}`)) == pisa
  expect created(coordinator.post("/institutes", `{"name":"Bonn","agency_id":2}`)) == bonn

  Team {
    coordinator,
    inspector: sign_up("inspector", "inspector"),
    board: sign_up("board", "board"),
    pisa: sign_up("pisa", "institute", pisa),
    bonn: sign_up("bonn", "institute", bonn),
  }
}

pub const all_by_pisa: Str =
  `[{"institute_id":1,"units":{"delivery":10,"testing":10,"installation":10}}]`

pub const shared_by_both: Str = `
  [{"institute_id":1,"units":{"delivery":10,"testing":4}},
  {"institute_id":2,"units":{"testing":6,"installation":10}}]
  `

pub const delivered_by_pisa: Str = `
  [{"institute_id":1,"units":{"delivery":10}},
  {"institute_id":2,"units":{"testing":10,"installation":10}}]
  `

// Ten units, each of which earns 30 on delivery, 50 when it's tested and 20 when it's installed.
pub fn modules_body(pledges: Str) -> Text {
  template = `
    {"assembly_id":1,"name":"Module","unit_value":100,"quantity":10,"due_on":"2027-03-10",
    "percentages":{"delivery":30,"testing":50,"installation":20},"pledges":PLEDGES}
    `
  template.replace("PLEDGES", pledges)
}

// Adds assembly 1, and component 1 in it.
pub fn add_modules(team: Team, pledges: Str = all_by_pisa) -> Int {
  _ = created(team.coordinator.post("/assemblies", `{"name":"Tracker"}`))
  created(team.coordinator.post("/components", modules_body(pledges)))
}

// Pisa has pledged the ten modules' deliveries, and Bonn their tests and installations.
pub fn set_up_split_work(infn_cash: Int = 0) -> Team {
  team = set_up_team(infn_cash)
  _ = add_modules(team, delivered_by_pisa)
  team
}

pub fn send_batch(sender: TestClient, institute_id: Int, reference: Str, units: Int) -> Reply {
  body = json.object().put("component_id", 1).put("institute_id", institute_id)
  sender.post("/batches", body.put("reference", reference).put("units", units).finish())
}

pub fn ship(team: Team, institute_id: Int, reference: Str, units: Int) -> Int {
  created(send_batch(team.coordinator, institute_id, reference, units))
}

// The report is named after its numbers, so the same verdict on the same batch is a repeat.
pub fn judge(
  team: Team,
  batch: Int,
  stage: Str,
  institute_id: Int,
  passed: Int,
  rejected: Int = 0,
) -> Reply {
  body = json.object()
    .put("stage", stage)
    .put("institute_id", institute_id)
    .put("reference", "{institute_id}/{passed}/{rejected}")
    .put("passed", passed)
    .put("rejected", rejected)
  team.inspector.post("/batches/{batch}/acceptances", body.finish())
}

// The ids of a batch and of the report on its delivery.
pub data Delivery { batch: Int, report: Int }

// Ships a batch, all of which passes delivery.
pub fn deliver(team: Team, shipper: Int, reference: Str, units: Int) -> Delivery {
  batch = ship(team, shipper, reference, units)
  Delivery { batch, report: created(judge(team, batch, "delivery", shipper, units)) }
}

// An agency's credit, what it owes, and its replacements.
pub fn standing(team: Team, agency_id: Int) -> List<Text> {
  balances = team.board.get("/balances")
  ["in_kind.credited", "owed", "in_kind.replacements"].map(field => {
    balances.json_at("items.{agency_id - 1}.{field}")
  })
}

// The units of component 1 that the institute has been credited for at each stage.
pub fn credited(team: Team, institute_id: Int) -> List<Int> {
  shown = json.parse(team.board.get("/components/1").body)
  var units = List<Int>()
  for stage in shown.at("stages").items() {
    var found = 0
    for share in stage.at("shares").items() {
      if share.at("institute_id").int() == institute_id { found = share.at("credited").int() }
    }

    units.push(found)
  }

  units
}

// The body of an amendment to component 1. `units` has a number for each stage.
pub fn proposal(
  kind: Str,
  institute_id: Int,
  units: [Int],
  to: Int? = none,
  reason: Str = "The clean room is closed.",
  in_addition_to: Int? = none,
) -> Text {
  by_stage =
    json.object().put("delivery", units[0]).put("testing", units[1]).put("installation", units[2])
  body = json.object()
    .put("component_id", 1)
    .put("kind", kind)
    .put("institute_id", institute_id)
    .put("to_institute_id", to)
    .object("units", by_stage)
    .put("reason", reason)
  if in_addition_to is some(id) { body.put("in_addition_to", id).finish() } else { body.finish() }
}

// It's sent by the coordinator, who may propose any amendment.
pub fn propose_amendment(team: Team, body: Str) -> Reply {
  team.coordinator.post("/amendments", body)
}

pub fn decide(team: Team, amendment: Int, decision: Str) -> Reply {
  team.board.post("/amendments/{amendment}/{decision}", "")
}

// Proposes an amendment, and returns its id once the board has approved it.
pub fn agree(team: Team, body: Str) -> Int {
  id = created(propose_amendment(team, body))
  expect decide(team, id, "approve").status() == 200
  id
}

// A scene begins on 2027-03-01.
pub fn send_payment(
  team: Team,
  reference: Str,
  amount: Money,
  paid_on: Str = "2027-03-01",
) -> Reply {
  body = json.object().put("reference", reference).put("amount", amount).put("paid_on", paid_on)
  team.coordinator.post("/agencies/1/payments", body.finish())
}

// The body of a correction. `to` is the JSON of the new figures, and without it, this is a void.
pub fn correction(kind: Str, entry_id: Int, to: Str? = none) -> Text {
  body = json.object().put("kind", kind).put("entry_id", entry_id).put("reason", "It was mistyped.")
  figures = to else return body.put("void", true).finish()
  body.put("to", "FIGURES").finish().replace(`"FIGURES"`, figures)
}

// It's sent by someone who may record that kind of entry.
pub fn propose_correction(team: Team, kind: Str, entry_id: Int, to: Str? = none) -> Reply {
  proposer = if kind == "report" { team.inspector } else { team.coordinator }
  proposer.post("/corrections", correction(kind, entry_id, to))
}

pub fn approve_correction(team: Team, id: Int) -> Reply {
  team.board.post("/corrections/{id}/approve", "")
}

// Proposes a correction, and returns it once the board has approved it.
pub fn put_right(team: Team, kind: Str, entry_id: Int, to: Str? = none) -> Reply {
  approved = approve_correction(team, created(propose_correction(team, kind, entry_id, to)))
  expect approved.status() == 200
  approved
}

// Each of a correction's credit changes, as its institute, stage, units and amount.
pub fn credit_changes(shown: Reply) -> List<Text> {
  List.filled_by(shown.int_at("credit_changes.size"), at => {
    ["institute_id", "stage", "units", "amount"]
      .map(field => shown.json_at("credit_changes.{at}.{field}").replace(`"`, ""))
      .join(" ")
  })
}

// Component 1's reports and approvals, in the order that a correction would replay them.
pub fn order_of_events() -> List<Text> {
  with db.Pool = db.new_pool(), Db = test_db.of_scene() {
    db.snapshot(tx => history.load(edit tx, 1).events).map(event => match event {
      :report(report) => "report {report.id}"
      :approval(approval) => "amendment {approval.amendment_id}"
    })
  }
}

// How long after a rival request to send one, so that the two meet at each point.
pub const lags = [-40ms, -20ms, -10ms, -5ms, 0ms, 5ms, 10ms, 20ms, 40ms]

// Sends a request that long after its rival, and returns its reply and then the rival's. They
// mustn't deadlock.
pub fn race(
  lag: Duration,
  request: concurrent fn() -> Reply,
  rival: concurrent fn() -> Reply,
) -> List<Reply> {
  since = scenarios.checkpoint()
  replies = tasks.map_index(2, i => {
    _ = tasks.sleep(if i == 0 { max(lag, 0ms) } else { max(-lag, 0ms) })
    if i == 0 { request() } else { rival() }
  })

  expect not since.was_logged("deadlock")
  replies
}
