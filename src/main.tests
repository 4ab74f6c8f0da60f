// Runs generated histories on the server and on a model, which follows each unit by itself.
import json
import keys
import server/scenarios
import ./scene { Team, created, set_up_team, with_server }

with scenarios
with Keys, keys.KeyChecks = scene.test_keys()

type Few = Int where 0 <= it <= 4
type StageNumber = Int where 0 <= it <= 2
type Member = Int where 1 <= it <= 2
type Party = Int where 0 <= it <= 2  // 0 is the laboratory.
type BatchNumber = Int where 1 <= it <= 3
type Kind = transfer | cash | spares

type Action =
  | inspect(BatchNumber, StageNumber, Party, passed: Few, rejected: Few)
  | amend(Kind, Member, [Few; 3])

type Actions = List<Action> where it.size <= 16

const stage_names: [Str; 3] = ["delivery", "testing", "installation"]
const stage_values = [30, 50, 20]

// `done_by` has who did each of the stages that it has passed.
data Unit { batch: Int, done_by: List<Int> = [], is_rejected: Bool = false }

// Batch 1 is Pisa's, 2 is Bonn's and 3 is the laboratory's. The arrays are by party and stage.
data Model {
  units: List<Unit> = [],
  promised: [[Int; 3]; 3] = [[0, 0, 0], [10, 4, 0], [0, 6, 10]],
  earned: [[Int; 3]; 3] = [[0; 3]; 3],
  cash: [Int; 3] = [0, 500, 0],
  total: Int = 1500,
}

fn Model.inspect(
  edit self,
  batch: Int,
  stage: Int,
  party: Int,
  passed: Int,
  rejected: Int,
) -> Bool {
  may_work = if stage == 0 { party == batch % 3 } else { party == 0 or @promised[party][stage] > 0 }
  waiting = List.filled_by(@units.size, at => at).filter(at => {
    @units[at].batch == batch and @units[at].done_by.size == stage and not @units[at].is_rejected
  })

  if not may_work or not (0 < passed + rejected <= waiting.size) { return false }

  for at in waiting[..passed] { @units[at].done_by.push(party) }
  for at in waiting[passed..passed + rejected] { @units[at].is_rejected = true }
  true
}

fn Model.amend(edit self, kind: Kind, member: Int, units: [Int]) -> Bool {
  if units.sum() == 0 { return false }
  for stage, count in units {
    if kind != :spares and count > @promised[member][stage] - @earned[member][stage] {
      return false
    }
  }

  for stage, count in units {
    @promised[member][stage] += if kind == :spares { count } else { -count }
    match kind {
      :transfer => @promised[3 - member][stage] += count
      :cash => @cash[member] += count * stage_values[stage]
      :spares => @total += count * stage_values[stage]
    }
  }

  true
}

fn Model.grant_credit(edit self) {
  for member in 1..=2 {
    for stage in 0..3 {
      good = @units.count(unit => not unit.is_rejected and unit.done_by.get(stage) == member)
      while @earned[member][stage] < min(good, @promised[member][stage]) {
        @earned[member][stage] += 1
      }
    }
  }
}

fn take_step(team: Team, edit model: Model, number: Int, action: Action) {
  match action {
    :inspect(batch, stage, party, passed, rejected) => {
      body = json.object()
        .put("stage", stage_names[stage])
        .put("institute_id", party)
        .put("reference", "{number}")
        .put("passed", passed)
        .put("rejected", rejected)
      status = team.inspector.post("/batches/{batch}/acceptances", body.finish()).status()
      is_allowed = model.inspect(batch, stage, party, passed, rejected)
      expect status == if is_allowed { 201 } else if passed + rejected == 0 { 400 } else { 409 }
    }
    :amend(kind, member, few) => {
      units = few.map(count => Int(count))
      to: Int? = if kind == :transfer { 3 - member } else { none }
      body = scene.proposal(kind.name, member, units, to, reason: "{number}")
      reply = team.coordinator.post("/amendments", body)
      if model.amend(kind, member, units) {
        expect scene.decide(team, created(reply), "approve").status() == 200
      } else {
        expect reply.status() == if units.sum() == 0 { 400 } else { 409 }
      }
    }
  }

  model.grant_credit()
}

fn expect_same(team: Team, model: Model) {
  balances = team.board.get("/balances")
  for member in 1..=2 {
    in_kind = [0, 1, 2].sum(stage => {
      (model.promised[member][stage] - model.earned[member][stage]) * stage_values[stage]
    })

    expect balances.json_at("items.{member - 1}.owed") == "{in_kind + model.cash[member]}.00"
    expect scene.credited(team, member) == model.earned[member].map(units => units)
  }

  expect team.board.get("/balances/total").json_at("committed") == "{model.total}.00"

  var missing = List<Int>()
  for hold_up in json.parse(team.board.get("/assemblies/1/hold-ups").body).at("items").items() {
    for shortfall in hold_up.at("shortfalls").items() {
      missing.push(shortfall.at("missing").int())

      // Somebody is answerable for every missing unit.
      var awaited = 0
      for party in shortfall.at("awaited_from").items() {
        awaited += party.at("unfinished").int() + party.at("replacements").int()
      }

      expect awaited >= shortfall.at("missing").int()
    }
  }

  expect missing
    == [0, 1, 2]
      .map(
        stage => 10 - model.units.count(unit => not unit.is_rejected and unit.done_by.size > stage)
      )
      .filter(units => units > 0)
}

// So that a short history can reach every stage, and a batch that has two testers.
const head_start: List<Action> = [
  :inspect(1, 0, 1, 4, 0),
  :inspect(1, 0, 1, 4, 0),
  :inspect(2, 0, 2, 4, 0),
  :inspect(1, 1, 1, 2, 0),
  :inspect(1, 1, 2, 3, 0),
]

test "the server agrees with a model that follows each unit" (actions: Actions) {
  set_time_limit(5m)
  with_server(() => {
    team = set_up_team()
    _ = scene.add_modules(team, scene.shared_by_both)
    var model = Model {}
    for batch in 1..=3 {
      expect scene.ship(team, batch % 3, "1", 12) == batch
      model.units.grow_by(12, Unit { batch })
    }

    for number, action in head_start + actions { take_step(team, edit model, number, action) }
    expect_same(team, model)
  })
}
