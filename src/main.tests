// Runs generated histories on the server and on the model, and compares all that they show.
import json
import keys
import server/scenarios { Reply }
import ./model {
  Component, Credit, Decision, Entry, Figures, Kind, Model, Payment, Proposal, Report, Request,
  Shipment, Sums, Terms, agency_of,
}
import ./scene { Team, created, set_up_team, with_server }

with scenarios
with Keys, keys.KeyChecks = scene.test_keys()

// ## Histories

type Few = Int where 0 <= it <= 4
type Pick = u8  // Chooses among whatever there is by then.
type StageNumber = Int where 0 <= it <= 2
type ComponentNumber = Int where 0 <= it <= 1
type Agency = Int where 1 <= it <= 2
type Member = Int where 1 <= it <= 3
type Party = Int where 0 <= it <= 3

type Step = Int where -2 <= it <= 2

type Mistake =
  | shipment(units: Step?)
  | report(passed: Few?, rejected: Few?, Party?)
  | void_report
  | payment(beyond_what_is_owed: Step?)

// Most requests that are made up blindly are refused, so `work` and `amend` look at the model
// first.
type Action =
  | ship(ComponentNumber, Party, Few)
  | inspect(batch: Pick, StageNumber, Party, passed: Few, rejected: Few)
  | work(job: Pick, passed: Few, rejected: Few)
  | propose(ComponentNumber, Kind, Member, to: Member, [Few; 3])
  | amend(ComponentNumber, Kind, Member, to: Member, [Few; 3])
  | reword(amendment: Pick, in_addition_to: Pick?)
  | approve_and_ask_for_more(amendment: Pick)
  | decide(amendment: Pick, Decision)
  | pay(Agency, cents: Few)
  | pay_nearly_all(Agency, Few)
  | send_again(Pick)
  | retype(Pick)
  | correct(Mistake, entry: Pick)
  | put_right(Mistake, entry: Pick)
  | nudge(report: Pick, passed: Step, rejected: Step)
  | rule_on(correction: Pick, Decision)

type Actions = List<Action> where it.size <= 24

// `number` is unique, and serves as a reference or a reason.
fn requests_for(action: Action, number: Int, model: Model, sent: [Request]) -> List<Request> {
  reference = "No. {number}"
  match action {
    :ship(component, party, units) => [:ship(Shipment { component, party, reference, units })]
    :inspect(pick, stage, party, passed, rejected) => {
      batch = pick % model.batches.size
      [:inspect(Report { batch, stage, party, reference, passed, rejected })]
    }
    :work(pick, passed, rejected) => {
      jobs = possible_jobs(model)
      if jobs.is_empty() { return [] }
      (batch, stage, party) = jobs[pick % jobs.size]
      waiting = model.waiting(batch, stage).size
      lost = min(rejected, waiting)
      [
        :inspect(Report {
          batch,
          stage,
          party,
          reference,
          passed: min(passed, waiting - lost),
          rejected: lost,
        }),
      ]
    }
    :propose(component, kind, from, to, few) => {
      receiver: Int? = if kind == :transfer { to } else { none }
      units = [Int(few[0]), Int(few[1]), Int(few[2])]
      terms = Terms { component, kind, from, to: receiver, units }
      [:propose(Proposal { terms, reason: number })]
    }
    :amend(component, kind, from, to, few) => {
      state = model.components[component]
      var units = few
      for stage in 0..3 {
        unfinished = state.promised[from][stage] - state.earned[from][stage]
        if kind != :spares { units[stage] = min(few[stage], unfinished) }
        if kind == :cancel_spares { units[stage] = min(units[stage], state.spares(stage)) }
      }

      proposed = requests_for(:propose(component, kind, from, to, units), number, model, sent)
      proposed + [:decide(model.amendments.size, :approve)]
    }
    :reword(pick, other) => {
      terms = model.amendments[recent(pick, model.amendments.size)].proposal.terms
      in_addition_to = other.map(earlier => recent(earlier, model.amendments.size))
      [
        :propose(Proposal { terms, reason: number, in_addition_to }),
        :decide(model.amendments.size, :approve),
      ]
    }
    :approve_and_ask_for_more(pick) => {
      amendment = recent(pick, model.amendments.size)
      more = Proposal { ..model.amendments[amendment].proposal, in_addition_to: amendment }
      [:decide(amendment, :approve), :propose(more)]
    }
    :decide(pick, decision) => [:decide(pick % model.amendments.size, decision)]
    :pay(agency, cents) => [:pay(Payment { agency, reference, cents })]
    :pay_nearly_all(agency, few) => {
      cents = max(model.sums(agency).cash_owed() + 1 - few, 0)
      [:pay(Payment { agency, reference, cents })]
    }
    :send_again(pick) => [sent[recent(pick, sent.size)]]
    :retype(pick) => {
      shipment = model.batches[recent(pick, model.batches.size)]
      report = model.reports[recent(pick, model.reports.size)]
      payment = model.payments[recent(pick, model.payments.size)]
      [
        :ship(Shipment { ..shipment, reference: shipment.reference.upper_ascii() }),
        :inspect(Report { ..report, reference: report.reference.upper_ascii() }),
        :pay(Payment { ..payment, reference: payment.reference.upper_ascii() }),
      ]
    }
    :correct(mistake, pick) => [correction_of(mistake, pick, model)]
    :put_right(mistake, pick) => [
      correction_of(mistake, pick, model),
      :rule_on(model.corrections.size, :approve),
    ]
    :nudge(pick, passed, rejected) => {
      at = recent(pick, model.reports.size)
      to = Figures {
        passed: max(model.reports[at].passed + passed, 0),
        rejected: max(model.reports[at].rejected + rejected, 0),
      }

      [:correct(:report(at), to), :rule_on(model.corrections.size, :approve)]
    }
    :rule_on(pick, decision) => [:rule_on(recent(pick, model.corrections.size), decision)]
  }
}

fn correction_of(mistake: Mistake, pick: Pick, model: Model) -> Request {
  match mistake {
    :shipment(step) => {
      at = recent(pick, model.batches.size)
      to = step.map(more => Figures { units: max(model.batches[at].units + more, 0) })
      :correct(:shipment(at), to)
    }
    :report(passed, rejected, party) =>
      :correct(:report(recent(pick, model.reports.size)), Figures { passed, rejected, party })
    :void_report => :correct(:report(recent(pick, model.reports.size)), none)
    :payment(step) => {
      at = recent(pick, model.payments.size)
      most = model.payments[at].cents + model.sums(model.payments[at].agency).cash_owed()
      :correct(:payment(at), step.map(more => Figures { cents: max(most + more, 0) }))
    }
  }
}

// A position that's counted from the end, since small picks are the likeliest.
fn recent(pick: Pick, size: Int) -> Int { size - 1 - pick % size }

// Each batch and stage with units waiting, along with each party that may do that work.
fn possible_jobs(model: Model) -> List<(Int, Int, Int)> {
  var jobs = List<(Int, Int, Int)>()
  for stage in reverse 0..3 {
    for batch in 0..model.batches.size {
      if model.waiting(batch, stage).is_empty() { continue }
      for party in reverse 0..4 {
        if model.may_work(batch, stage, party) { jobs.push((batch, stage, party)) }
      }
    }
  }

  jobs
}

// ## The server

const stage_names: [Str; 3] = ["delivery", "testing", "installation"]

fn money(cents: Int) -> Text {
  if cents < 0 { "-" + money(-cents) } else { "{cents / 100}.{(cents % 100).zero_pad(2)}" }
}

// The ids that the server gave, by the model's positions. A refused request may use one up.
data Ids {
  batches: List<Int> = [],
  reports: List<Int> = [],
  amendments: List<Int> = [],
  payments: List<Int> = [],
  corrections: List<Int> = [],
}

fn Figures.body(self) -> Text {
  var members = List<Text>()
  for (name, figure) in [
    ("units", @units),
    ("passed", @passed),
    ("rejected", @rejected),
    ("institute_id", @party),
  ] {
    if figure is some(number) { members.push("\"{name}\":{number}") }
  }

  if @cents is some(cents) { members.push("\"amount\":{money(cents)}") }
  "\{{members.join(",")}}"
}

fn send_request(team: Team, edit ids: Ids, request: Request) -> Int {
  reply = match request {
    :ship(new) => {
      body = json.object()
        .put("component_id", new.component + 1)
        .put("institute_id", new.party)
        .put("reference", new.reference)
        .put("units", new.units)
      team.coordinator.post("/batches", body.finish())
    }
    :inspect(new) => {
      body = json.object()
        .put("stage", stage_names[new.stage])
        .put("institute_id", new.party)
        .put("reference", new.reference)
        .put("passed", new.passed)
        .put("rejected", new.rejected)
      team.inspector.post("/batches/{ids.batches[new.batch]}/acceptances", body.finish())
    }
    :propose(new) => {
      Terms { component, kind, from, to, units } = new.terms
      earlier = new.in_addition_to.map(amendment => ids.amendments[amendment])
      body = scene.proposal(kind.name, from, units, to, "{new.reason}", earlier)
        .replace(`"component_id":1`, `"component_id":` + "{component + 1}")
      team.coordinator.post("/amendments", body)
    }
    :decide(amendment, decision) => {
      sender = if decision == :withdraw { team.coordinator } else { team.board }
      sender.post("/amendments/{ids.amendments[amendment]}/{decision.name}", "")
    }
    :pay(new) => {
      body = `{"reference":"REFERENCE","amount":AMOUNT,"paid_on":"2027-03-01"}`
        .replace("REFERENCE", new.reference)
        .replace("AMOUNT", money(new.cents))
      team.coordinator.post("/agencies/{new.agency}/payments", body)
    }
    :correct(entry, to) => {
      (kind, id) = match entry {
        :shipment(at) => ("shipment", ids.batches[at])
        :report(at) => ("report", ids.reports[at])
        :payment(at) => ("payment", ids.payments[at])
      }

      scene.propose_correction(team, kind, id, to.map(figures => figures.body()))
    }
    :rule_on(correction, decision) => {
      sender = if decision == :withdraw { team.coordinator } else { team.board }
      sender.post("/corrections/{ids.corrections[correction]}/{decision.name}", "")
    }
  }

  if reply.status() != 201 { return reply.status() }
  id = reply.int_at("id")
  match request {
    :ship(_) => ids.batches.push(id)
    :inspect(_) => ids.reports.push(id)
    :propose(_) => ids.amendments.push(id)
    :pay(_) => ids.payments.push(id)
    :correct(_, _) => ids.corrections.push(id)
    :decide(_, _) | :rule_on(_, _) => {}
  }

  201
}

// ## Comparing them

fn expect_balance(shown: Reply, at: Str, sums: Sums) {
  in_kind_owed = sums.promised - sums.credited
  for (field, cents) in [
    ("committed", sums.promised + sums.pledged + sums.in_cash),
    ("owed", in_kind_owed + sums.cash_owed()),
    ("in_kind.promised", sums.promised),
    ("in_kind.credited", sums.credited),
    ("in_kind.owed", in_kind_owed),
    ("in_kind.replacements", sums.replacements),
    ("cash.pledged", sums.pledged),
    ("cash.replacing_work", sums.in_cash),
    ("cash.paid", sums.paid),
    ("cash.owed", sums.cash_owed()),
  ] {
    expect (field, shown.json_at("{at}{field}")) == (field, money(cents))
  }
}

fn expect_same_money(team: Team, model: Model) {
  balances = team.board.get("/balances")
  for agency in 1..=2 {
    expect_balance(balances, "items.{agency - 1}.", model.sums(agency))
  }

  total = team.board.get("/balances/total")
  expect_balance(total, "", model.sums(none))
  expect total.json_at("committed") == money(model.total)

  var statement = List<Text>()
  for credit in json.parse(team.board.get("/credits").body).at("items").items() {
    fields = ["component_id", "stage", "institute_id", "units", "amount"]
    statement.push(fields.map(field => credit.at(field).json()).join(" "))
  }

  expect statement == model.credits.map(credit => "{credit.component + 1} {credit.line()}")
}

fn Credit.line(self) -> Text {
  "{json.quote(stage_names[@stage])} {@party} {@units} {money(@cents)}"
}

fn expect_same_values(team: Team, model: Model) {
  shown = team.board.get("/amendments")
  for at, amendment in model.amendments {
    Terms { component, units, .. } = amendment.proposal.terms
    cents = [0, 1, 2].sum(stage => units[stage] * model.components[component].stage_values[stage])
    expect shown.json_at("items.{at}.value") == money(cents)
  }
}

fn expect_same_corrections(team: Team, model: Model) {
  var shown = List<List<Text>>()
  for correction in json.parse(team.board.get("/corrections").body).at("items").items() {
    var lines = List<Text>()
    for change in correction.at("credit_changes").items() {
      fields = ["stage", "institute_id", "units", "amount"]
      lines.push(fields.map(field => change.at(field).json()).join(" "))
    }

    shown.push(lines)
  }

  expect shown == model.corrections.map(each => each.changes.map(credit => credit.line()))
}

fn expect_same_stock(team: Team, model: Model) {
  shown = team.board.get("/batches")
  for at, batch in model.batches {
    units = model.components[batch.component].units.filter(unit => unit.batch == at)
    for stages, field in ["in_transit", "awaiting_test", "awaiting_installation", "installed"] {
      expect shown.int_at("items.{at}.stock.{field}")
        == units.count(unit => not unit.is_rejected and unit.done_by.size == stages)
    }

    expect shown.int_at("items.{at}.stock.rejected") == units.count(unit => unit.is_rejected)
    expect shown.int_at("items.{at}.units") == batch.units
  }
}

fn expect_same_shares(team: Team, id: Int, component: Component) {
  shown = json.parse(team.board.get("/components/{id}").body)
  for stage in 0..3 {
    var shares = [[0; 4]; 4]
    for share in shown.at("stages").item(stage).at("shares").items() {
      for at, field in ["promised", "in_cash", "good", "credited"] {
        shares[share.at("institute_id").int()][at] = share.at(field).int()
      }
    }

    for party in 0..4 {
      expect shares[party] == [
        component.promised[party][stage],
        component.in_cash[party][stage],
        component.good(party, stage),
        component.earned[party][stage],
      ]
    }
  }
}

// Each party, with its unfinished units and the replacements that it owes.
fn awaited(component: Component, stage: Int) -> List<(Int, Int, Int)> {
  bought = component.in_cash.sum(by_stage => by_stage[stage])
  all = [0, 1, 2, 3].map(party => {
    good = component.good(party, stage)
    if party == 0 { return (0, max(bought - good, 0), 0) }
    earned = component.earned[party][stage]
    (party, component.promised[party][stage] - earned, max(earned - good, 0))
  })

  all.filter(((_, unfinished, replacements)) => unfinished + replacements > 0)
}

fn expect_same_hold_ups(team: Team, model: Model, asked: Int) {
  var expected = List<(Int, Text, Int, List<(Int, Int, Int)>)>()
  for at, component in model.components {
    for stage in 0..3 {
      if component.missing(asked) > 0 and component.missing(stage) > 0 {
        expected.push(
          (at + 1, stage_names[stage], component.missing(stage), awaited(component, stage))
        )
      }
    }
  }

  var shown = List<(Int, Text, Int, List<(Int, Int, Int)>)>()
  page = json.parse(team.board.get("/assemblies/1/hold-ups?stage={stage_names[asked]}").body)
  for hold_up in page.at("items").items() {
    for shortfall in hold_up.at("shortfalls").items() {
      var parties = List<(Int, Int, Int)>()
      for party in shortfall.at("awaited_from").items() {
        parties.push(
          (
            party.at("institute_id").int(),
            party.at("unfinished").int(),
            party.at("replacements").int(),
          )
        )
      }

      // Somebody is answerable for every missing unit.
      missing = shortfall.at("missing").int()
      expect parties.sum(party => party.1 + party.2) >= missing
      shown.push((hold_up.at("id").int(), shortfall.at("stage").text(), missing, parties))
    }
  }

  expect shown == expected
}

// ## Comparing the server with itself

fn expect_replacements_match_hold_ups(team: Team, model: Model) {
  var cents = [0; 3]
  for hold_up in json.parse(team.board.get("/assemblies/1/hold-ups").body).at("items").items() {
    values = model.components[hold_up.at("id").int() - 1].stage_values
    for shortfall in hold_up.at("shortfalls").items() {
      stage = stage_names.find(shortfall.at("stage").text()) else panic("that's every stage")
      for party in shortfall.at("awaited_from").items() {
        units = min(party.at("replacements").int(), shortfall.at("missing").int())
        cents[agency_of[party.at("institute_id").int()]] += units * values[stage]
      }
    }
  }

  for (agency, reader) in [(1, team.pisa), (2, team.bonn)] {
    expect reader.get("/balances").json_at("items.0.in_kind.replacements") == money(cents[agency])
  }

  expect team.board.get("/balances/total").json_at("in_kind.replacements") == money(cents.sum())
}

fn expect_each_repeat_was_meant(team: Team) {
  var latest = Map<Text, Int>()
  for amendment in json.parse(team.board.get("/amendments?status=approved").body)
      .at("items")
      .items() {
    fields = ["component_id", "kind", "institute_id", "to_institute_id", "units"]
    terms = fields.map(field => amendment.at(field).json()).join(" ")
    expect amendment.at("in_addition_to").opt_int() == latest.get(terms)
    latest[terms] = amendment.at("id").int()
  }
}

// ## The test

// There are so few cables that a short history can finish them, and their value doesn't split
// evenly.
const cables: Str = `
  {"assembly_id":1,"name":"Cable","unit_value":7.01,"quantity":3,"due_on":"2027-03-10",
  "percentages":{"delivery":33,"testing":33,"installation":34},
  "pledges":[{"institute_id":1,"units":{"delivery":1,"installation":3}},
  {"institute_id":3,"units":{"delivery":2,"testing":3}}]}
  `

fn add_components(team: Team) -> Model {
  expect created(team.coordinator.post("/institutes", `{"name":"Bari","agency_id":1}`)) == 3
  expect scene.add_modules(team, scene.shared_by_both) == 1
  expect created(team.coordinator.post("/components", cables)) == 2
  components: List<Component> = [
    Component {
      quantity: 10,
      stage_values: [3000, 5000, 2000],
      promised: [[0, 0, 0], [10, 4, 0], [0, 6, 10], [0, 0, 0]],
    },
    Component {
      quantity: 3,
      stage_values: [231, 231, 239],
      promised: [[0, 0, 0], [1, 0, 3], [0, 0, 0], [2, 3, 0]],
    },
  ]
  Model {
    pledged: components,
    components,
    cash_pledges: [0, 50_000, 0],
    total: 50_000 + 10 * 10_000 + 3 * 701,
  }
}

// So that a short history can reach every stage, a batch that has two testers, amendments that the
// work may overtake, a reference of each kind to retype, and a correction that waits for the board.
const head_start: List<Request> = [
  :propose(Proposal {
    terms: Terms { component: 0, kind: :transfer, from: 1, to: 2, units: [2, 2, 0] },
    reason: -1,
  }),
  :ship(Shipment { component: 0, party: 1, reference: "first", units: 10 }),
  :ship(Shipment { component: 0, party: 2, reference: "first", units: 12 }),
  :ship(Shipment { component: 0, party: 0, reference: "first", units: 12 }),
  :ship(Shipment { component: 1, party: 3, reference: "first", units: 6 }),
  :inspect(Report { batch: 0, stage: 0, party: 1, reference: "first", passed: 8, rejected: 0 }),
  :inspect(Report { batch: 1, stage: 0, party: 2, reference: "first", passed: 4, rejected: 0 }),
  :inspect(Report { batch: 0, stage: 1, party: 1, reference: "first", passed: 2, rejected: 0 }),
  :inspect(Report { batch: 0, stage: 1, party: 2, reference: "second", passed: 3, rejected: 0 }),
  :inspect(Report { batch: 3, stage: 0, party: 3, reference: "first", passed: 5, rejected: 0 }),
  :inspect(Report { batch: 3, stage: 1, party: 3, reference: "first", passed: 3, rejected: 0 }),
  :propose(Proposal {
    terms: Terms { component: 0, kind: :cash, from: 2, units: [0, 2, 9] },
    reason: -1,
  }),
  :propose(Proposal {
    terms: Terms { component: 1, kind: :spares, from: 3, units: [2, 1, 0] },
    reason: -1,
  }),
  :pay(Payment { agency: 1, reference: "first", cents: 1 }),
  :correct(:report(1), Figures { passed: 1, rejected: 1 }),
]

fn expect_agreement(start: [Request], actions: [Action]) {
  with_server(() => {
    team = set_up_team()
    var model = add_components(team), ids = Ids {}, sent = copy start
    for request in start {
      status = if request is :decide(_, _) | :rule_on(_, _) { 200 } else { 201 }
      expect (send_request(team, edit ids, request), model.answer(request)) == (status, status)
    }

    for number, action in actions {
      for request in requests_for(action, number, model, sent) {
        // The proposal that this would decide on was refused.
        if request is :decide(amendment, _) and amendment == model.amendments.size { continue }
        if request is :rule_on(correction, _) and correction == model.corrections.size { continue }
        expect send_request(team, edit ids, request) == model.answer(request)
        sent.push(request)
      }

      expect_same_hold_ups(team, model, number % 3)
      expect_replacements_match_hold_ups(team, model)
    }

    expect_same_money(team, model)
    expect_same_values(team, model)
    expect_same_corrections(team, model)
    expect_same_stock(team, model)
    expect_each_repeat_was_meant(team)
    for at, component in model.components { expect_same_shares(team, at + 1, component) }
    for stage in 0..3 { expect_same_hold_ups(team, model, stage) }
  })
}

test "the server agrees with a model that follows each unit" (actions: Actions) {
  set_time_limit(5m)
  expect_agreement(head_start, actions)
}

// So that a correction has something to upset: rejections that reach both testers, and amendments
// with reports before and after them.
const eventful_start: List<Request> = head_start + [
  :inspect(Report { batch: 0, stage: 2, party: 2, reference: "first", passed: 1, rejected: 2 }),
  :decide(0, :approve),
  :correct(:shipment(0), Figures { units: 12 }),
  :rule_on(1, :approve),
  :inspect(Report { batch: 0, stage: 0, party: 1, reference: "second", passed: 2, rejected: 0 }),
  :inspect(Report { batch: 3, stage: 2, party: 1, reference: "first", passed: 1, rejected: 1 }),
  :decide(2, :approve),
  :inspect(Report { batch: 0, stage: 1, party: 0, reference: "third", passed: 2, rejected: 1 }),
  :inspect(Report { batch: 0, stage: 2, party: 2, reference: "second", passed: 0, rejected: 2 }),
]

type Upset = put_right(Mistake, entry: Pick) | nudge(Pick, Step, Step) | work(Pick, Few, Few)
type Upsets = List<Upset> where it.size <= 16

test "it agrees through many corrections, and the work that follows them" (upsets: Upsets) {
  set_time_limit(5m)
  expect_agreement(eventful_start, upsets.map(upset => match upset {
    :put_right(mistake, pick) => Action.put_right(mistake, pick)
    :nudge(pick, passed, rejected) => Action.nudge(pick, passed, rejected)
    :work(pick, passed, rejected) => Action.work(pick, passed, rejected)
  }))
}

// So that there's something to cancel: spares of both components, some of which have earned credit,
// a cancellation that's approved, and two open ones that can't both be. No institute has modules in
// transit.
const start_with_spares: List<Request> = head_start + [
  :inspect(Report { batch: 0, stage: 0, party: 1, reference: "lost", passed: 0, rejected: 2 }),
  :inspect(Report { batch: 1, stage: 0, party: 2, reference: "lost", passed: 0, rejected: 8 }),
  :decide(2, :approve),
  proposed(Terms { component: 0, kind: :spares, from: 2, units: [6, 5, 5] }),
  :decide(3, :approve),
  proposed(Terms { component: 0, kind: :cancel_spares, from: 2, units: [1, 1, 0] }),
  :decide(4, :approve),
  proposed(Terms { component: 0, kind: :cancel_spares, from: 1, units: [2, 2, 0] }),
  proposed(Terms { component: 0, kind: :cancel_spares, from: 2, units: [1, 3, 1] }),
]

fn proposed(terms: Terms) -> Request { :propose(Proposal { terms, reason: -1 }) }

type Cutback =
  | cancel(ComponentNumber, Member, [Few; 3])
  | propose(ComponentNumber, Member, [Few; 3])
  | approve(Pick)
  | nudge(Pick, Step, Step)
  | other(Action)

type Cutbacks = List<Cutback> where it.size <= 16

test "it agrees through many cancellations, and whatever comes between them" (cutbacks: Cutbacks) {
  set_time_limit(5m)
  expect_agreement(start_with_spares, cutbacks.map(cutback => match cutback {
    :cancel(component, from, few) => Action.amend(component, :cancel_spares, from, from, few)
    :propose(component, from, few) => Action.propose(component, :cancel_spares, from, from, few)
    :approve(pick) => Action.decide(pick, :approve)
    :nudge(pick, passed, rejected) => Action.nudge(pick, passed, rejected)
    :other(action) => action
  }))
}

type Traffic =
  | ship(ComponentNumber, Party, Few)
  | work(Pick, Few, Few)
  | amend(Kind, Member, to: Member, deliveries: Few)
  | propose(Kind, Member, to: Member, deliveries: Few)
  | approve(Pick)
  | recount(shipment: Pick, Step?)

type Traffics = List<Traffic> where it.size <= 16

test "it agrees on which amendments would cost a shipper its credit" (traffic: Traffics) {
  set_time_limit(5m)
  on_its_way: Request = :ship(Shipment { component: 0, party: 1, reference: "second", units: 1 })
  expect_agreement(start_with_spares + [on_its_way], traffic.map(step => match step {
    :ship(component, party, units) => Action.ship(component, party, units)
    :work(pick, passed, rejected) => Action.work(pick, passed, rejected)
    :amend(kind, from, to, units) => Action.amend(0, kind, from, to, [units, 0, 0])
    :propose(kind, from, to, units) => Action.propose(0, kind, from, to, [units, 0, 0])
    :approve(pick) => Action.decide(pick, :approve)
    :recount(pick, more) => Action.put_right(:shipment(more), pick)
  }))
}
