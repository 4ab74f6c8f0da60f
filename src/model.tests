// A plain model of the service, which follows each unit by itself. It's written from README.md and
// NOTES.md, and shares no code with the server. Money is in cents, and a stage is its position.

// Party 0 is the laboratory. Agency 1 funds institutes 1 and 3, and agency 2 funds institute 2.
pub const agency_of = [0, 1, 2, 1]

pub type Kind = transfer | cash | spares | cancel_spares
pub type Decision = approve | reject | withdraw

// A component, an entry, an amendment or a correction is named by its position, which isn't its id.
pub data Shipment { component: Int, party: Int, reference: Text, units: Int }
pub data Report { batch: Int, stage: Int, party: Int, reference: Text, passed: Int, rejected: Int }
pub data Terms { component: Int, kind: Kind, from: Int, to: Int? = none, units: [Int; 3] }
pub data Proposal { terms: Terms, reason: Int, in_addition_to: Int? = none }
pub data Payment { agency: Int, reference: Text, cents: Int }

pub type Entry = shipment(Int) | report(Int) | payment(Int)

// Each kind of entry has only its own.
pub data Figures {
  units: Int? = none,
  passed: Int? = none,
  rejected: Int? = none,
  party: Int? = none,
  cents: Int? = none,
}

pub type Request =
  | ship(Shipment)
  | inspect(Report)
  | propose(Proposal)
  | decide(amendment: Int, Decision)
  | pay(Payment)
  | correct(Entry, to: Figures?)
  | rule_on(correction: Int, Decision)

// `done_by` has who did each of the stages that it has passed.
pub data Unit { batch: Int, done_by: List<Int> = [], is_rejected: Bool = false }

// The tables are by party and then stage.
pub data Component {
  quantity: Int,
  stage_values: [Int; 3],
  promised: [[Int; 3]; 4],
  in_cash: [[Int; 3]; 4] = [[0; 3]; 4],
  earned: [[Int; 3]; 4] = [[0; 3]; 4],
  units: List<Unit> = [],
}

pub data Amendment { proposal: Proposal, decision: Decision? = none }
pub data Credit { component: Int, stage: Int, party: Int, units: Int, cents: Int }

pub data Correction {
  entry: Entry,
  to: Figures?,
  changes: List<Credit>,
  decision: Decision? = none,
}

pub type Event = report(Int) | approval(Int)

// `total` is the project's. It's kept apart from the agencies' sums, and only adding or cancelling
// spares changes it. `pledged` has the components as they began.
pub data Model {
  pledged: List<Component>,
  components: List<Component>,
  cash_pledges: [Int; 3],
  total: Int,
  batches: List<Shipment> = [],
  reports: List<Report> = [],
  amendments: List<Amendment> = [],
  payments: List<Payment> = [],
  credits: List<Credit> = [],
  corrections: List<Correction> = [],
  void: List<Entry> = [],
  events: List<Event> = [],
}

// Returns the status that the request should get.
pub fn Model.answer(edit self, request: Request) -> Int {
  status = match request {
    :ship(shipment) => @ship(shipment)
    :inspect(report) => @inspect(report)
    :propose(proposal) => @propose(proposal)
    :decide(amendment, decision) => @decide(amendment, decision)
    :pay(payment) => @pay(payment)
    :correct(entry, to) => @correct(entry, to)
    :rule_on(correction, decision) => @rule_on(correction, decision)
  }

  @grant_credit()
  status
}

fn is_same(reference: Str, other: Str) -> Bool { reference.upper_ascii() == other.upper_ascii() }

fn positions(count: Int) -> List<Int> { List.filled_by(count, at => at) }

fn Model.ship(edit self, new: Shipment) -> Int {
  if new.units == 0 { return 400 }
  if new.party != 0 and @components[new.component].promised[new.party].sum() == 0 { return 409 }
  is_repeat = positions(@batches.size).any(at => {
    batch = @batches[at]
    not @void.has(:shipment(at))
      and batch.component == new.component
      and batch.party == new.party
      and is_same(batch.reference, new.reference)
  })

  if is_repeat { return 409 }

  @components[new.component].units.grow_by(new.units, Unit { batch: @batches.size })
  @batches.push(new)
  201
}

// The positions of the batch's units that await the stage, among those of its component.
pub fn Model.waiting(self, batch: Int, stage: Int) -> List<Int> {
  units = @components[@batches[batch].component].units
  positions(units.size).filter(at => {
    units[at].batch == batch and units[at].done_by.size == stage and not units[at].is_rejected
  })
}

pub fn Model.may_work(self, batch: Int, stage: Int, party: Int) -> Bool {
  if stage == 0 { return party == @batches[batch].party }
  party == 0 or @components[@batches[batch].component].promised[party][stage] > 0
}

fn Model.inspect(edit self, new: Report) -> Int {
  if new.passed + new.rejected == 0 { return 400 }
  is_repeat = positions(@reports.size).any(at => {
    report = @reports[at]
    not @void.has(:report(at))
      and report.batch == new.batch
      and report.stage == new.stage
      and is_same(report.reference, new.reference)
  })

  if is_repeat or not @judge(new) { return 409 }
  @events.push(:report(@reports.size))
  @reports.push(new)
  201
}

fn Model.judge(edit self, new: Report) -> Bool {
  judged = new.passed + new.rejected
  waiting = @waiting(new.batch, new.stage)
  if judged > waiting.size or not @may_work(new.batch, new.stage, new.party) { return false }

  component = @batches[new.batch].component
  edit units = @components[component].units
  for at in waiting[..new.passed] { units[at].done_by.push(new.party) }
  for at in waiting[new.passed..judged] { units[at].is_rejected = true }
  true
}

fn Model.is_possible(self, terms: Terms) -> Bool {
  component = @components[terms.component]
  exceeds_spares = [0, 1, 2].any(stage => terms.units[stage] > component.spares(stage))
  if terms.kind == :cancel_spares and exceeds_spares { return false }
  terms.kind == :spares or [0, 1, 2].all(stage => {
    terms.units[stage]
      <= component.promised[terms.from][stage] - component.earned[terms.from][stage]
  })
}

// The deliveries that each party would have credit for, if all that has been shipped passed.
fn Model.prospects(self, component: Int) -> List<Int> {
  var later = copy self
  for edit unit in later.components[component].units {
    if unit.done_by.is_empty() { unit.done_by.push(@batches[unit.batch].party) }
  }

  later.grant_credit()
  later.components[component].earned.map(by_stage => by_stage[0])
}

// Whether the board may approve these terms today. It's never asked again of an approved amendment.
fn Model.may_approve(self, terms: Terms) -> Bool {
  var amended = copy self
  if not amended.amend(terms) { return false }
  (before, after) = (@prospects(terms.component), amended.prospects(terms.component))
  [1, 2, 3].all(party => after[party] >= before[party])
}

fn Model.propose(edit self, new: Proposal) -> Int {
  if new.terms.units.sum() == 0 or new.terms.to == new.terms.from { return 400 }
  if @amendments.any(earlier => earlier.proposal.terms == new.terms and earlier.decision is none) {
    return 409
  }

  latest = @amendments.find_last_where(earlier => {
    earlier.proposal.terms == new.terms and earlier.decision == :approve
  })

  if latest is none and new.in_addition_to is not none { return 400 }
  if new.in_addition_to != latest or not @may_approve(new.terms) { return 409 }
  @amendments.push(Amendment { proposal: new })
  201
}

fn Model.decide(edit self, amendment: Int, decision: Decision) -> Int {
  terms = @amendments[amendment].proposal.terms
  if @amendments[amendment].decision is not none { return 409 }
  if decision == :approve {
    if not @may_approve(terms) or not @amend(terms) { return 409 }
    @events.push(:approval(amendment))
  }

  @amendments[amendment].decision = decision
  200
}

fn Model.amend(edit self, terms: Terms) -> Bool {
  if not @is_possible(terms) { return false }
  edit component = @components[terms.component]
  for stage, count in terms.units {
    component.promised[terms.from][stage] += if terms.kind == :spares { count } else { -count }

    if terms.to is some(to) { component.promised[to][stage] += count }
    if terms.kind == :cash { component.in_cash[terms.from][stage] += count }
    if terms.kind == :spares { @total += count * component.stage_values[stage] }
    if terms.kind == :cancel_spares { @total -= count * component.stage_values[stage] }
  }

  true
}

fn Model.pay(edit self, new: Payment) -> Int {
  if new.cents <= 0 { return 400 }
  is_repeat = positions(@payments.size).any(at => {
    payment = @payments[at]
    not @void.has(:payment(at))
      and payment.agency == new.agency
      and is_same(payment.reference, new.reference)
  })

  if is_repeat { return 409 }
  if new.cents > @sums(new.agency).cash_owed() { return 409 }
  @payments.push(new)
  201
}

// The model with only that entry changed, or none if no entry could have those figures.
fn Model.retyped(self, entry: Entry, to: Figures?) -> Model? {
  var right = copy self
  figures = to else {
    right.void.push_unique(entry)
    return right
  }

  match entry {
    :shipment(at) => {
      edit batch = right.batches[at]
      batch.units = figures.units else batch.units
      if batch.units == 0 { return none }
    }
    :report(at) => {
      edit report = right.reports[at]
      report.passed = figures.passed else report.passed
      report.rejected = figures.rejected else report.rejected
      report.party = figures.party else report.party
      if report.passed + report.rejected == 0 { return none }
    }
    :payment(at) => {
      edit payment = right.payments[at]
      payment.cents = figures.cents else payment.cents
      if payment.cents <= 0 { return none }
    }
  }

  right
}

// Starts again from the pledges, and does everything over with the entries as they now are. Returns
// the changes in credit, or none if anything would have been refused.
fn Model.live_again(edit self) -> List<Credit>? {
  var again = Model { ..copy self, components: @pledged, credits: [] }
  for at, batch in @batches {
    if @void.has(:shipment(at)) { continue }
    again.components[batch.component].units.grow_by(batch.units, Unit { batch: at })
  }

  for event in @events {
    fits = match event {
      :report(at) => @void.has(:report(at)) or again.judge(@reports[at])
      :approval(at) => again.amend(@amendments[at].proposal.terms)
    }

    if not fits { return none }
    again.grant_credit()
  }

  if [1, 2].any(agency => again.sums(agency).cash_owed() < 0) { return none }

  var changes = List<Credit>()
  for at, component in again.components {
    for stage, value in component.stage_values {
      for party in 0..4 {
        units = component.earned[party][stage] - @components[at].earned[party][stage]
        if units == 0 { continue }
        changes.push(Credit { component: at, stage, party, units, cents: units * value })
      }
    }
  }

  @components = again.components
  @credits += changes
  changes
}

fn Model.correct(edit self, entry: Entry, to: Figures?) -> Int {
  var right = @retyped(entry, to) else return 400
  is_open = @corrections.any(earlier => earlier.entry == entry and earlier.decision is none)
  if is_open or @void.has(entry) or right == self { return 409 }
  changes = right.live_again() else return 409
  @corrections.push(Correction { entry, to, changes })
  201
}

fn Model.rule_on(edit self, at: Int, decision: Decision) -> Int {
  if @corrections[at].decision is not none { return 409 }
  if decision == :approve {
    var right = @retyped(@corrections[at].entry, @corrections[at].to) else panic("it was proposed")
    changes = right.live_again() else return 409
    right.corrections[at].changes = changes
    self = right
  }

  @corrections[at].decision = decision
  200
}

pub fn Component.good(self, party: Int, stage: Int) -> Int {
  @units.count(unit => not unit.is_rejected and unit.done_by.get(stage) == party)
}

pub fn Component.spares(self, stage: Int) -> Int {
  [0, 1, 2, 3].sum(party => @promised[party][stage] + @in_cash[party][stage]) - @quantity
}

pub fn Component.missing(self, stage: Int) -> Int {
  @quantity - @units.count(unit => not unit.is_rejected and unit.done_by.size > stage)
}

fn Model.grant_credit(edit self) {
  for at, edit component in @components {
    for stage in 0..3 {
      for party in 1..4 {
        due = min(component.good(party, stage), component.promised[party][stage])
        units = due - component.earned[party][stage]
        if units <= 0 { continue }
        component.earned[party][stage] = due
        cents = units * component.stage_values[stage]
        @credits.push(Credit { component: at, stage, party, units, cents })
      }
    }
  }
}

pub data Sums {
  promised: Int = 0,
  credited: Int = 0,
  replacements: Int = 0,
  pledged: Int,
  in_cash: Int = 0,
  paid: Int = 0,
}

pub fn Sums.cash_owed(self) -> Int { @pledged + @in_cash - @paid }

// For one agency, or with none, for the whole project.
pub fn Model.sums(self, agency: Int?) -> Sums {
  var sums = Sums {
    pledged: if agency is some(id) { @cash_pledges[id] } else { @cash_pledges.sum() },
  }

  for party in 1..4 {
    if agency is some(id) and agency_of[party] != id { continue }
    sums.credited += @credits.filter(credit => credit.party == party).sum(credit => credit.cents)
    for component in @components {
      for stage, value in component.stage_values {
        sums.promised += component.promised[party][stage] * value
        sums.in_cash += component.in_cash[party][stage] * value
        lost = component.earned[party][stage] - component.good(party, stage)
        if lost > 0 and component.missing(stage) > 0 {
          sums.replacements += min(lost, component.missing(stage)) * value
        }
      }
    }
  }

  for at, payment in @payments {
    if @void.has(:payment(at)) { continue }
    if agency is none or agency == payment.agency { sums.paid += payment.cents }
  }

  sums
}
