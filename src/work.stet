// The rules of credit. They count the units of one stage of one component, and use no database.
import maps
import sql { Row }

// One institute's part in a stage.
pub data Share is Row {
  promised: Size = 0,  // units that it's to do in kind, including those that it has done
  in_cash: Size = 0,  // units that its agency pays for instead
  good: Size = 0,  // units that were accepted from it, and haven't been rejected at a later stage
  credited: Size = 0,  // units that it has earned the stage's value for
}

pub fn Share.unfinished(self) -> Int { @promised - @credited }

// Credit is the most good units that the institute has had at once, up to its promise. So a spare
// earns nothing, and nor does a unit that only replaces a rejected one.
fn Share.settle(edit self) { @credited = max(@credited, min(@promised, @good)) }

// The credit that it would have if this many more units were accepted.
pub spec fn Share.credited_with(self, units: Int) -> Int {
  max(@credited, min(@promised, @good + units))
}

fn Share.is_settled(self) -> Bool { min(@promised, @good) <= @credited <= @promised }

// `quantity` is what the assembly needs, and `agreed` includes spares. `shares` is by institute id.
pub type Work {
  pub readonly quantity: Size,
  pub readonly agreed: Size,
  pub readonly shares: Map<Int, Share>,
}
  // Never fewer units are agreed than the assembly needs.
  claim @agreed >= @quantity
  claim every method { @quantity == old @quantity }
  // Each agreed unit is one institute's to do or to pay for.
  claim maps.sum(@shares, share => share.promised) + maps.sum(@shares, share => share.in_cash)
    == @agreed
  // Nobody is credited beyond their promise, or denied credit for a good unit within it.
  claim every _, share in @shares {
    share.credited <= share.promised and share.credited >= min(share.good, share.promised)
  }
  // Only adding or cancelling spares changes the total.
  claim every method except [add_spares, cancel_spares] { @agreed == old @agreed }
  // Nobody loses credit.
  claim every method {
    every id: Int { @share_of(id).credited >= (old self).share_of(id).credited }
  }

// Returns none if the shares break the rules above.
pub fn Work.of(quantity: Size, agreed: Size, take shares: Map<Int, Share>) -> Work? {
  claim if result is some(work) {
    work.quantity == quantity and work.agreed == agreed and work.shares == old shares
  }

  // Shares that keep the rules are never refused.
  claim if maps.sum(old shares, share => share.promised)
          + maps.sum(old shares, share => share.in_cash)
        == agreed
      and agreed >= quantity
      and every _, share in old shares {
        min(share.good, share.promised) <= share.credited <= share.promised
      } {
    result is not none
  }

  total = maps.sum(shares, share => share.promised) + maps.sum(shares, share => share.in_cash)
  if total != agreed or agreed < quantity { return none }
  if not shares.all((_, share) => share.is_settled()) { return none }
  Work { quantity, agreed, shares }
}

pub fn Work.spares(self) -> Int { @agreed - @quantity }

pub fn Work.share_of(self, institute: Int) -> Share {
  claim if @shares.has(institute) {
    result == @shares[institute]
  } else {
    result.promised + result.in_cash + result.good + result.credited == 0
  }

  @shares.get(institute) else Share {}
}

// The laboratory has accepted these units from the institute.
pub fn Work.accept(edit self, institute: Int, units: Size) {
  spec before = (old self).share_of(institute)
  claim @share_of(institute).good == before.good + units
  claim @share_of(institute).credited == before.credited_with(units)
  claim @share_of(institute).promised == before.promised
  claim @share_of(institute).in_cash == before.in_cash
  claim every other: Int {
    other == institute or @share_of(other) == (old self).share_of(other)
  }

  var share = @share_of(institute)
  share.good += units
  share.settle()
  @shares[institute] = share
}

// Units that passed this stage have been rejected at a later one.
pub fn Work.write_off(edit self, institute: Int, units: Size) {
  require units <= @share_of(institute).good
  spec before = (old self).share_of(institute)
  claim @share_of(institute) == Share { ..before, good: before.good - units }
  claim every other: Int {
    other == institute or @share_of(other) == (old self).share_of(other)
  }

  var share = @share_of(institute)
  share.good -= units
  @shares[institute] = share
}

// Moves unfinished units to another institute, whose spares then count toward them. Returns false
// if `from` doesn't have that many.
pub fn Work.transfer(edit self, from: Int, to: Int, units: Size) -> Bool {
  require from != to
  spec giver = (old self).share_of(from)
  spec taker = (old self).share_of(to)
  claim result == (units <= giver.promised - giver.credited)
  claim result or identical(self, old self)
  claim if result {
    @share_of(from) == Share { ..giver, promised: giver.promised - units }
  }

  claim if result { has_taken_on(taker, @share_of(to), units) }
  claim every other: Int {
    other == from or other == to or @share_of(other) == (old self).share_of(other)
  }

  var giving = @share_of(from), taking = @share_of(to)
  if units > giving.unfinished() { return false }
  giving.promised -= units
  taking.promised += units
  taking.settle()
  @shares[from] = giving
  @shares[to] = taking
  true
}

// The institute's agency pays for these unfinished units instead. Returns false if it doesn't have
// that many.
pub fn Work.replace_with_cash(edit self, institute: Int, units: Size) -> Bool {
  spec before = (old self).share_of(institute)
  claim result == (units <= before.promised - before.credited)
  claim result or identical(self, old self)
  claim if result {
    @share_of(institute)
      == Share { ..before, promised: before.promised - units, in_cash: before.in_cash + units }
  }

  claim every other: Int {
    other == institute or @share_of(other) == (old self).share_of(other)
  }

  var share = @share_of(institute)
  if units > share.unfinished() { return false }
  share.promised -= units
  share.in_cash += units
  @shares[institute] = share
  true
}

// Raises the agreed quantity and the institute's promise. Spares that it already has then count.
pub fn Work.add_spares(edit self, institute: Int, units: Size) {
  claim @agreed == old @agreed + units
  claim has_taken_on((old self).share_of(institute), @share_of(institute), units)
  claim every other: Int {
    other == institute or @share_of(other) == (old self).share_of(other)
  }

  var share = @share_of(institute)
  share.promised += units
  share.settle()
  @shares[institute] = share
  @agreed += units
}

// Lowers the agreed number and the institute's promise. Returns false if the stage doesn't have
// that many spares, or the institute that many unfinished units.
pub fn Work.cancel_spares(edit self, institute: Int, units: Size) -> Bool {
  spec before = (old self).share_of(institute)
  claim result == (units <= old @agreed - @quantity and units <= before.promised - before.credited)
  claim result or identical(self, old self)
  claim if result {
    @agreed == old @agreed - units
      and @share_of(institute) == Share { ..before, promised: before.promised - units }
  }

  claim every other: Int {
    other == institute or @share_of(other) == (old self).share_of(other)
  }

  var share = @share_of(institute)
  if units > @spares() or units > share.unfinished() { return false }
  share.promised -= units
  @shares[institute] = share
  @agreed -= units
  true
}

spec fn has_taken_on(before: Share, after: Share, units: Int) -> Bool {
  after.promised == before.promised + units
    and after.credited == max(before.credited, min(after.promised, before.good))
    and after.good == before.good
    and after.in_cash == before.in_cash
}

// However a stage is shared, no more units are credited or paid for than were agreed.
pub proof fn no_unit_counts_twice(work: Work) {
  claim maps.sum(work.shares, share => share.credited)
      + maps.sum(work.shares, share => share.in_cash)
    <= work.agreed
}
