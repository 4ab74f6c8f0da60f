// Who may be named in a report, and who loses the units that it rejects. New reports and replayed
// ones both go by these rules, which use no database.
import sql { Row }
import ./collaboration { laboratory_id }
import ./stages { Stage }
import ./stock { Stock }
import ./work { Work }

// A delivery is the shipper's work. Anything else is the laboratory's, or needs a pledge.
pub fn may_work(work: Work, stage: Stage, shipper_id: Int, institute_id: Int) -> Bool {
  if stage == :delivery { return institute_id == shipper_id }
  institute_id == laboratory_id or work.share_of(institute_id).promised > 0
}

// Some of a batch's units, and the institute that tested them.
pub data Lot is Row { institute_id: Int, units: Size }

// Units that have passed their test, in that order. `units` is how many the lots hold.
pub type Tested { lots: Deque<Lot> = Deque(), units: Int = 0 }

pub fn Tested.of(lots: [Lot]) -> Tested {
  var tested = Tested {}
  for lot in lots { tested.add(lot) }
  tested
}

pub fn Tested.add(edit self, lot: Lot) {
  @lots.push_back(lot)
  @units += lot.units
}

// Removes that many of the earliest units, and returns who tested them.
fn Tested.take_first(edit self, units: Size) -> List<Lot> {
  claim result.sum(lot => lot.units) == units

  var taken = List<Lot>(), left = units
  while left > 0 {
    invariant taken.sum(each => each.units) + left == units

    lot = @lots.pop_front() else panic("no more units are installed or rejected than were tested")
    part = min(lot.units, left)
    if part < lot.units { @lots.push_front(Lot { ..lot, units: lot.units - part }) }
    if part > 0 { taken.push(Lot { ..lot, units: part }) }
    left -= part
  }

  @units -= units
  taken
}

// `tested` ends with the units that await installation, and may still have those before them.
pub data BatchState { shipper_id: Int, stock: Stock, tested: Tested }

// Units that stop counting as an institute's good ones, at a stage that they had passed.
pub data Loss { stage: Stage, institute_id: Int, units: Size }

// Who loses the units that the latest report rejected at this stage, which the stock has to count
// already. An institute has one loss at most for each stage.
pub fn BatchState.take_rejected(edit self, stage: Stage, rejected: Size) -> List<Loss> {
  if stage == :delivery or rejected == 0 { return [] }
  var losses: List<Loss> = [Loss { stage: :delivery, institute_id: @shipper_id, units: rejected }]
  if stage == :testing { return losses }

  // Units have no serial numbers, so they're taken to be installed in the order that they were
  // tested, and in each report those that pass come first. So the rejected ones are the last before
  // those that still wait.
  _ = @tested.take_first(@tested.units - @stock.awaiting_installation - rejected)
  var by_tester = Map<Int, Size>()
  for lot in @tested.take_first(rejected) {
    by_tester.get_or_insert(lot.institute_id, 0) += lot.units
  }

  losses + by_tester.map((institute_id, units) => Loss { stage: :testing, institute_id, units })
}
