// Each lot has a tester of its own. Also returns each unit's tester.
fn lots_of(sizes: [u8]) -> (List<Lot>, List<Int>) {
  var lots = List<Lot>(), testers = List<Int>()
  for institute_id, units in sizes {
    lots.push(Lot { institute_id, units })
    testers.grow_by(units, institute_id)
  }

  (lots, testers)
}

test "a range of units is traced to the lots that hold it" (sizes: List<u8>, from: u8, count: u8) {
  (lots, testers) = lots_of(sizes)
  (start, end) = (min(Int(from), testers.size), min(Int(from) + count, testers.size))
  var tested = Tested.of(lots)
  _ = tested.take_first(start)
  traced = tested.take_first(end - start).flat_map(lot => List.filled(lot.units, lot.institute_id))
  expect traced == testers[start..end]
}

test "each installation's rejected units are lost by their shipper and their testers" (
  sizes: List<u8>,
  reports: List<(u8, u8)>,
) {
  (lots, testers) = lots_of(sizes)
  stock = Stock { awaiting_installation: testers.size }
  var batch = BatchState { shipper_id: -1, stock, tested: Tested.of(lots) }, judged = 0
  for (passed, rejected) in reports {
    batch.stock = batch.stock.inspected(:installation, passed, rejected) else continue
    judged += Int(passed) + rejected
    lost = batch.take_rejected(:installation, rejected)
      .flat_map(loss => List.filled(loss.units, (loss.stage, loss.institute_id)))
    expect lost
      == List.filled(rejected, (Stage.delivery, -1))
        + testers[judged - rejected..judged].map(tester => (Stage.testing, tester))
  }
}
