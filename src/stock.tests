test "a range of units is traced to the lots that hold it" (sizes: List<u8>, from: u8, count: u8) {
  var lots = List<Lot>(), owners = List<Int>()
  for institute_id, units in sizes {
    lots.push(Lot { institute_id, units })
    owners.grow_by(units, institute_id)
  }

  to = Int(from) + count
  traced = lots_between(lots, from, to).flat_map(lot => List.filled(lot.units, lot.institute_id))
  expect traced == owners[min(Int(from), owners.size)..min(to, owners.size)]
}
