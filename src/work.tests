// Institute 1 has promised all ten units.
fn ten_units() -> Work {
  Work.of(10, 10, Map.of_pairs([(1, Share { promised: 10 })])) else panic("the shares add up")
}

test "spares earn nothing" {
  var work = ten_units()
  work.accept(1, 12)
  work.accept(2, 3)
  expect work.share_of(1).credited == 10 and work.share_of(2).credited == 0
}

test "a rejected unit keeps its credit, and its replacement doesn't earn that again" {
  var work = ten_units()
  work.accept(1, 5)
  work.write_off(1, 3)
  expect work.share_of(1).credited == 5
  work.accept(1, 3)
  expect work.share_of(1).credited == 5
  work.accept(1, 1)
  expect work.share_of(1).credited == 6
}

test "shares that break a rule aren't loaded" {
  expect Work.of(10, 10, Map.of_pairs([(1, Share { promised: 9 })])) is none
  expect Work.of(10, 10, Map.of_pairs([(1, Share { promised: 10, credited: 11 })])) is none
  expect Work.of(10, 10, Map.of_pairs([(1, Share { promised: 10, good: 1 })])) is none
  expect Work.of(10, 9, Map.of_pairs([(1, Share { promised: 9 })])) is none
}

test "only unfinished units can be moved or paid for" {
  var work = ten_units()
  work.accept(1, 4)
  expect not work.transfer(1, 2, 7) and not work.replace_with_cash(1, 7)
  expect work.transfer(1, 2, 5) and work.replace_with_cash(1, 1)
  work.accept(1, 6)
  expect work.share_of(1) == Share { promised: 4, in_cash: 1, good: 10, credited: 4 }
  expect work.share_of(2) == Share { promised: 5 } and work.agreed == 10
}

test "approved spares are credited, but not those that were rejected" {
  var work = ten_units()
  work.accept(1, 13)
  work.write_off(1, 2)
  work.add_spares(1, 3)
  expect work.share_of(1).credited == 11 and work.agreed == 13
}

test "only spares can be cancelled, but it doesn't matter whose they were" {
  var work = ten_units()
  expect not work.cancel_spares(1, 1)
  work.add_spares(2, 3)
  expect not work.cancel_spares(1, 4) and work.cancel_spares(1, 2)
  expect not work.cancel_spares(2, 2) and work.cancel_spares(2, 1)
  expect work.share_of(1).promised == 8 and work.share_of(2).promised == 2 and work.agreed == 10
}

test "spares that have earned credit, or that cash has replaced, can't be cancelled" {
  var work = ten_units()
  work.add_spares(1, 4)
  work.accept(1, 11)
  work.write_off(1, 5)
  expect work.replace_with_cash(1, 1)
  expect not work.cancel_spares(1, 3) and work.cancel_spares(1, 2)
  expect work.share_of(1) == Share { promised: 11, in_cash: 1, good: 6, credited: 11 }
}
