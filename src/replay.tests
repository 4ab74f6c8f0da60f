import ./inspection { Tested }
import ./stock { Stock }
import ./work { Share }

const pisa = 1
const bonn = 2

fn pledged_by(institute_id: Int) -> Work {
  Work.of(10, 10, Map.of_pairs([(institute_id, Share { promised: 10 })])) else panic("that adds up")
}

// Pisa has pledged ten deliveries, and shipped twenty units. Bonn has pledged the other stages.
fn start() -> Replay {
  Replay {
    works: [pledged_by(pisa), pledged_by(bonn), pledged_by(bonn)],
    batches: Map.of_pairs([
      (1, BatchState { shipper_id: pisa, stock: Stock { in_transit: 20 }, tested: Tested.of([]) }),
    ]),
  }
}

fn report(stage: Stage, institute_id: Int, passed: Units, rejected: Units = 0) -> Event {
  :report(Report { id: 1, batch_id: 1, stage, institute_id, passed, rejected })
}

fn approval(change: Change, units: StageUnits) -> Event {
  :approval(Approval { amendment_id: 1, change, units })
}

fn replayed(events: [Event]) -> Replay {
  var replay = start()
  expect replay.run(events) is none
  replay
}

test "credit depends on whether a rejection came before a delivery or after it" {
  six = report(:delivery, pisa, 6)
  four = report(:delivery, pisa, 4)
  failed = report(:testing, bonn, 4, rejected: 2)
  expect replayed([six, failed, four]).works[0].share_of(pisa).credited == 8
  expect replayed([six, four, failed]).works[0].share_of(pisa).credited == 10
  expect replayed([six, four, failed]).batches[1].stock
    == Stock { in_transit: 10, awaiting_test: 4, awaiting_installation: 4, rejected: 2 }
}

test "spares earn only for the good units that there were at their approval, or after it" {
  twelve = report(:delivery, pisa, 12)
  failed = report(:testing, bonn, 0, rejected: 1)
  spares = approval(:spares(pisa), StageUnits { delivery: 2 })
  expect replayed([twelve, failed, spares]).works[0].share_of(pisa).credited == 11
  expect replayed([twelve, spares, failed]).works[0].share_of(pisa).credited == 12
}

test "units that are rejected at installation are taken from their testers in order" {
  tests = replayed([
    approval(:transfer(bonn, pisa), StageUnits { testing: 5 }),
    report(:delivery, pisa, 10),
    report(:testing, pisa, 3),
    report(:testing, bonn, 0, rejected: 1),
    report(:testing, bonn, 4),
    report(:installation, bonn, 1),
    report(:installation, bonn, 1, rejected: 3),
  ]).works[1]
  expect tests.share_of(pisa) == Share { promised: 5, good: 2, credited: 3 }
  expect tests.share_of(bonn) == Share { promised: 5, good: 2, credited: 4 }
}

test "a replay stops at the first report or approval that would have been refused" {
  refused = each(
    report(:delivery, pisa, 14),
    report(:delivery, bonn, 1),
    report(:testing, bonn, 7, rejected: 1),
    report(:testing, pisa, 1),
    report(:installation, bonn, 1),
    approval(:cash(pisa), StageUnits { delivery: 4 }),
    approval(:transfer(pisa, bonn), StageUnits { delivery: 3, testing: 1 }),
  )
  var replay = start()
  expect replay.run([report(:delivery, pisa, 7), refused, report(:delivery, pisa, 99)]) == refused
}
