// Where a batch's units are.
import sql { Row }
import ./stages { Stage }

pub data Stock is Row {
  in_transit: Size = 0,
  awaiting_test: Size = 0,
  awaiting_installation: Size = 0,
  installed: Size = 0,
  rejected: Size = 0,  // at any stage, including units that never arrived
}

pub fn Stock.awaiting(self, stage: Stage) -> Size {
  // They're the units that have passed the stage before, and not this one.
  claim result + @past(stage) == match stage {
    :delivery => @total() - @rejected
    :testing => @past(:delivery)
    :installation => @past(:testing)
  }

  match stage {
    :delivery => @in_transit
    :testing => @awaiting_test
    :installation => @awaiting_installation
  }
}

// The units that have passed this stage, and haven't been rejected since.
pub fn Stock.past(self, stage: Stage) -> Int {
  match stage {
    :delivery => @awaiting_test + @awaiting_installation + @installed
    :testing => @awaiting_installation + @installed
    :installation => @installed
  }
}

spec fn Stock.total(self) -> Int {
  @in_transit + @awaiting_test + @awaiting_installation + @installed + @rejected
}

// Returns the stock after an inspection, or none if fewer units than that are awaiting the stage.
pub fn Stock.inspected(self, stage: Stage, passed: Size, rejected: Size) -> Stock? {
  claim (result is not none) == (passed + rejected <= @awaiting(stage))
  claim if result is some(after) {
    after.total() == @total() and after.rejected == @rejected + rejected
  }

  // Units only get past this stage, and those that are rejected stop counting for earlier ones.
  claim every other: Stage {
    if result is some(after) {
      if other == stage {
        after.past(other) == @past(other) + passed
      } else if Int(other) < Int(stage) {
        after.past(other) == @past(other) - rejected
      } else {
        after.past(other) == @past(other)
      }
    }
  }

  left = try Size.of(@awaiting(stage) - passed - rejected)
  counted = Stock { ..self, rejected: @rejected + rejected }
  match stage {
    :delivery => Stock { ..counted, in_transit: left, awaiting_test: @awaiting_test + passed }
    :testing => Stock {
      ..counted,
      awaiting_test: left,
      awaiting_installation: @awaiting_installation + passed,
    }
    :installation => Stock {
      ..counted,
      awaiting_installation: left,
      installed: @installed + passed,
    }
  }
}
