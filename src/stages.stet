// The stages in which a unit earns its value.
import json { Json }
import sql { Row }
import ./money { Amount }

// In the order that a unit passes them.
pub type Stage = delivery | testing | installation
pub Stage is Json
pub Stage is Row

pub const max_units = 100_000_000

pub type Units = Int where 0 <= it <= max_units
pub type Quantity = Int where 1 <= it <= max_units

// A number of units for each stage.
pub data StageUnits is Json, Row {
  delivery: Units = 0,
  testing: Units = 0,
  installation: Units = 0,
}

pub fn StageUnits.at(self, stage: Stage) -> Units {
  claim result == [@delivery, @testing, @installation][Int(stage)]

  match stage {
    :delivery => @delivery
    :testing => @testing
    :installation => @installation
  }
}

type Percent = Int where 0 <= it <= 100

// How much of a unit's value each stage earns.
pub data Percentages is Json { delivery: Percent, testing: Percent, installation: Percent }
  where delivery + testing + installation == 100, "must add up to 100"

pub data StageValues { delivery: Amount, testing: Amount, installation: Amount }

// Rounds the running total down, so that the stages add up exactly and no cent is earned early.
pub fn Percentages.split(self, value: Amount) -> StageValues {
  claim result.at(:delivery) + result.at(:testing) + result.at(:installation) == value
  claim is_within_a_cent(result.at(:delivery), value, @delivery)
  claim is_within_a_cent(result.at(:testing), value, @testing)
  claim is_within_a_cent(result.at(:installation), value, @installation)

  delivered = value.units * @delivery / 100
  tested = value.units * (@delivery + @testing) / 100
  StageValues {
    delivery: money.Money.units(delivered),
    testing: money.Money.units(tested - delivered),
    installation: money.Money.units(value.units - tested),
  }
}

spec fn is_within_a_cent(part: Amount, whole: Amount, percent: Int) -> Bool {
  -100 < part.units * 100 - whole.units * percent < 100
}

pub fn StageValues.at(self, stage: Stage) -> Amount {
  match stage {
    :delivery => @delivery
    :testing => @testing
    :installation => @installation
  }
}

expect Percentages { delivery: 33, testing: 67, installation: 0 }.split(0.05)
  == StageValues { delivery: 0.01, testing: 0.04, installation: 0 }
