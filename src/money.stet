// Amounts, all in the one currency that the collaboration keeps its accounts in.

pub type Money = Decimal(2)

// Far more than a detector costs, and small enough that the project's totals can't overflow.
pub const max_amount: Money = 100_000_000_000

pub type Amount = Money where 0 <= it <= max_amount

// Whether this many units are together worth no more than the largest amount.
pub fn is_affordable(unit_value: Amount, units: Size) -> Bool {
  i128(unit_value.units) * units <= max_amount.units
}
