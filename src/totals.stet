// Sums over changes. They're wider than one change's cost or days, so any number of those fit.
import ./terms { Terms }

pub type Cents = i128

pub data Totals { cost: Cents = 0, days: i128 = 0 }

pub fn Totals.plus(self, terms: Terms) -> Totals {
  claim result.cost == @cost + terms.cost.units and result.days == @days + terms.days

  Totals { cost: @cost + terms.cost.units, days: @days + terms.days }
}

// Prints an amount as a change's cost is printed.
pub fn money_text(amount: Cents) -> Text {
  sign = if amount < 0 { "-" } else { "" }
  "{sign}{(amount / 100).abs()}.{Int(amount % 100).abs().zero_pad(2)}".with_commas()
}
