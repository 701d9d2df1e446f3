// The contract that a job's orders change, and where a change leaves it.
import time
import ./policy { CostLimit }
import ./terms { Money, Terms }
import ./totals { Cents, Totals }

pub data Contract { sum: CostLimit, contingency: CostLimit, completion: time.Date }
  where completion.year >= 1, "there's no year 0"

// `completion` is none if it's outside the years 1 to 9999.
pub data Figures {
  original_sum: Money,
  earlier_cents: Cents,
  new_sum_cents: Cents,
  left_cents: Cents,
  completion: time.Date?,
}

// 0001-01-01 and 9999-12-31, as days from 1970.
const first_day = -719_162
const last_day = 2_932_896

pub spec fn Contract.gives(self, figures: Figures, terms: Terms, earlier: Totals) -> Bool {
  day = @completion.day_number() + earlier.days + terms.days
  figures.original_sum == @sum
    and figures.earlier_cents == earlier.cost
    and figures.new_sum_cents == @sum.units + earlier.cost + terms.cost.units
    and figures.left_cents == @contingency.units - earlier.cost - terms.cost.units
    and match figures.completion {
      some(date) => date.day_number() == day and first_day <= day
      none => not (first_day <= day <= last_day)
    }
}

pub fn Contract.figures(self, terms: Terms, earlier: Totals) -> Figures {
  claim @gives(result, terms, earlier)

  total = earlier.plus(terms)
  day = total.days + @completion.day_number()
  Figures {
    original_sum: @sum,
    earlier_cents: earlier.cost,
    new_sum_cents: total.cost + @sum.units,
    left_cents: @left_after(total),
    completion: if first_day <= day <= last_day {
      time.Date.from_day_number(Int(day))
    } else {
      none
    },
  }
}

pub fn Contract.left_after(self, total: Totals) -> Cents { i128(@contingency.units) - total.cost }
