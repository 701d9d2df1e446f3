// A job's first orders, by number, and what they add up to.
import ./change { Entry }
import ./order { Order, OrderNumber }
import ./totals { Totals }

// All that's left of a change once its folder is archived.
pub data IssuedOrder { order: Order, issuing: Entry }

pub type Ledger { pub readonly orders: List<IssuedOrder> = [], running: List<Totals> = [Totals {}] }
  claim every position, issued in @orders { issued.order.number == position + 1 }
  claim @running.size == @orders.size + 1
  claim every count, totals in @running { is_sum_of(totals, @orders[..count]) }

pub spec fn is_sum_of(totals: Totals, orders: [IssuedOrder]) -> Bool {
  totals.cost == orders.sum(issued => issued.order.terms.cost.units)
    and totals.days == orders.sum(issued => issued.order.terms.days)
}

pub fn Ledger.new() -> Ledger { Ledger {} }

pub fn Ledger.next_number(self) -> OrderNumber { @orders.size + 1 }

pub fn Ledger.add(edit self, issued: IssuedOrder) {
  require issued.order.number == @next_number()
  claim @orders == old @orders + [issued]

  @running.push(@running[@orders.size].plus(issued.order.terms))
  @orders.push(issued)
}

pub fn Ledger.totals_before(self, number: OrderNumber) -> Totals {
  require number <= @next_number()
  claim is_sum_of(result, @orders[..number - 1])

  @running[number - 1]
}
