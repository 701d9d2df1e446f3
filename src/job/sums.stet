// Adds up a job's orders, reading each only once it's needed.
part of job

fn Job.read_orders_before(edit self, number: OrderNumber) {
  claim if succeeds { number <= @ledger.next_number() }

  while @ledger.next_number() < number { @ledger.add(@read_order(@ledger.next_number())) }
}

pub fn Job.read_all_orders(edit self) { @read_orders_before(@index.next_number()) }

// These are the sums of just the orders with lower numbers, as they were read.
spec fn Job.adds_up_to(self, earlier: Totals, number: OrderNumber) -> Bool {
  number - 1 <= @ledger.orders.size and is_sum_of(earlier, @ledger.orders[..number - 1])
}

// Sums the orders that come before this change. If its policy has no use for that, none is read or
// counted, so a job without a contract or a `total_at_least` isn't slowed or stopped by them.
pub fn Job.totals_before(edit self, name: Name) -> Totals {
  spec its_number = (old @index).number_of(name) else (old @index).next_number()
  claim if succeeds and in_force(@policies.current, @policies.kept, its_number).uses_totals() {
    @adds_up_to(result, its_number)
  }

  number = @index.number_of(name) else @index.next_number()
  if not @policies.for_order(number).uses_totals() { return Totals {} }

  @read_orders_before(number)
  @ledger.totals_before(number)
}
