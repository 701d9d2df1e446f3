// Which changes have been issued, and under which numbers, going by the names in orders/.
import ./order { OrderNumber }
import ./terms { Name }

pub type OrderIndex { numbers: Map<Name, OrderNumber> }
  // With no number used twice, these leave no room for a gap.
  claim every _, number in @numbers { number <= @numbers.size }
  claim every change, number in @numbers {
    every other, other_number in @numbers { change == other or number != other_number }
  }

pub data BadIndex { problem: Text }

pub fn order_file(number: OrderNumber, change: Name) -> Text {
  "{number.zero_pad(4)}-{change}.json"
}

const marker_prefix = ".issued-"

// An empty, hidden file that stays behind if someone moves an order away. Without it, the loss of
// the latest order would leave no gap to notice.
pub fn marker_file(number: OrderNumber) -> Text { "{marker_prefix}{number.zero_pad(4)}" }

pub fn parse_order_file(file: Str) -> (OrderNumber, Name)? {
  claim every number: OrderNumber {
    every change: Name {
      (result == (number, change)) == (file == order_file(number, change))
    }
  }

  (digits, rest) = (try file.strip_suffix(".json")).cut('-')
  number = try OrderNumber.of(try digits.parse_digits(10))
  change = try Name.of(try rest)
  if file == order_file(number, change) { (number, change) } else { none }
}

fn sorted_orders(files: [Text]) -> List<(OrderNumber, Name)> {
  claim every number: OrderNumber {
    every change: Name {
      result.has((number, change)) == files.has(order_file(number, change))
    }
  }

  files.filter_map(file => parse_order_file(file)).sorted()
}

fn parse_marker_file(file: Str) -> Int? {
  claim every number: OrderNumber {
    if file == marker_file(number) { result == number }
  }

  file.strip_prefix(marker_prefix)?.parse_digits(10)
}

// It has just the orders that are among these files, and no marker there is for a later one.
pub spec fn OrderIndex.covers(self, files: [Text]) -> Bool {
  every number: OrderNumber {
    (if files.has(marker_file(number)) { number <= @numbers.size }) and every change: Name {
      (@numbers.get(change) == number) == files.has(order_file(number, change))
    }
  }
}

// The order may have been lost, or the file that points to it may be a stray.
fn missing_order(number: Int, file: Str) -> BadIndex {
  BadIndex { problem: "order {number} is missing, though {file} is there" }
}

// Fails at a gap, since the change whose order is gone would look open and could be issued again.
pub fn OrderIndex.of(files: [Text]) -> OrderIndex {
  claim if succeeds { result.covers(files) }

  var numbers = Map<Name, OrderNumber>()
  orders = sorted_orders(files)
  for position, (number, change) in orders {
    invariant every name, used in numbers { used <= numbers.size and orders.has((used, name)) }
    invariant every done in orders[..position] { numbers.get(done.1) == done.0 }

    expected = numbers.size + 1
    file = order_file(number, change)
    if number < expected {
      rival = order_file(number, orders[position - 1].1)
      fail BadIndex { problem: "two orders are numbered {number}: {rival} and {file}" }
    }

    if number > expected { fail missing_order(expected, file) }
    if numbers.get(change) is some(earlier) {
      fail BadIndex { problem: "{change} has two orders: {order_file(earlier, change)} and {file}" }
    }

    numbers[change] = number
  }

  for file in files {
    if parse_marker_file(file) is some(used) and used > numbers.size {
      fail missing_order(used, file)
    }
  }

  OrderIndex { numbers }
}

pub fn OrderIndex.number_of(self, change: Name) -> OrderNumber? { @numbers.get(change) }

// The change that was issued under this number.
pub fn OrderIndex.change_at(self, number: OrderNumber) -> Name { @numbers.key_at(number - 1) }

pub fn OrderIndex.count(self) -> Int { @numbers.size }

pub fn OrderIndex.latest_number(self) -> OrderNumber? { OrderNumber.of(@numbers.size) }

pub fn OrderIndex.next_number(self) -> OrderNumber {
  claim every change: Name {
    if @number_of(change) is some(used) { used < result }
  }

  @numbers.size + 1
}
