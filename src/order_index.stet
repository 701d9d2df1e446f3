// Which changes have been issued, and under which numbers, going by the names in orders/.
import ./order { OrderNumber }
import ./terms { Name }

pub type OrderIndex { numbers: Map<Name, OrderNumber> }

pub data BadIndex { problem: Text }

pub fn order_file(number: OrderNumber, change: Name) -> Text {
  "{number.zero_pad(4)}-{change}.json"
}

fn parse_order_file(file: Str) -> (OrderNumber, Name)? {
  (digits, rest) = (try file.strip_suffix(".json")).cut('-')
  number = try OrderNumber.of(try digits.parse_digits(10))
  change = try Name.of(try rest)
  if file == order_file(number, change) { (number, change) } else { none }
}

// Fails at a gap, since the change whose order is gone would look open and could be issued again.
pub fn OrderIndex.of(files: [Text]) -> OrderIndex {
  var numbers = Map<Name, OrderNumber>()
  for (number, change) in files.filter_map(file => parse_order_file(file)).sorted() {
    expected = numbers.size + 1
    if number < expected {
      fail BadIndex { problem: "two orders are numbered {number}" }
    }

    if number > expected { fail BadIndex { problem: "order {expected} is missing" } }
    if numbers.has(change) { fail BadIndex { problem: "{change} has two orders" } }
    numbers[change] = number
  }

  OrderIndex { numbers }
}

pub fn OrderIndex.number_of(self, change: Name) -> OrderNumber? { @numbers.get(change) }

pub fn OrderIndex.next_number(self) -> OrderNumber { @numbers.size + 1 }
