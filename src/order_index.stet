// Which changes have been issued, and under which numbers, going by the names in orders/.
import ./order { OrderNumber }
import ./terms { Name }

pub type OrderIndex { numbers: Map<Name, OrderNumber> }

pub data BadIndex { problem: Text }

pub fn order_file(number: OrderNumber, change: Name) -> Text {
  "{number.zero_pad(4)}-{change}.json"
}

const receipt_prefix = ".issued-"

// An empty, hidden file that stays behind if someone moves an order away. Without it, the loss of
// the latest order would leave no gap to notice.
pub fn receipt_file(number: OrderNumber) -> Text { "{receipt_prefix}{number.zero_pad(4)}" }

fn parse_order_file(file: Str) -> (OrderNumber, Name)? {
  (digits, rest) = (try file.strip_suffix(".json")).cut('-')
  number = try OrderNumber.of(try digits.parse_digits(10))
  change = try Name.of(try rest)
  if file == order_file(number, change) { (number, change) } else { none }
}

// Fails at a gap, since the change whose order is gone would look open and could be issued again.
pub fn OrderIndex.of(files: [Text]) -> OrderIndex {
  var numbers = Map<Name, OrderNumber>()
  for (number, change) in files.filter_map(file => parse_order_file(file)).sorted() {
    expected = numbers.size + 1
    if number < expected {
      fail BadIndex { problem: "two orders are numbered {number}" }
    }

    if number > expected { fail BadIndex { problem: "order {expected} is missing" } }
    if numbers.has(change) { fail BadIndex { problem: "{change} has two orders" } }
    numbers[change] = number
  }

  for file in files {
    if file.strip_prefix(receipt_prefix)?.parse_digits(10) is some(used) and used > numbers.size {
      fail BadIndex { problem: "order {used} is missing" }
    }
  }

  OrderIndex { numbers }
}

pub fn OrderIndex.number_of(self, change: Name) -> OrderNumber? { @numbers.get(change) }

pub fn OrderIndex.latest_number(self) -> OrderNumber? { OrderNumber.of(@numbers.size) }

pub fn OrderIndex.next_number(self) -> OrderNumber { @numbers.size + 1 }
