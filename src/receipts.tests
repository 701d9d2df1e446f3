import ./change { Entry }
import ./samples { doors, entry, proposed }

test "a receipt is named as earlier builds named it" {
  var change = proposed(doors())
  change.add(entry("ann", :approved("manager", [:scope("Widen both"), :cost(900)])))
  change.add(entry("ann", :withdrew("manager")))
  expect Receipt.of(change, 1001).file() == ".doors.0003.1001.48d7ecde3d79940f8c51e34480bdd8d2"
}

test "an entry is hashed the same once it has been saved and read back" (saved: Entry) {
  encoded = json.encode(saved)
  expect json.encode(json.decode<Entry>(json.pretty(encoded))) == encoded
}

test "the longest receipt fits in a file's name, and reads back" {
  change = Change.new(Name("a".repeat(200)), entry("fay", :revised(doors())))
  receipt = Receipt { ..Receipt.of(change, 1001), tag: tag_count - 1, position: 999_999_999 }
  expect receipt.file().size <= 255 and Receipt.parse(receipt.file()) == receipt
}

test "other files aren't receipts" {
  expect Receipt.parse(each("doors", ".draft-1001", ".doors.tar.gz.swp", "a.doors.1.1.0")) is none
}
