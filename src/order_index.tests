test "other files in the folder don't count" {
  index = OrderIndex.of([".draft-7", "0001-gym-roof.json", "0001-gym-roof.pdf", "2-x.json"])
  expect index.number_of("gym-roof") == 1 and index.number_of("x") is none
  expect index.next_number() == 2
}

test "numbers go on past four digits" {
  files = List.filled_by(10_001, at => "{(at + 1).zero_pad(4)}-change-{at}.json").sorted()
  expect OrderIndex.of(files).next_number() == 10_002
}

test "a gap or a repeat is noticed" {
  expect OrderIndex.of([".issued-0001"]) fails BadIndex {
    problem: "order 1 is missing, though .issued-0001 is there",
  }

  expect OrderIndex.of(["0002-a.json"]) fails BadIndex {
    problem: "order 1 is missing, though 0002-a.json is there",
  }

  expect OrderIndex.of(["0001-a.json", "0001-b.json"]) fails BadIndex {
    problem: "two orders are numbered 1: 0001-a.json and 0001-b.json",
  }

  expect OrderIndex.of(["0001-a.json", "0002-a.json"]) fails BadIndex {
    problem: "a has two orders: 0001-a.json and 0002-a.json",
  }
}

test "a folder is accepted just when its orders count up from 1, each for its own change" {
  var files = List<Text>(), numbers = List<Int>(), changes = Set<Text>()
  for change in ["b", "a-1", "1-a"] {
    for number in reverse 1..4 {
      if each(false, true) {
        files.push("000{number}-{change}.json")
        numbers.push(number)
        changes.add(change)
      }
    }
  }

  count = files.size
  if changes.size == count and numbers.sorted() == List.filled_by(count, at => at + 1) {
    expect OrderIndex.of(files).next_number() == count + 1
  } else {
    expect OrderIndex.of(files) fails BadIndex { .. }
  }
}
