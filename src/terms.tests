test "a name can't leave its folder, hide, or be spelled two ways" {
  expect is_name("gym-roof_2")
  expect not is_name(each("", "..", "a/b", ".draft", "-x", "Ann", "a b"))
  expect is_name("a".repeat(200)) and not is_name("a".repeat(201))
}

test "free text stays on its line" {
  expect is_line("Café doors, 2 × 36\"")
  expect not is_line(
    each("", "  ", "a\nb", "a\rb", "a\tb", "\u{1b}[2J", "a\u{2028}b", "\u{202e}01")
  )
}

test "a revision changes only the fields that it sets" (terms: Terms, cost: Money) {
  expect terms.edited(Edits {}) == terms
  expect terms.edited(Edits { cost }) == Terms { ..terms, cost }
}

test "terms that agree on every field are the same" (terms: Terms, edits: Edits) {
  other = terms.edited(edits)
  expect Field.all.all(field => other.has(terms.get(field))) == (other == terms)
}

test "a fingerprint is what sha256sum gives for the printed values" {
  doors = Terms { title: "Gym doors", scope: "Widen both", trade: "general", cost: 24_000, days: 0 }
  expect doors.fingerprint() == "f017726a107ade43801e3d316e58319a"

  credit = Terms { ..doors, title: " Café ", cost: -123_456.5, days: -1000 }
  expect credit.fingerprint() == "1b37c7957d1ee55f8c53dfd4944dff9c"
}

test "other values have another fingerprint" (terms: Terms, edits: Edits) {
  other = terms.edited(edits)
  expect (other.fingerprint() == terms.fingerprint()) == (other == terms)
}

test "no amount that Money holds is called too large" (cost: Money) {
  expect not is_too_large(cost.text())
  expect not is_too_large(each("92233720368547758.07", "-92233720368547758.08"))
}
