import ./terms { Money, Value }

test "a sum is printed as a cost is" (cost: Money) {
  expect money_text(cost.units) == Value.cost(cost).printed()
}

test "the smallest and the largest sums keep their signs and digits" {
  expect money_text(-5) == "-0.05"
  expect money_text(i128.min_value()) == "-1,701,411,834,604,692,317,316,873,037,158,841,057.28"
}
