import ./samples { doors }

fn completion(from: Str, earlier_days: i128, days: Int) -> Text {
  date = time.Date.parse(from) else panic("that's a date")
  contract = Contract { sum: 0, contingency: 0, completion: date }
  figures = contract.figures(Terms { ..doors(), days }, Totals { days: earlier_days })
  figures.completion?.text() else "none"
}

test "completion moves by calendar days, within the years 1 to 9999" {
  expect completion("2028-02-27", 1, 1) == "2028-02-29"
  expect completion("2100-02-27", 3, -1) == "2100-03-01"
  expect completion("0001-01-02", 0, -1) == "0001-01-01"
  expect completion("0001-01-02", -1, -1) == "none"
  expect completion("9999-12-30", 1, 0) == "9999-12-31"
  expect completion("9999-12-30", 1, 1) == "none"
}

test "only the sum of the days has to be in range" {
  expect completion("2027-08-13", Int.max_value(), Int.max_value()) == "none"
  expect completion("2027-08-13", Int.min_value(), Int.max_value()) == "2027-08-12"
}
