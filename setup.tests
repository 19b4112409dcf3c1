fn currency(notes: [(Value, Length)]) -> List<Denomination> {
  notes.map(((value, length)) => Denomination { value, length })
}

test "a currency's notes have to be told apart by their lengths" {
  expect Setup(currency([(5, 120), (10, 126)]), 100, [], 10) succeeds
  expect Setup(currency([(5, 120), (10, 125)]), 100, [], 10) fails :lengths_too_close(5, 10)
  expect Setup(currency([(5, 120), (5, 140)]), 100, [], 10) fails :repeated_value(5)
  expect Setup([], 100, [], 10) fails :no_denominations
}

test "values are limited by their ratio, and not by their size" {
  expect Setup(currency([(500_000, 120), (500_000_000, 130)]), 100, [], 10) succeeds
  expect Setup(currency([(1, 120), (1001, 130)]), 100, [], 10) fails :value_too_large(1001)
}

test "the stores have to fit the machine and the currency" {
  notes = currency([(5, 120)])
  fives = Store { values: [5], capacity: 10 }
  expect Setup(notes, 100, List.filled(8, fives), 10) succeeds
  expect Setup(notes, 100, List.filled(9, fives), 10) fails :too_many_stores
  expect Setup(notes, 100, [Store { values: [5, 7], capacity: 10 }], 10) fails :unknown_value(7)
}
