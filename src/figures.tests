test "amounts are read as budgets print them" {
  expect kind_of(each("1,200", "1200", "$1,200", "1,200.00", "+1,200", "1,200**"))
    == :amount(120_000)
  expect kind_of(each("(35.5)", "-35.50", "−35.50", "35.50-", "$(35.50)", "($35.50)", "-$35.50"))
    == :amount(-3550)
  expect kind_of(".05") == :amount(5)
}

test "a figure that isn't plainly an amount is never guessed at" {
  expect kind_of(each("4.5%", "01-210", "1,20", "1.200", "1.200,50", ",200", "12.", "(5", "--5"))
    == :other_figure
  expect kind_of(each("-", "$-", "—", "n/a", "99999999999999999999")) == :other_figure
}

test "the other kinds of word" {
  expect kind_of(each("Police", "FY27", "1,2O0", "&", "")) == :text
  expect kind_of("$") == :currency_sign
  expect kind_of(each(".", ".....")) == :leader
}

test "an amount that's printed reads back" (cents: Int) {
  // The lowest Int has no positive counterpart, so it's too long to be an amount.
  expected: Kind = if cents == Int.min_value() { :other_figure } else { :amount(cents) }
  expect kind_of(format_cents(cents)) == expected
}

test "an amount has cents only if it needs them" {
  expect [0, 5, -120_000, 123_456_789].map(cents => format_cents(cents))
    == ["0", "0.05", "-1,200", "1,234,567.89"]
}
