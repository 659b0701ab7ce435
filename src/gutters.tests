import ./pictures { document_in }

fn gutters_in(picture: Str) -> List<F64> { find(document_in(picture).lines) }

test "a gutter is the middle of the space between two columns" {
  expect gutters_in("A title that crosses all\nPay     10    20\nHose           5") == [36.0, 72.0]
}

test "a long label doesn't hide a gutter" {
  expect gutters_in("Pay     10    20\nHose    10    20\nLong labels   20") == [36.0, 75.0]
}

test "there are no gutters without two columns" { expect gutters_in(each("", "Pay")).is_empty() }
