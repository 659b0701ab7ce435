import ./pictures { document_in }

test "a $ and leader dots go with their neighbors" {
  [line] = document_in("Fire pay .... $   100  $ -").lines else panic("there's one line")
  expect line.tokens.map(token => copy token.words) == [[0], [1, 2], [3, 4], [5, 6]]
  expect line.tokens.map(token => token.kind) == [:text, :text, :amount, :dash]
  expect line.phrases().map(phrase => phrase.extent.right) == [48.0, 126.0, 156.0]
}

test "years, account numbers, numbers in labels and page numbers aren't a line's figures" {
  document = document_in("Account  2027\n5110  Article 12\nPay  12\nPay  2027\n7\nPay 1.50")
  expect document.lines.map(line => line.has_figures) == [false, false, true, true, false, true]
}
