import ./pictures { drawn, words_in }

test "the old module starts a column at every wide gap, whatever order the words come in" {
  words = words_in("Police cars   100   200\nFire           30    40\n~\nParks           5     6")
  expected = "Police cars|100|200\nFire|30|40\nParks|5|6"
  expect drawn(old_table(words)) == expected
  expect drawn(old_table(words.reversed())) == expected
}

test "the old module fails on long labels and blank cells" {
  words = words_in("Street lights 100   200\nFire                 40")
  expect drawn(old_table(words)) == "Street lights 100|200\nFire|40"
}

test "an answer from Python that misplaces a word is refused" {
  OldModule.extract_table.answer_next([[[0], [each(0, -1, 2)]]])
  expect old_table(words_in("Fire  30")) fails MisplacedWords {}
}

test "Python's second answer, for the words outside the running lines, is checked too" {
  OldModule.extract_table.answer_next([[[0]], [[1]], [[2]]])
  OldModule.extract_table.answer_next([[[0], [each(0, 1)]]])
  expect old_table(words_in("Fire\n7\n~\n8")) fails MisplacedWords {}
}
