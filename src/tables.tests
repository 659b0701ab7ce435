import ./pictures { words_in }

test "rows that lose, repeat or invent a word aren't a table" {
  words = words_in("a b")
  expect Table.checked(words, [[[1]], [[], [0]]]) is not none
  expect Table.checked(words, [[[0]]]) is none
  expect Table.checked(words, [[[0, 1]], [[1]]]) is none
  expect Table.checked(words, [[[0, 1, each(-1, 2)]]]) is none
}

test "running words have to have rows of their own" {
  made = Table.checked(words_in("a b c"), [[[0]], [[1], [2]]]) else panic("each word is there once")
  expect made.with_running_words(Set.of([1, 2]))?.running_rows == Set.of([1])
  expect made.with_running_words(Set.of([0, 1])) is none
}

test "any text reads back from the CSV unchanged" (first: Text, second: Text) {
  bounds = words.Bounds { left: 0.0, top: 0.0, right: 1.0, bottom: 1.0 }
  all_words = [Word("=1+1", 1, bounds), Word(first, 1, bounds), Word(second, 1, bounds)]
  made = Table.checked(all_words, [[[0]], [[1], [2]]]) else panic("each word is there once")
  expect csv.rows(made.to_csv(), ',') == [["=1+1", ""], [first, second]]
}
