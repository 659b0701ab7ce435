import ./pictures { Skew, tilted_input, words_in }
import ./words

fn is_left_alone(printed: [Word]) -> Bool {
  straighten(printed).map(word => word.bounds) == printed.map(word => word.bounds)
}

test "a page with too few words to show its tilt is left alone" {
  gap = " ".repeat(60)
  picture = each("", "Total", "Total{gap}500", "Total Fire{gap}500", "Pay{gap}200\nGas{gap}300")
  expect is_left_alone(words.read(tilted_input(picture, [each(1.0, -0.7)], each(Skew.all))))
}

type Gap = Int where 2 <= it <= 150

test "a straight page is left alone, even if a tilt would bring its figures to other rows" (
  gap: Gap,
) {
  space = " ".repeat(gap)
  row = each("Pay{space}200", "Road salt{space}200", "Snow and\n        {space}200^\nice removal^")
  expect is_left_alone(words_in("Town of Ashby\n{"{row}\n".repeat(8)}"))
}

test "a raised footnote mark doesn't tilt a page" {
  printed = words_in("Road salt          200   300 *\n".repeat(4))
  expect is_left_alone(
    printed.map(word => word.moved(0.0, if word.text == "*" { -3.0 } else { 0.0 }))
  )
}
