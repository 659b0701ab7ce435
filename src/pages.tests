// Returns the pages from -1 to 12 that a list picks.
fn picked_by(list: Str) -> List<Int> {
  pick = parse(list)
  List.filled_by(14, at => at - 1).filter(page => pick.has(page))
}

test "a list has pages and ranges, which include both ends" {
  expect picked_by("3-5,8") == [3, 4, 5, 8]
  expect picked_by("9-10") == [9, 10]
  expect picked_by("0,007,4-4,02-3") == [0, 2, 3, 4, 7]
}

test "order and repeats make no difference" {
  expect picked_by(each("8,3-5", "5,8,4,3,8", "4-5,3-4,8,3-5")) == [3, 4, 5, 8]
}

test "a range may be of any length" {
  expect picked_by("11-{"9".repeat(each(12, 19, 20, 6000))}") == [11, 12]
  expect picked_by("{"0".repeat(6000)}7") == [7]
  expect parse("1-9223372036854775808").has(Int.max_value())
  expect parse("9223372036854775807").has(Int.max_value())
  expect not parse("9223372036854775808{each("", "-9223372036854775809")}").has(Int.max_value())
}

test "a range that runs backward is refused, however large its numbers are" {
  range =
    each("3-2", "10-9", "3-002", "99999999999999999999-5", "{"9".repeat(30)}-{"8".repeat(30)}")
  expect parse("{each("", "1,")}{range}") fails :backward
}

test "a list that isn't just numbers and ranges is refused" {
  part = each(
    each("", "-", "3-", "-3", "1-2-3", "1--2", "3–5", "3..5", "3;5"),
    each(" 3", "3 ", "3\n", "3 - 5"),
    each("+3", "3.0", "1e3", "0x3", "1_0", "iv", "٣", "all", "1-99999999999999999999x"),
  )
  expect parse(each(part, "1,{part}", "{part},1")) fails :malformed
}

type Number = Int where 0 <= it <= 12
data Part { first: Number, last: Number? }
type Parts = List<Part> where it.size > 0

test "a list picks the same pages as a plain model" (parts: Parts) {
  var texts = List<Text>(), listed = Set<Int>(), is_backward = false
  for part in parts {
    texts.push(if part.last is some(last) { "{part.first}-{last}" } else { "{part.first}" })
    is_backward = is_backward or (part.last else part.first) < part.first
    for page in part.first..=(part.last else part.first) { _ = listed.add(page) }
  }

  if is_backward {
    expect parse(texts.join(",")) fails :backward
  } else {
    expect picked_by(texts.join(",")) == listed.keys().sorted()
  }
}

test "with no list, any page is picked" (page: Int) { expect every_page.has(page) }
