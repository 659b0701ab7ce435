// The pages that --pages picks.
import big
import system

// It includes both ends.
type Range { first: Int, last: Int }

pub type Pick { ranges: List<Range> }

pub const every_page = Pick { ranges: [Range { first: Int.min_value(), last: Int.max_value() }] }

pub fn Pick.has(self, page: Int) -> Bool { @ranges.any(range => range.first <= page <= range.last) }

pub table Problem | message: Str {
  malformed       | "has to be page numbers and ranges with commas between them, as in 3-5,8"
  backward        | "has a range that runs backward"
}

spec fn is_number(text: [u8]) -> Bool {
  text.size > 0 and every c in text { '0' <= c <= '9' }
}

// A lone number is both ends of its range.
spec fn ends_of(part: [u8]) -> ([u8], [u8]) {
  (first, rest) = part.cut('-')
  (first, rest else first)
}

spec fn is_range(part: [u8]) -> Bool {
  (first, last) = ends_of(part)
  is_number(first) and is_number(last) and value_of_digits(first, 10) <= value_of_digits(last, 10)
}

spec fn includes(part: [u8], page: Int) -> Bool {
  (first, last) = ends_of(part)
  value_of_digits(first, 10) <= page <= value_of_digits(last, 10)
}

// Reads a list such as "3-5,8".
pub fn parse(list: Str) -> Pick {
  claim succeeds == every part in list.split(',').remaining() { is_range(part) }
  claim if succeeds {
    every page in Int.min_value()..=Int.max_value() {
      result.has(page) == any part in list.split(',').remaining() { includes(part, page) }
    }
  }

  var ranges = List<Range>()
  for part in list.split(',') {
    if parse_range(part) is some(range) { ranges.push(range) }
  }

  Pick { ranges }
}

// A range may go past the highest number that a page can have. Returns none if it starts there.
fn parse_range(part: Str) -> Range? {
  claim succeeds == is_range(part)
  claim if succeeds {
    every page in Int.min_value()..=Int.max_value() {
      includes(part, page) == (result is some(range) and range.first <= page <= range.last)
    }
  }

  (first, rest) = part.cut('-')
  last = rest else first
  if parse_number(first).compare(parse_number(last)) > 0 { fail Problem.backward }
  Range { first: try first.parse_digits(10), last: last.parse_digits(10) else Int.max_value() }
}

fn parse_number(digits: Str) -> big.Nat {
  big.Nat.parse_decimal(digits, max_digits: system.no_limit) else fail Problem.malformed
}
