// Finds the running headers and footers, which are the lines that carry a page's number.
import ./figures
import ./tables { Table }
import ./words { Word }

// A running line is one of this many at the top or the bottom of its page.
const depth = 2

// A printed line, and the row that it's in. It has none if its page isn't picked.
type PageLine { row: Int?, page: Int, words: List<Word> }

// This is README.md's rule, for the lines of each page in the input.
spec fn is_running(row: Int, pages: [List<PageLine>]) -> Bool {
  any at in 1..pages.size { is_paired(row, pages[at - 1], pages[at]) }
}

spec fn is_paired(row: Int, page: [PageLine], next_page: [PageLine]) -> Bool {
  any at, earlier in page {
    any next_at, later in next_page {
      are_at_top = at < 2 and next_at < 2
      are_at_bottom = at >= page.size - 2 and next_at >= next_page.size - 2
      (row == earlier.row or row == later.row)
        and (are_at_top or are_at_bottom)
        and are_alike(earlier, later)
    }
  }
}

spec fn are_alike(earlier: PageLine, later: PageLine) -> Bool {
  not (holds_money(earlier.words) or holds_money(later.words)) and any first: Text {
    any second: Text { is_renumbered(earlier, later, first, second) }
  }
}

// True if `later` has the words of `earlier` in any order, but with the number `second` for
// `first`.
spec fn is_renumbered(earlier: PageLine, later: PageLine, first: Str, second: Str) -> Bool {
  first.parse_digits(10) is some(from)
    and second.parse_digits(10) is some(to)
    and to - from == later.page - earlier.page
    and first != second
    and every text: Text {
      surplus(earlier.words, later.words, text) == Int(text == first) - Int(text == second)
    }
}

// How many more times a text is in `line` than in `other`.
spec fn surplus(line: [Word], other: [Word], text: Str) -> Int {
  line.count(word => word.text.trim() == text) - other.count(word => word.text.trim() == text)
}

spec fn holds_money(line: [Word]) -> Bool {
  any at, word in line {
    word.kind is :amount(_)
      and (word.text.has(',') or word.text.has('.') or any start in 0..=at {
        holds_currency(line[start].text) and every sign in start..at { line[sign].is_sign }
      })
  }
}

spec fn holds_currency(text: Str) -> Bool {
  text.contains("$") or text.contains("€") or text.contains("£")
}

// Returns the rows that are running lines. The table has a row for each line, in reading order.
// `left_out` has such a table for each page that isn't picked. A page's neighbors in the input may
// show that a line is running, and so may its neighbors among the picked pages.
pub fn find(old_table: Table, left_out: [Table]) -> Set<Int> {
  claim every row: Int {
    result.has(row)
      == (is_running(row, lines_of(old_table).chunks_by(line => line.page))
        or is_running(row, input_lines(old_table, left_out).chunks_by(line => line.page)))
  }

  find_among(lines_of(old_table)).union(find_among(input_lines(old_table, left_out)))
}

// Returns the lines of every page in the input, in reading order.
fn input_lines(old_table: Table, left_out: [Table]) -> List<PageLine> {
  others = left_out.flat_map(page => lines_of(page)).map(line => PageLine { ..line, row: none })
  (lines_of(old_table) + others).sorted_by(line => line.page)
}

fn find_among(lines: [PageLine]) -> Set<Int> {
  claim every row: Int {
    result.has(row) == is_running(row, lines.chunks_by(line => line.page))
  }

  var found = Set<Int>()
  pages = lines.chunks_by(line => line.page)
  for at in 1..pages.size {
    invariant every row: Int {
      found.has(row) == any done in 1..at { is_paired(row, pages[done - 1], pages[done]) }
    }

    found.add_all(paired_rows(pages[at - 1], pages[at]))
  }

  found
}

// Returns each row that has words.
fn lines_of(old_table: Table) -> List<PageLine> {
  claim result.map(line => line.row)
    == range_list(0, old_table.rows.size)
      .filter(row => row_words(old_table, row).size > 0)
      .map(row => some(row))
  claim every line in result {
    line.row is some(row)
      and identical(line.words, row_words(old_table, row))
      and line.page == line.words[0].page
  }

  var lines = List<PageLine>()
  for row in 0..old_table.rows.size {
    words = row_words(old_table, row)
    lines.push(PageLine { row, page: (words.first() else continue).page, words })
  }

  lines
}

fn row_words(old_table: Table, row: Int) -> List<Word> {
  claim identical(result, old_table.rows[row].flat_map(cell => cell).map(id => old_table.words[id]))

  old_table.rows[row].flat_map(cell => copy cell).map(id => copy old_table.words[id])
}

fn paired_rows(page: [PageLine], next_page: [PageLine]) -> Set<Int> {
  claim every row: Int { result.has(row) == is_paired(row, page, next_page) }

  at_top = alike_rows(page.first_items(depth), next_page.first_items(depth))
  at_top.union(alike_rows(page.last_items(depth), next_page.last_items(depth)))
}

// The lines are from the same end of one page and of the next.
fn alike_rows(earlier_end: [PageLine], later_end: [PageLine]) -> Set<Int> {
  claim every row: Int {
    result.has(row) == any earlier in earlier_end { is_alike_row(row, earlier, later_end) }
  }

  var found = Set<Int>()
  for at, earlier in earlier_end {
    for next_at, later in later_end {
      invariant every row: Int {
        found.has(row)
          == (is_alike_row(row, earlier, later_end[..next_at])
            or any done in 0..at { is_alike_row(row, earlier_end[done], later_end) })
      }

      if not is_pair(earlier, later) { continue }
      if earlier.row is some(row) { found.add(row) }
      if later.row is some(row) { found.add(row) }
    }
  }

  found
}

spec fn is_alike_row(row: Int, earlier: PageLine, later_end: [PageLine]) -> Bool {
  any later in later_end {
    (row == earlier.row or row == later.row) and are_alike(earlier, later)
  }
}

// True if the lines have the same words but for one whole number, which goes up as the page does.
fn is_pair(earlier: PageLine, later: PageLine) -> Bool {
  claim result == are_alike(earlier, later)

  if has_money(earlier.words) or has_money(later.words) { return false }
  first = extra_word(earlier.words, later.words) else return false
  second = extra_word(later.words, earlier.words) else return false
  from = first.parse_digits(10) else return false
  to = second.parse_digits(10) else return false
  i128(to) - i128(from) == i128(later.page) - i128(earlier.page)
}

spec fn is_only_extra(line: [Word], other: [Word], extra: Str) -> Bool {
  surplus(line, other, extra) == 1
    and every text: Text { text == extra or surplus(line, other, text) <= 0 }
}

// Returns the only word that `line` has and `other` lacks.
fn extra_word(line: [Word], other: [Word]) -> Text? {
  claim if result is some(extra) { is_only_extra(line, other, extra) }
  claim every text: Text {
    if is_only_extra(line, other, text) { result == text }
  }

  var counts = Map<Text, Int>()
  for at, word in line {
    invariant every text: Text {
      (counts.get(text) else 0) == line[..at].count(each => each.text.trim() == text)
    }

    counts.increment(word.text.trim())
  }

  for at, word in other {
    invariant every text: Text {
      (counts.get(text) else 0) == surplus(line, other[..at], text)
    }

    counts.get_or_insert(word.text.trim(), 0) -= 1
  }

  counts.retain((_, count) => count > 0)
  [extra] = counts.entry_list() else return none
  if extra.value == 1 { extra.key } else { none }
}

// A currency sign that's printed apart belongs to the amount after it.
fn has_money(line: [Word]) -> Bool {
  claim result == holds_money(line)

  any at, word in line {
    word.kind is :amount(_)
      and (figures.is_printed_as_money(word.text) or ends_with_currency(line[..at]))
  }
}

// True if there's a currency sign among the signs that end these words.
fn ends_with_currency(line: [Word]) -> Bool {
  for word in reverse line {
    if not word.is_sign { return false }
    if figures.has_currency(word.text) { return true }
  }

  false
}
