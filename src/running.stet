// Finds the running headers and footers, which are the lines that carry a page's number.
import ./figures
import ./tables { Table }
import ./words { Word }

// A running line is one of this many at the top or the bottom of its page.
const depth = 2

// A printed line, and the row that it's in.
type PageLine { row: Int, page: Int, ids: List<Int> }

// Returns the rows that are running lines. The table has a row for each line, in reading order.
pub fn find(old_table: Table) -> Set<Int> {
  words = old_table.words
  var lines = List<PageLine>()
  for row, cells in old_table.rows {
    ids = cells.flat_map(cell => copy cell)
    lines.push(PageLine { row, page: words[ids.first() else continue].page, ids })
  }

  var found = Set<Int>()
  pages = lines.chunks_by(line => line.page).list()
  for at in 1..pages.size {
    add_pairs(edit found, words, pages[at - 1].first_items(depth), pages[at].first_items(depth))
    add_pairs(edit found, words, pages[at - 1].last_items(depth), pages[at].last_items(depth))
  }

  found
}

// The lines are from the same end of one page and of the next.
fn add_pairs(edit found: Set<Int>, words: [Word], earlier_end: [PageLine], later_end: [PageLine]) {
  for earlier in earlier_end {
    for later in later_end {
      if has_money(words, earlier) or has_money(words, later) { continue }
      if is_in_step(words, earlier, later) { found.extend([earlier.row, later.row]) }
    }
  }
}

// True if the lines have the same words but for one whole number, which goes up as the page does.
fn is_in_step(words: [Word], earlier: PageLine, later: PageLine) -> Bool {
  first = extra_number(words, earlier, later) else return false
  second = extra_number(words, later, earlier) else return false
  i128(second) - i128(first) == i128(later.page) - i128(earlier.page)
}

// Returns the only word that `line` has and `other` lacks, if that's a whole number.
fn extra_number(words: [Word], line: PageLine, other: PageLine) -> Int? {
  var surplus = Map<Text, Int>()
  for id in line.ids { surplus.increment(words[id].text.trim()) }
  for id in other.ids { surplus.get_or_insert(words[id].text.trim(), 0) -= 1 }

  surplus.retain((_, count) => count > 0)
  [extra] = surplus.entry_list() else return none
  if extra.value == 1 { extra.key.parse_digits(10) } else { none }
}

// A currency sign that's printed apart belongs to the amount after it.
fn has_money(words: [Word], line: PageLine) -> Bool {
  any at, id in line.ids {
    words[id].kind is :amount(_)
      and (figures.is_printed_as_money(words[id].text)
        or (at > 0 and words[line.ids[at - 1]].kind is :currency_sign))
  }
}
