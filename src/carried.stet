// Finds the pairs of rows that carry a sum over a page: "Carried forward" and "Brought forward".
// They only repeat the money above them, so the sums go on as if they and the break weren't there.
import ./amounts { cents_in }
import ./figures
import ./row_parts
import ./tables { Row }
import ./words { Word }

// Where a row is among the pairs. The rows `between` a pair are footers, headings and the like.
pub type Pairing = outside | in_pair | between

// No total is passed over. Nor is any other row of figures, unless it says that it's carried or
// brought forward.
pub spec fn may_be_at(
  words: [Word],
  row: Row,
  pairing: Pairing,
  is_running: Bool,
  has_figures: Bool,
) -> Bool {
  is_unmarked = every column in 0..row.size { not row_parts.is_marked_amount(words, row, column) }
  match pairing {
    :outside => true
    :between => is_running or not has_figures or (is_unmarked and may_come_between(words, row))
    :in_pair => is_unmarked
      and not is_running
      and (is_forwarded(words, row, "carried") or is_forwarded(words, row, "brought"))
  }
}

// Returns each row's pairing. `with_figures` says which rows have figures, as a pair's rows do.
pub fn find(
  words: [Word],
  rows: [Row],
  running_rows: Set<Int>,
  with_figures: [Bool],
) -> List<Pairing> {
  require with_figures.size == rows.size
  claim result.size == rows.size
  claim every at, row in rows {
    may_be_at(words, row, result[at], running_rows.has(at), with_figures[at])
  }

  var pairings = List.filled(rows.size, Pairing.outside), last_figures: Int? = none
  for at, row in rows {
    invariant if last_figures is some(first) {
      0 <= first < at and not running_rows.has(first) and every inner in first + 1..at {
        may_be_at(words, rows[inner], :between, running_rows.has(inner), with_figures[inner])
      }
    }

    if running_rows.has(at) { continue }

    // The second row needn't seem to have figures. At the top of a page, 1950 and 2000 look like
    // years.
    if last_figures is some(first) and is_pair(words, rows[first], row) {
      for inner in first + 1..at { pairings[inner] = :between }
      pairings[first] = :in_pair
      pairings[at] = :in_pair
      last_figures = none
    } else if with_figures[at] and not may_come_between(words, row) {
      last_figures = at
    }
  }

  pairings
}

// Of the rows with figures, only a numbered heading or a line that's ruled with underscores may.
fn may_come_between(words: [Word], row: Row) -> Bool {
  not has_marked_amount(words, row)
    and (not row.any(cell => cell.any(id => words[id].kind.is_figure()))
      or row_parts.is_numbered_heading(words, row))
}

fn is_pair(words: [Word], first: Row, second: Row) -> Bool {
  earlier = row_parts.page_of(words, first) else return false
  later = row_parts.page_of(words, second) else return false
  earlier < later
    and is_forwarded(words, first, "carried")
    and is_forwarded(words, second, "brought")
    and amounts_of(words, first) == amounts_of(words, second)
    and not (has_marked_amount(words, first) or has_marked_amount(words, second))
}

fn has_marked_amount(words: [Word], row: Row) -> Bool {
  claim every column in 0..row.size {
    if row_parts.is_marked_amount(words, row, column) { result }
  }

  not row_parts.marked_columns(words, row).is_empty()
}

// True if a row's label ends with the verb and "forward". A remark after its figures isn't a label.
fn is_forwarded(words: [Word], printed: Row, verb: Str) -> Bool {
  row = with_label_apart(words, printed)
  first_text = row_parts.first_text(words, row) else return false
  last_amount = row.find_last_where(cell => cents_in(words, cell) is not none) else 0
  row[..max(first_text, last_amount) + 1].any(cell => {
    label = tables.text_of(words, cell).lower_ascii()
    figures.without_ending(label, ":").words().list().last_items(2) == [verb, "forward"]
  })
}

// Returns each amount with its column. Each row of a pair may have its own account number.
fn amounts_of(words: [Word], printed: Row) -> List<(Int, Int)> {
  row = with_label_apart(words, printed)
  start = row.size - (row_parts.after_account_number(words, row) else row).size
  List
    .filled_by(row.size - start, at => start + at)
    .filter_map(column => (column, try cents_in(words, row[column])))
}

// The old module leaves a figure in the cell of a label, or of leader dots, that runs up to it.
fn with_label_apart(words: [Word], take row: Row) -> Row {
  column = row_parts.first_text(words, row) else return row
  last = row[column].find_last_where(id => words[id].kind is :text and not words[id].is_sign)
    else return row
  rest = row[column][last + 1..]
  if cents_in(words, rest) is none
      or not rest.any(
        id => figures.is_printed_as_money(words[id].text) and words[id].kind is :amount(_)
      ) {
    return row
  }

  figure = row[column].split_off(last + 1)
  row.insert(column + 1, figure)
  row
}
