// Tells a note that ends in an amount from an item whose label runs up to its figure. They look
// alike, so it's left to the total: a note is one that it adds up without.
import ./amounts { has_letter_or_digit }
import ./figures
import ./layout { Layout }
import ./ledger { Ledger, NextRow, OpenRow }
import ./lines { Document }
import ./row_parts
import ./tables { Row }
import ./wraps

// Choices of several lines double with each line, so no more are made once a column has this many.
const most_choices = 4096

// A line that may be a note, and its amount's column. `odds` is higher the more it looks like one.
pub data Suspect { line: Int, column: Int, odds: Int }

// Returns the suspects by their rows.
pub fn find_suspects(document: Document, current: Layout, rows: [Row]) -> Map<Int, Suspect> {
  words = document.words
  var found = Map<Int, Suspect>()
  for at, row in current.row_numbers() {
    line = document.lines[at]
    if not document.ends_in_amount(line) { continue }
    [.., before, last] = line.tokens else panic("the amount follows text")

    // The first cell may be an account number.
    [cell] = current.readings[at].cells[1..].filter(each => each.is_figure) else continue
    if cell.end < line.tokens.size { continue }
    if row_parts.amount_at(words, rows, row, cell.column) is none | some(0) { continue }

    signs = [
      wraps.ends_midway(words[before.words[0]].text),
      last.words.any(id => figures.has_currency(words[id].text)),
      not (current.columns.shapes[cell.column] is some(shape) and shape.fits_exactly(cell.extent)),
    ]
    found[row] = Suspect {
      line: at,
      column: cell.column,
      odds: 2 * signs.count(is_there => is_there) - 1,
    }
  }

  found
}

// Returns the rows of the known notes, and of other lines of text that end in plain money.
pub fn rows_ending_in_money(document: Document, current: Layout) -> Set<Int> {
  var rows = Set<Int>()
  for at, row in current.row_numbers() {
    line = document.lines[at]
    if line.kind is :note or (line.has_figures and document.ends_in_amount(line)) { rows.add(row) }
  }

  rows
}

// Some suspects' lines, and their odds together.
type Choice { lines: List<Int> = [], odds: Int = 0 }

fn Choice.add(edit self, suspect: Suspect) {
  @lines.push(suspect.line)
  @odds += suspect.odds
}

// The ways to leave suspects out of one column. `by_sum` has the likeliest choice for each sum.
type Choices { by_sum: Map<i128, Choice> = Map(), all: Choice = Choice {}, sum_of_all: i128 = 0 }

fn Choices.add(edit self, suspect: Suspect, cents: Int) {
  var extended: List<(i128, Choice)> = [(0, Choice {})]
  if @by_sum.size < most_choices { extended += @by_sum.map((sum, choice) => (sum, copy choice)) }
  for (sum, earlier) in take extended {
    var choice = earlier
    choice.add(suspect)
    if @by_sum.get(sum + cents) is some(other) and other.odds >= choice.odds { continue }
    @by_sum[sum + cents] = choice
  }

  @all.add(suspect)
  @sum_of_all += cents
}

// Returns the lines to leave out, to take this much from the column.
fn Choices.lines_for(self, excess: i128) -> List<Int>? {
  if excess == 0 { return List<Int>() }
  if @by_sum.get(excess) is some(choice) { return copy choice.lines }
  if excess == @sum_of_all { copy @all.lines } else { none }
}

// Where in the open rows a total starts, and the lines among them that are notes.
pub data Fit { start: Size, notes: List<Int> }

// Returns none if the row can't add up as a total in every column, even without some of the open
// suspects. `cells` show which of its columns are blank.
pub fn fit_total(ledger: Ledger, suspects: Map<Int, Suspect>, total: NextRow, cells: Row) -> Fit? {
  if total.columns.is_empty() { return none }
  start = ledger.exact_start(total)
  if suspects.is_empty() { return Fit { start: try start, notes: [] } }

  // This saves a search for most rows that have no label and aren't totals.
  fixed = total.columns.filter(column => not suspects.any((_, suspect) => suspect.column == column))
  if not ledger.may_add_up(total, fixed) { return none }

  blank_columns = List
    .filled_by(total.amounts.size, column => column)
    .filter(column => not has_letter_or_digit(ledger.words, cells.get(column) else []))
  leave_out(ledger.open, suspects, total, blank_columns, start)
}

// Returns the nearest start from which the total can add up in every column, with the notes that it
// then has to leave out. If it adds up as it is, `known_start` says from where.
fn leave_out(
  open: [OpenRow],
  suspects: Map<Int, Suspect>,
  total: NextRow,
  blank_columns: [Int],
  known_start: Size?,
) -> Fit? {
  var excesses = total.amounts.map(cents => -i128(cents))
  var choices = List.filled(excesses.size, Choices {})
  for at, part in reverse open {
    for column, cents in part.amounts { excesses[column] += cents }
    if suspects.get(part.row) is some(suspect) {
      choices[suspect.column].add(suspect, part.amounts[suspect.column])
    }

    if not part.starts_section or (known_start is some(start) and at > start) { continue }
    needed = total.columns.filter_map(column => choices[column].lines_for(excesses[column]))
    if needed.size < total.columns.size { continue }

    // A blank says that there's nothing to add, but only if that's so once the notes are left out.
    unneeded = blank_columns.filter_map(column => choices[column].lines_for(excesses[column]))
    lines = (needed + unneeded).flat_map(each => copy each)
    if lines.size < open.size - at { return Fit { start: at, notes: lines } }
  }

  none
}
