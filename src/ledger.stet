// The rules for adding up a table from the top: which rows may be totals, where a section starts,
// and which rows a total covers. Whoever walks down the rows calls `read` and then `enter` on each.
// The search does that for every layout that it tries, so those steps are inline.
//
// A budget doesn't say what a total covers. So it takes all the open rows back to the start of some
// section, and then stands for them in later totals. It can't skip a row, or start partway through
// a section.
import ./figure_rows
import ./row_parts { amount_at }
import ./tables { Row }
import ./words { Word }

// A row that no subtotal has covered yet. It has an amount for every column, which is 0 for a
// blank.
pub data OpenRow { row: Int, amounts: List<Int>, is_subtotal: Bool, starts_section: Bool }

pub spec fn are_as_printed(words: [Word], rows: [Row], row: Int, amounts: [Int]) -> Bool {
  every column, cents in amounts { cents == (amount_at(words, rows, row, column) else 0) }
}

pub spec fn are_sums(words: [Word], rows: [Row], row: Int, columns: [Int], parts: [Int]) -> Bool {
  parts.size > 0 and every column in columns {
    amount_at(words, rows, row, column) is some(printed)
      and printed == parts.sum(part => amount_at(words, rows, part, column) else 0)
  }
}

// A row that's about to be entered. `columns` are those of its subtotals, if it's a total, so it's
// empty if the row can't be one. A row that `is_marked` is a total even if it doesn't add up.
pub data NextRow {
  row: Int,
  amounts: List<Int>,
  is_addable: Bool,
  is_marked: Bool,
  columns: List<Int>,
}

pub type Ledger {
  pub readonly words: [Word],
  pub readonly rows: [Row],
  pub readonly has_commas: Bool,
  pub readonly has_own_marks: Bool,
  pub readonly open: List<OpenRow> = [],
  sums: OpenSums,
  starts_section: Bool = true,  // whether the next row does
}

pub fn Ledger.new(words: [Word], rows: [Row], has_commas: Bool) -> Ledger {
  has_own_marks = words.any(word => word.is_marked_by_input)
  Ledger { words, rows, has_commas, has_own_marks, sums: OpenSums(tables.column_count(rows)) }
}

// A row with no mark may be a total if there's no text in `cells`, which are the row's own, or just
// those of its line of figures.
pub inline fn Ledger.read(self, row: Int, is_addable: Bool, cells: Row) -> NextRow {
  require 0 <= row < @rows.size
  claim result.row == row and result.is_addable == is_addable
  claim are_as_printed(@words, @rows, row, result.amounts)
  claim if result.is_marked {
    is_addable
      and result.columns.size > 0
      and row_parts.are_marked_columns(@words, @rows[row], result.columns)
  } else {
    result.columns.is_empty()
      or (not @has_own_marks
        and row_parts.first_text(@words, cells) is none
        and row_parts.are_amount_columns(@words, cells, result.columns))
  }

  claim every column in 0..@rows[row].size {
    if is_addable and row_parts.is_marked_amount(@words, @rows[row], column) { result.is_marked }
  }

  width = @sums.by_column.size
  amounts = List.filled_by(width, column => amount_at(@words, @rows, row, column) else 0)
  var columns = if is_addable { row_parts.marked_columns(@words, @rows[row]) } else { [] }
  is_marked = not columns.is_empty()
  if not (is_marked or @has_own_marks)
      and (is_addable or figure_rows.is_lone_amount(@words, @rows[row], @has_commas))
      and row_parts.first_text(@words, cells) is none {
    columns = row_parts.columns_with_amounts(@words, cells)
  }

  NextRow { row, amounts, is_addable, is_marked, columns }
}

// Returns where in `open` the row starts, if it adds up as a total in each of its columns.
pub inline fn Ledger.exact_start(self, next: NextRow) -> Size? {
  claim if result is some(start) {
    start < @open.size and next.columns.size > 0 and @adds_up(next, @open[start..])
  }

  if next.columns.is_empty() or not @may_add_up(next, next.columns) { return none }
  start = first_covered(@open, next.amounts, next.columns)
  if @adds_up(next, @open[start..]) { start } else { none }
}

fn Ledger.adds_up(self, next: NextRow, parts: [OpenRow]) -> Bool {
  // If the amounts were read from the table, this says just whether the table's cells add up.
  claim if are_as_printed(@words, @rows, next.row, next.amounts)
      and (every part in parts { are_as_printed(@words, @rows, part.row, part.amounts) })
      and every column in next.columns { amount_at(@words, @rows, next.row, column) is not none } {
    result == are_sums(@words, @rows, next.row, next.columns, parts.map(part => part.row))
  }

  not parts.is_empty() and next.columns.all(column => {
    parts.sum(part => i128(part.amounts[column])) == next.amounts[column]
  })
}

// This is a quick test. It's false if no section's start would make one of the columns add up.
pub fn Ledger.may_add_up(self, next: NextRow, columns: [Int]) -> Bool {
  @sums.may_add_up(next.amounts, columns)
}

// True if `open` is `before`, with the next row in place of those from `start` on.
pub spec fn replaces(open: [OpenRow], before: [OpenRow], start: Int, next: NextRow) -> Bool {
  0 <= start <= before.size
    and open.size == start + 1
    and (every at in 0..start { open[at] == before[at] })
    and open[start].row == next.row
    and open[start].amounts == next.amounts
}

// Returns the rows that it covers, if it's a total. `exact_start` is where it adds up from, if it
// does.
pub inline fn Ledger.enter(edit self, take next: NextRow, exact_start: Size?) -> List<Int>? {
  claim (result is not none) == (next.is_marked or exact_start is not none)

  // The row takes the place of the open rows that it covers, if it's added at all.
  claim if result is some(covered) {
    start = @open.size - 1
    (exact_start is none or exact_start == start)
      and replaces(@open, old @open, start, next)
      and covered == (old @open)[start..].map(part => part.row)
  } else if next.is_addable {
    replaces(@open, old @open, (old @open).size, next)
  } else {
    @open == old @open
  }

  NextRow { row, amounts, is_addable, is_marked, columns } = take next
  is_subtotal = is_marked or exact_start is not none

  // A lone amount that isn't a total may be a page number, so it's never added.
  if not (is_addable or is_subtotal) {
    @starts_section = true
    return none
  }

  var covered: List<Int>? = none
  if is_subtotal {
    parts = @open.split_off(exact_start else first_covered(@open, amounts, columns))
    @sums.remove(parts)
    covered = parts.map(part => part.row)
  }

  starts_section =
    @starts_section or is_subtotal or row_parts.is_numbered_heading(@words, @rows[row])
  opened = OpenRow { row, amounts, is_subtotal, starts_section }
  @sums.add(opened)
  @open.push(opened)
  @starts_section = is_subtotal
  covered
}

// Returns where in `open` the subtotal starts: at the section that makes the most columns add up.
// Failing that, it's the nearest miss, so that a misprint is reported against the likeliest rows.
fn first_covered(open: [OpenRow], printed: [Int], columns: [Int]) -> Size {
  follows_item = open.last() is some(last) and not last.is_subtotal
  var shortfalls = columns.map(column => i128(printed[column]))
  var best = open.size, best_misfit: (Int, Bool, i128)? = none, takes_subtotal = false

  for at, candidate in reverse open {
    for index, column in columns { shortfalls[index] -= candidate.amounts[column] }

    takes_subtotal = takes_subtotal or candidate.is_subtotal
    if not candidate.starts_section { continue }

    // A section's own total that's wrong mustn't take earlier subtotals away from the grand total.
    wrong_count: Int = shortfalls.count(shortfall => shortfall != 0)
    misfit =
      (wrong_count, follows_item and takes_subtotal, shortfalls.sum(each => max(each, -each)))
    if wrong_count == 0 { return at }
    if best_misfit is some(least) and least <= misfit { continue }

    best = at
    best_misfit = misfit
  }

  best
}

// The sum of the open rows in each column, and every value that it has had as a section started.
// Without it, each row with no label would have to search all the rows above it.
type OpenSums { by_column: List<i128>, at_starts: Set<(Int, i128)> = Set() }

fn OpenSums.new(width: Size) -> OpenSums { OpenSums { by_column: List.filled(width, i128(0)) } }

fn OpenSums.add(edit self, opened: OpenRow) {
  for column, amount in opened.amounts {
    if opened.starts_section { _ = @at_starts.add((column, @by_column[column])) }
    @by_column[column] += amount
  }
}

fn OpenSums.remove(edit self, covered: [OpenRow]) {
  for part in covered {
    for column, amount in part.amounts { @by_column[column] -= amount }
  }
}

fn OpenSums.may_add_up(self, printed: [Int], columns: [Int]) -> Bool {
  columns.all(column => @at_starts.has((column, @by_column[column] - printed[column])))
}
