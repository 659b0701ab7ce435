// Works out which rows each subtotal covers.
//
// A budget doesn't say. So a subtotal takes all the open rows back to the start of some section,
// and then stands for them in later totals. It can't skip a row, or start partway through a
// section.
import ./amounts { cents_in, could_be_year, has_text }
import ./carried
import ./figures
import ./tables { Cell, Row, has_thousands_commas }
import ./unread
import ./words { Word }

// A total's row, the columns in which it has subtotals, and the rows that it covers.
pub data Coverage { row: Int, columns: List<Int>, parts: List<Int> }
  where is_rising_below(parts, row)

pub fn is_rising_below(parts: [Int], row: Int) -> Bool {
  (every at in 1..parts.size { parts[at - 1] < parts[at] }) and parts.all(part => part < row)
}

// Returns a cell's amount in cents.
pub fn amount_at(words: [Word], rows: [Row], row: Int, column: Int) -> Int? {
  claim if 0 <= row < rows.size and 0 <= column < rows[row].size {
    result == cents_in(words, rows[row][column])
  } else {
    result is none
  }

  cents_in(words, try (try rows.get(row)).get(column))
}

// True of a cell that holds an amount, and is in or after a cell with a mark.
pub spec fn is_marked_amount(words: [Word], row: Row, column: Int) -> Bool {
  0 <= column < row.size
    and cents_in(words, row[column]) is not none
    and any first in 0..=column { has_mark(words, row[first]) }
}

pub spec fn are_marked_columns(words: [Word], row: Row, columns: [Int]) -> Bool {
  (every column in columns { is_marked_amount(words, row, column) })
    and (every column in 0..row.size {
      if is_marked_amount(words, row, column) { columns.has(column) }
    })
    and every at in 1..columns.size { columns[at - 1] < columns[at] }
}

spec fn has_mark(words: [Word], cell: [Int]) -> Bool {
  any id in cell { 0 <= id < words.size and words[id].is_mark }
}

// The only marked amounts that may be passed over are those of a heading, as in "Total Tax  2027".
// In a budget without commas, that takes two different years, or no label.
pub spec fn needs_checking(words: [Word], row: Row, column: Int, has_commas: Bool) -> Bool {
  is_marked_amount(words, row, column)
    and (not could_be_years(words, row)
      or (not has_commas and has_label_and_one_number(words, row)))
}

// True if every amount in a row is a year that isn't itself marked.
spec fn could_be_years(words: [Word], row: Row) -> Bool {
  every cell in row {
    if cents_in(words, cell) is not none {
      not has_mark(words, cell) and every id in cell {
        words.get(id) is some(word) and (word.kind is :leader or figures.is_year(word.text))
      }
    }
  }
}

// True of a row that's a total if it adds up. An input that has its own marks has no such rows.
pub spec fn may_be_unlabeled_total(words: [Word], row: Row) -> Bool {
  words.all(word => not word.is_marked_by_input) and first_text(words, row) is none
}

pub spec fn is_unlabeled_total(words: [Word], rows: [Row], covered: Coverage) -> Bool {
  may_be_unlabeled_total(words, rows[covered.row])
    and are_amount_columns(words, rows[covered.row], covered.columns)
    and are_sums(words, rows, covered.row, covered.columns, covered.parts)
}

spec fn are_amount_columns(words: [Word], row: Row, columns: [Int]) -> Bool {
  (every column in columns { 0 <= column < row.size })
    and (every column in 0..row.size {
      columns.has(column) == (cents_in(words, row[column]) is not none)
    })
    and every at in 1..columns.size { columns[at - 1] < columns[at] }
}

spec fn are_sums(words: [Word], rows: [Row], row: Int, columns: [Int], parts: [Int]) -> Bool {
  parts.size > 0 and every column in columns {
    amount_at(words, rows, row, column) is some(printed)
      and printed == parts.sum(part => amount_at(words, rows, part, column) else 0)
  }
}

spec fn are_apart(first: Coverage, second: Coverage) -> Bool {
  if first.row == second.row {
    first.parts == second.parts
  } else {
    every part in first.parts { not second.parts.has(part) }
  }
}

spec fn is_covered(row: Int, found: [Coverage], last_total: Int) -> Bool {
  any covered in found { covered.row <= last_total and covered.parts.has(row) }
}

// True of a row of figures, and of a total that's alone in its row.
spec fn is_to_add(row: Int, found: [Coverage], counted: [Bool]) -> Bool {
  0 <= row < counted.size and (counted[row] or any covered in found { covered.row == row })
}

spec fn skips_nothing(covered: Coverage, found: [Coverage], counted: [Bool]) -> Bool {
  every row in 0..counted.size {
    if is_to_add(row, found, counted)
        and covered.parts.size > 0
        and covered.parts[0] <= row < covered.row {
      is_covered(row, found, covered.row)
    }
  }
}

// A row that no subtotal has covered yet. It has an amount for every column, which is 0 for a
// blank.
pub data OpenRow { row: Int, amounts: List<Int>, is_subtotal: Bool, starts_section: Bool }

// The sum of the open rows in each column, and every value that it has had as a section started.
// Without it, each row with no label would have to search all the rows above it.
pub type OpenSums { by_column: List<i128>, at_starts: Set<(Int, i128)> = Set() }

pub fn OpenSums.new(width: Size) -> OpenSums { OpenSums { by_column: List.filled(width, i128(0)) } }

pub fn OpenSums.add(edit self, opened: OpenRow) {
  for column, amount in opened.amounts {
    if opened.starts_section { _ = @at_starts.add((column, @by_column[column])) }
    @by_column[column] += amount
  }
}

pub fn OpenSums.remove(edit self, covered: [OpenRow]) {
  for part in covered {
    for column, amount in part.amounts { @by_column[column] -= amount }
  }
}

// False if the row has no amounts, or if there's a column in which no section's start would make
// the row add up.
pub fn OpenSums.may_add_up(self, printed: [Int], columns: [Int]) -> Bool {
  not columns.is_empty()
    and columns.all(column => @at_starts.has((column, @by_column[column] - printed[column])))
}

// Each row's place among the pairs that carry a sum over a page, and whether it has figures to add.
pub data Survey { places: List<carried.Place>, counted: List<Bool> }

pub fn survey(words: [Word], rows: [Row], running_rows: Set<Int>) -> Survey {
  claim result.places.size == rows.size and result.counted.size == rows.size
  claim result.places
    == carried.find(words, rows, running_rows, rows_with_figures(words, rows, running_rows))
  claim every at, has_figures in rows_with_figures(words, rows, running_rows) {
    result.counted[at] == (has_figures and result.places[at] is :outside)
  }

  claim every at, row in rows {
    if not (result.counted[at] or running_rows.has(at)) {
      every column in 0..row.size {
        not needs_checking(words, row, column, has_thousands_commas(words, rows))
      }
    }
  }

  with_figures = rows_with_figures(words, rows, running_rows)
  places = carried.find(words, rows, running_rows, with_figures)
  Survey {
    counted: List.filled_by(rows.size, at => with_figures[at] and places[at] is :outside),
    places,
  }
}

// A running row is passed over, so it doesn't even start a section. So is a pair that carries a sum
// over a page, with the rows between.
pub fn find(words: [Word], rows: [Row], running_rows: Set<Int>) -> List<Coverage> {
  claim every covered in result {
    not running_rows.has(covered.row) and covered.parts.all(part => not running_rows.has(part))
  }

  claim every covered in result {
    places = survey(words, rows, running_rows).places
    places[covered.row] is :outside and covered.parts.all(part => places[part] is :outside)
  }

  // A figure that's alone in its row is only covered if it's a total itself.
  claim every covered in result {
    covered.columns.size > 0 and every part in covered.parts {
      if is_alone(rows[part]) {
        any own in result { own.row == part }
      }
    }
  }

  // Each marked amount is found, and found once. Any other total has no label, and adds up.
  claim every covered in result {
    0 <= covered.row < rows.size
      and (are_marked_columns(words, rows[covered.row], covered.columns)
        or is_unlabeled_total(words, rows, covered))
  }

  claim every at, row in rows {
    every column in 0..row.size {
      if needs_checking(words, row, column, has_thousands_commas(words, rows))
          and not running_rows.has(at) {
        any covered in result { covered.row == at and covered.columns.has(column) }
      }
    }
  }

  claim every at in 1..result.size { result[at - 1].row < result[at].row }

  // No row is covered twice, and no total skips a row that's still to be covered.
  claim every covered in result {
    skips_nothing(covered, result, survey(words, rows, running_rows).counted)
  }

  claim every first in result {
    every second in result { are_apart(first, second) }
  }

  var found = List<Coverage>(), open = List<OpenRow>(), starts_section = true
  width = tables.column_count(rows)
  Survey { places, counted } = survey(words, rows, running_rows)
  has_own_marks = words.any(word => word.is_marked_by_input)
  has_commas = has_thousands_commas(words, rows)
  var sums = OpenSums(width)
  for row, is_counted in counted {
    // No running row has been taken. Without this step and the next, the proof needs a long search.
    invariant open.all(each => not running_rows.has(each.row)) and every covered in found {
      not running_rows.has(covered.row) and covered.parts.all(part => not running_rows.has(part))
    }

    // Nor has any row of a pair, or between one.
    invariant open.all(each => places[each.row] is :outside) and every covered in found {
      places[covered.row] is :outside and covered.parts.all(part => places[part] is :outside)
    }

    // Every marked row so far has been found.
    invariant every above in 0..row {
      every column in 0..rows[above].size {
        if counted[above] and is_marked_amount(words, rows[above], column) {
          any covered in found { covered.row == above and covered.columns.has(column) }
        }
      }
    }

    invariant every covered in found {
      0 <= covered.row < rows.size
        and (are_marked_columns(words, rows[covered.row], covered.columns)
          or is_unlabeled_total(words, rows, covered))
    }

    // A row of figures is open until a total covers it, and is never both.
    invariant every above in 0..row {
      if is_to_add(above, found, counted) {
        open.any(each => each.row == above) or is_covered(above, found, row)
      }
    }

    invariant every each in open { is_to_add(each.row, found, counted) }
    invariant every covered in found {
      every part in covered.parts { is_to_add(part, found, counted) }
    }

    invariant every at, each in open {
      each.row < row and every later in at + 1..open.size { each.row < open[later].row }
    }

    invariant every earlier in found {
      earlier.row < row and every part in earlier.parts {
        part < row and every each in open { each.row != part }
      }
    }

    invariant every first in found {
      every second in found { are_apart(first, second) }
    }

    if running_rows.has(row) or places[row] is not :outside { continue }

    cents = List.filled_by(width, column => amount_at(words, rows, row, column) else 0)
    var columns = if is_counted { marked_columns(words, rows[row]) } else { [] }
    if columns.is_empty()
        and not has_own_marks
        and (is_counted or is_lone_amount(words, rows[row], has_commas))
        and first_text(words, rows[row]) is none {
      unlabeled = columns_with_amounts(words, rows[row])
      if sums.may_add_up(cents, unlabeled) {
        parts = open[first_covered(open, cents, unlabeled)..].map(each => each.row)
        if adds_up(words, rows, row, unlabeled, parts) { columns = unlabeled }
      }
    }

    // A lone amount that isn't a total may be a page number, so it's never added.
    is_subtotal = not columns.is_empty()
    if not (is_counted or is_subtotal) {
      starts_section = true
      continue
    }

    starts_section = starts_section or is_subtotal or is_numbered_heading(words, rows[row])
    if is_subtotal {
      covered = open.split_off(first_covered(open, cents, columns))
      sums.remove(covered)
      found.push(Coverage { row, columns, parts: covered.map(each => each.row) })
    }

    opened = OpenRow { row, amounts: cents, is_subtotal, starts_section }
    sums.add(opened)
    open.push(opened)
    starts_section = is_subtotal
  }

  found
}

pub fn is_alone(row: Row) -> Bool { row.count(cell => not cell.is_empty()) == 1 }

// A budget that prints commas would print 2027 as 2,027 if it were an amount.
pub fn is_lone_amount(words: [Word], row: Row, has_commas: Bool) -> Bool {
  is_alone(row) and row.any(cell => {
    cents_in(words, cell) is not none and not (has_commas and could_be_year(words, cell))
  })
}

// Says for each row whether it has figures to add. A lone amount isn't counted here, since only
// `find` can tell whether it's a total.
pub fn rows_with_figures(words: [Word], rows: [Row], running_rows: Set<Int>) -> List<Bool> {
  claim result.size == rows.size
  claim every at in 0..rows.size {
    if running_rows.has(at) { not result[at] }
  }

  claim every at, row in rows {
    if not (result[at] or running_rows.has(at)) {
      every column in 0..row.size {
        not needs_checking(words, row, column, has_thousands_commas(words, rows))
      }
    }
  }

  // A row with one filled cell only counts if the input marks its figure.
  claim every at, row in rows {
    if result[at] and is_alone(row) {
      any column in 0..row.size { is_marked_amount(words, row, column) }
    }
  }

  has_commas = has_thousands_commas(words, rows)
  var found = List<Bool>(), above = RowsAbove {}
  for at, row in rows {
    is_counted = not running_rows.has(at) and has_figures(words, row, has_commas, above)
    if not running_rows.has(at) { above.add(words, row, is_counted) }
    found.push(is_counted)
  }

  found
}

// The pages of the last row that had figures, and of the last that had two or more filled cells.
pub data RowsAbove { page_with_figures: Int? = none, page_with_cells: Int? = none }

pub fn RowsAbove.add(edit self, words: [Word], row: Row, has_figures: Bool) {
  if has_figures { @page_with_figures = page_of(words, row) }
  if row.count(cell => not cell.is_empty()) >= 2 { @page_with_cells = page_of(words, row) }
}

pub fn page_of(words: [Word], row: Row) -> Int? {
  row.first_where(cell => not cell.is_empty()).map(cell => words[cell[0]].page)
}

// Says whether a 2027 in this row would be a year. A budget that prints commas would print the
// amount as 2,027. In one that doesn't, years only come above the page's first figures, and even
// there "Moderator  2000" is an item if it's below the column headings.
pub fn allows_years(words: [Word], row: Row, has_commas: Bool, above: RowsAbove) -> Bool {
  if has_commas { return true }
  page = page_of(words, row)
  if page == above.page_with_figures { return false }
  is_item_or_total = page == above.page_with_cells or not marked_columns(words, row).is_empty()
  not (is_item_or_total and has_label_and_one_number(words, row))
}

// True if a row's amounts are all the same, and there's text before the last of them.
pub fn has_label_and_one_number(words: [Word], row: Row) -> Bool {
  last = row.find_last_where(cell => cents_in(words, cell) is not none) else return false
  number = cents_in(words, row[last])
  row[..last].any(cell => has_text(words, cell))
    and row.all(cell => cents_in(words, cell) is none or cents_in(words, cell) == number)
}

// Headings, page numbers and the years that head columns have none, unless the input marks the
// figure itself.
fn has_figures(words: [Word], row: Row, has_commas: Bool, above: RowsAbove) -> Bool {
  claim every column in 0..row.size {
    if needs_checking(words, row, column, has_commas) { result }
  }

  if row.any(cell => is_marked_figure(words, cell)) { return true }
  if row.count(cell => not cell.is_empty()) < 2 { return false }

  if row.all(cell => cents_in(words, cell) is none) {
    filled = row.filter(cell => not cell.is_empty())
    return filled[1..].any(cell => {
      not (has_text(words, cell) or cell.any(id => figures.is_fiscal_year(words[id].text)))
    })
  }

  are_years = row.all(cell => cents_in(words, cell) is none or could_be_year(words, cell))
    and allows_years(words, row, has_commas, above)
  not (are_years or is_numbered_years(words, row, has_commas))
}

// True of "210  Police  2026  2027". In a budget without commas, that could as well be an item.
fn is_numbered_years(words: [Word], row: Row, has_commas: Bool) -> Bool {
  rest = after_account_number(words, row) else return false
  years = rest.filter(cell => not is_wording(words, cell))
  not years.is_empty()
    and years.all(cell => cell.all(id => words[id].is_heading_year(allows_bare: has_commas)))
    and not row.any(cell => cell.any(id => words[id].is_mark))
}

fn is_marked_figure(words: [Word], cell: [Int]) -> Bool {
  cell.any(id => words[id].is_mark) and cents_in(words, cell) is not none
}

// True of "210  Police". It's still added, in case the number is a figure before its label.
pub fn is_numbered_heading(words: [Word], row: Row) -> Bool {
  after_account_number(words, row) is some(rest) and rest.all(cell => is_wording(words, cell))
}

// Returns the other cells of a row that starts with a bare number.
pub fn after_account_number(words: [Word], row: Row) -> [Cell]? {
  first = try row.find_where(cell => not cell.is_empty())
  [number] = row[first] else return none
  if figures.is_bare_number(words[number].text) { row[first + 1..] } else { none }
}

pub fn is_wording(words: [Word], cell: [Int]) -> Bool { cell.is_empty() or has_text(words, cell) }

pub fn mark_column(words: [Word], row: Row) -> Int? {
  row.find_where(cell => cell.any(id => words[id].is_mark))
}

// Returns the columns that hold an amount, from the row's mark on. That leaves out an account
// number before the label, and a row that only says "total" in a note after its figures.
pub fn marked_columns(words: [Word], row: Row) -> List<Int> {
  claim are_marked_columns(words, row, result)

  var columns = List<Int>()
  first = mark_column(words, row) else return columns
  for column in first..row.size {
    if cents_in(words, row[column]) is not none { columns.push(column) }
  }

  columns
}

pub fn columns_with_amounts(words: [Word], row: Row) -> List<Int> {
  claim are_amount_columns(words, row, result)

  List
    .filled_by(row.size, column => column)
    .filter(column => cents_in(words, row[column]) is not none)
}

// Returns the column of a row's first text. A misread figure isn't text, though it may have a
// letter, unless it's first in its row, as 401k may be.
pub fn first_text(words: [Word], row: Row) -> Int? {
  first = try row.find_where(cell => not cell.is_empty())
  if has_text(words, row[first]) { return first }
  row.find_where(cell => has_text(words, cell) and not unread.is_misread(words, cell))
}

fn adds_up(words: [Word], rows: [Row], row: Int, columns: [Int], parts: [Int]) -> Bool {
  claim result == are_sums(words, rows, row, columns, parts)

  not parts.is_empty() and columns.all(column => {
    printed = amount_at(words, rows, row, column) else return false
    parts.sum(part => i128(amount_at(words, rows, part, column) else 0)) == printed
  })
}

// Returns where in `open` the subtotal starts: at the section that makes the most columns add up.
// Failing that, it's the nearest miss, so that a misprint is reported against the likeliest rows.
pub fn first_covered(open: [OpenRow], printed: [Int], columns: [Int]) -> Size {
  follows_item = open.last() is some(last) and not last.is_subtotal
  var shortfalls = columns.map(column => i128(printed[column]))
  var best = open.size, best_misfit: (Int, Bool, i128)? = none, takes_subtotal = false

  for at, candidate in reverse open {
    for index, column in columns { shortfalls[index] -= candidate.amounts[column] }

    takes_subtotal = takes_subtotal or candidate.is_subtotal
    if not candidate.starts_section { continue }

    // A section's own total that's wrong mustn't take earlier subtotals away from the grand total.
    wrong_count: Int = shortfalls.count(shortfall => shortfall != 0)
    misfit =
      (wrong_count, follows_item and takes_subtotal, shortfalls.sum(each => max(each, -each)))
    if wrong_count == 0 { return at }
    if best_misfit is some(least) and least <= misfit { continue }

    best = at
    best_misfit = misfit
  }

  best
}
