// Finds the parts of one row: its page, account number, label, mark and amounts. A mark is the word
// that makes a row a total.
import ./amounts { cents_in, has_text }
import ./figures
import ./tables { Cell, Row }
import ./unread
import ./words { Word }

pub fn page_of(words: [Word], row: Row) -> Int? {
  row.first_where(cell => not cell.is_empty()).map(cell => words[cell[0]].page)
}

pub fn is_alone(row: Row) -> Bool { row.count(cell => not cell.is_empty()) == 1 }

// Returns the other cells of a row that starts with a bare number.
pub fn after_account_number(words: [Word], row: Row) -> [Cell]? {
  first = try row.find_where(cell => not cell.is_empty())
  [number] = row[first] else return none
  if figures.is_bare_number(words[number].text) { row[first + 1..] } else { none }
}

pub fn is_wording(words: [Word], cell: [Int]) -> Bool { cell.is_empty() or has_text(words, cell) }

// True of "210  Police". It's still added, in case the number is a figure before its label.
pub fn is_numbered_heading(words: [Word], row: Row) -> Bool {
  after_account_number(words, row) is some(rest) and rest.all(cell => is_wording(words, cell))
}

// Returns the column of a row's first text. A misread figure isn't text, though it may have a
// letter, unless it's first in its row, as 401k may be.
pub fn first_text(words: [Word], row: Row) -> Int? {
  first = try row.find_where(cell => not cell.is_empty())
  if has_text(words, row[first]) { return first }
  row.find_where(cell => has_text(words, cell) and not unread.is_misread(words, cell))
}

// Returns a cell's amount in cents.
pub fn amount_at(words: [Word], rows: [Row], row: Int, column: Int) -> Int? {
  claim if 0 <= row < rows.size and 0 <= column < rows[row].size {
    result == cents_in(words, rows[row][column])
  } else {
    result is none
  }

  cents_in(words, try (try rows.get(row)).get(column))
}

pub spec fn are_amount_columns(words: [Word], row: Row, columns: [Int]) -> Bool {
  (every column in columns { 0 <= column < row.size })
    and (every column in 0..row.size {
      columns.has(column) == (cents_in(words, row[column]) is not none)
    })
    and every at in 1..columns.size { columns[at - 1] < columns[at] }
}

pub fn columns_with_amounts(words: [Word], row: Row) -> List<Int> {
  claim are_amount_columns(words, row, result)

  List
    .filled_by(row.size, column => column)
    .filter(column => cents_in(words, row[column]) is not none)
}

pub spec fn has_mark(words: [Word], cell: [Int]) -> Bool {
  any id in cell { 0 <= id < words.size and words[id].is_mark }
}

// True of a cell that holds an amount, and is in or after a cell with a mark.
pub spec fn is_marked_amount(words: [Word], row: Row, column: Int) -> Bool {
  0 <= column < row.size
    and cents_in(words, row[column]) is not none
    and any first in 0..=column { has_mark(words, row[first]) }
}

pub spec fn are_marked_columns(words: [Word], row: Row, columns: [Int]) -> Bool {
  (every column in columns { is_marked_amount(words, row, column) })
    and (every column in 0..row.size {
      if is_marked_amount(words, row, column) { columns.has(column) }
    })
    and every at in 1..columns.size { columns[at - 1] < columns[at] }
}

pub fn mark_column(words: [Word], row: Row) -> Int? {
  row.find_where(cell => cell.any(id => words[id].is_mark))
}

// Returns the columns that hold an amount, from the row's mark on. That leaves out an account
// number before the label, and a row that only says "total" in a remark after its figures.
pub fn marked_columns(words: [Word], row: Row) -> List<Int> {
  claim are_marked_columns(words, row, result)

  var columns = List<Int>()
  first = mark_column(words, row) else return columns
  for column in first..row.size {
    if cents_in(words, row[column]) is not none { columns.push(column) }
  }

  columns
}
