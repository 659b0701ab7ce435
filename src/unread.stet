// Finds the cells that look like misread amounts. They count for nothing, so the user is told.
import unicode
import ./amounts { cents_in }
import ./figures
import ./tables { Table }
import ./words { Word }

pub data UnreadCell { row: Int, column: Int }

// This is README.md's rule.
pub spec fn is_unread(kept: Table, row: Int, column: Int) -> Bool {
  0 <= row < kept.rows.size
    and 0 <= column < kept.rows[row].size
    and not kept.running_rows.has(row)
    and (any before in 0..column { kept.rows[row][before].size > 0 })
    and has_amount_in(kept, column)
    and is_misread(kept.words, kept.rows[row][column])
}

fn has_amount_in(kept: Table, column: Int) -> Bool {
  kept.rows.any(row => row.get(column) is some(cell) and cents_in(kept.words, cell) is not none)
}

pub spec fn comes_before(first: UnreadCell, second: UnreadCell) -> Bool {
  first.row < second.row or (first.row == second.row and first.column < second.column)
}

pub fn find(kept: Table) -> List<UnreadCell> {
  // Each unread cell is found, just once, and no other cell is.
  claim every cell in result { is_unread(kept, cell.row, cell.column) }
  claim every row, cells in kept.rows {
    every column in 0..cells.size {
      if is_unread(kept, row, column) { result.has(UnreadCell { row, column }) }
    }
  }

  claim every at in 1..result.size { comes_before(result[at - 1], result[at]) }

  has_amount = List.filled_by(tables.column_count(kept.rows), column => has_amount_in(kept, column))
  var found = List<UnreadCell>()
  for row in 0..kept.rows.size {
    invariant every cell in found { cell.row < row and is_unread(kept, cell.row, cell.column) }
    invariant every above in 0..row {
      every column in 0..kept.rows[above].size {
        if is_unread(kept, above, column) { found.has(UnreadCell { row: above, column }) }
      }
    }

    found += find_in_row(kept, row, has_amount)
  }

  found
}

fn find_in_row(kept: Table, row: Int, has_amount: [Bool]) -> List<UnreadCell> {
  proved require 0 <= row < kept.rows.size and kept.rows[row].size <= has_amount.size
  proved require every column, is_used in has_amount { is_used == has_amount_in(kept, column) }
  claim every cell in result { cell.row == row and is_unread(kept, row, cell.column) }
  claim every column in 0..kept.rows[row].size {
    if is_unread(kept, row, column) { result.has(UnreadCell { row, column }) }
  }

  claim every at in 1..result.size { result[at - 1].column < result[at].column }

  var found = List<UnreadCell>()
  if kept.running_rows.has(row) { return found }
  cells = kept.rows[row]
  first = cells.find_where(cell => not cell.is_empty()) else return found
  for column in first + 1..cells.size {
    if has_amount[column] and is_misread(kept.words, cells[column]) {
      found.push(UnreadCell { row, column })
    }
  }

  found
}

// True of 2,O00, but not of FY27, 2027 Budget or 4.5%.
pub fn is_misread(words: [Word], cell: [Int]) -> Bool {
  // A cell that's added is never said to be unread.
  claim if result { cents_in(words, cell) is none }

  if amounts.lone_word(words, cell) is none or cents_in(words, cell) is not none { return false }
  text = amounts.run_together(words, cell)
  first = text.chars.first_where(c => c.is_digit() or unicode.is_letter(c)) else return false
  first.is_digit() and not (figures.is_fiscal_year(text) or text.has('%') or text.has('/'))
}
