// Checks the marked subtotals of a table against the figures above them. The old table and the new
// one are both judged here, by their cells and by which rows are running lines.
import ./coverage { Coverage, amount_at }
import ./tables { Row }
import ./words { Word }

// One amount in a marked row.
pub data Subtotal {
  row: Int,
  column: Int,
  printed: Int,      // in cents
  parts: List<Int>,  // the rows that it covers
  sum: i128,         // of their amounts in this column
}

pub fn Subtotal.adds_up(self) -> Bool {
  claim result == (@parts.size > 0 and @sum == @printed)

  not @parts.is_empty() and @sum == @printed
}

// Both sides of the comparison are what the table's cells say, and no row is counted twice.
spec fn is_as_printed(words: [Word], rows: [Row], subtotal: Subtotal) -> Bool {
  amount_at(words, rows, subtotal.row, subtotal.column) == subtotal.printed
    and subtotal.sum
      == subtotal.parts.sum(part => amount_at(words, rows, part, subtotal.column) else 0)
    and coverage.is_rising_below(subtotal.parts, subtotal.row)
}

// Returns every marked subtotal, from the top down.
pub fn check(words: [Word], rows: [Row], running_rows: Set<Int>) -> List<Subtotal> {
  claim every subtotal in result { is_as_printed(words, rows, subtotal) }

  // Nothing in a running header or footer is checked as a subtotal, or added to one.
  claim every subtotal in result {
    not running_rows.has(subtotal.row) and subtotal.parts.all(part => not running_rows.has(part))
  }

  var subtotals = List<Subtotal>()
  for covered in coverage.find(words, rows, running_rows) {
    // Each subtotal is right as it's added. Without these steps, the proof needs a long search.
    invariant every subtotal in subtotals { is_as_printed(words, rows, subtotal) }

    for column in covered.columns {
      invariant every subtotal in subtotals { is_as_printed(words, rows, subtotal) }

      printed = amount_at(words, rows, covered.row, column) else panic("the column has an amount")
      sum = add_column(words, rows, covered.parts, column)
      subtotals.push(Subtotal { row: covered.row, column, printed, parts: covered.parts, sum })
    }
  }

  subtotals
}

// A cell that holds no amount adds nothing.
fn add_column(words: [Word], rows: [Row], parts: [Int], column: Int) -> i128 {
  claim result == parts.sum(part => amount_at(words, rows, part, column) else 0)

  var sum: i128 = 0
  for part in parts { sum += (amount_at(words, rows, part, column) else 0) }
  sum
}

pub fn count_satisfied(words: [Word], rows: [Row], running_rows: Set<Int>) -> Size {
  check(words, rows, running_rows).count(subtotal => subtotal.adds_up())
}
