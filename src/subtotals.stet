// Checks the subtotals of a table against the figures above them. The old table and the new
// one are both judged here, by their cells and by which rows are running lines.
import ./coverage { Coverage }
import ./figure_rows
import ./row_parts
import ./survey
import ./tables { Row }
import ./words { Word }

// One amount in a total's row.
pub data Subtotal {
  row: Int,
  column: Int,
  printed: Int,      // in cents
  parts: List<Int>,  // the rows that it covers
  sum: i128,         // of their amounts in this column
}

pub fn Subtotal.adds_up(self) -> Bool {
  claim result == (@parts.size > 0 and @sum == @printed)

  not @parts.is_empty() and @sum == @printed
}

// Both sides of the comparison are what the table's cells say, and no row is counted twice.
spec fn is_as_printed(words: [Word], rows: [Row], subtotal: Subtotal) -> Bool {
  row_parts.amount_at(words, rows, subtotal.row, subtotal.column) == subtotal.printed
    and subtotal.sum
      == subtotal.parts.sum(part => row_parts.amount_at(words, rows, part, subtotal.column) else 0)
    and coverage.is_rising_below(subtotal.parts, subtotal.row)
}

spec fn comes_before(first: Subtotal, second: Subtotal) -> Bool {
  first.row < second.row or (first.row == second.row and first.column < second.column)
}

// Returns every subtotal, from the top down.
pub fn check(words: [Word], rows: [Row], running_rows: Set<Int>) -> List<Subtotal> {
  claim every subtotal in result { is_as_printed(words, rows, subtotal) }

  // Nothing in a running header or footer is checked as a subtotal, or added to one.
  claim every subtotal in result {
    not running_rows.has(subtotal.row) and subtotal.parts.all(part => not running_rows.has(part))
  }

  // Nor is either row of a pair that carries a sum over a page.
  claim every subtotal in result {
    pairings = survey.of(words, rows, running_rows).pairings
    pairings[subtotal.row] is not :in_pair
      and subtotal.parts.all(part => pairings[part] is not :in_pair)
  }

  // Each marked amount is checked, just once. Anything else has no label, and adds up.
  claim every at, row in rows {
    every column in 0..row.size {
      if figure_rows.needs_checking(words, row, column, tables.has_thousands_commas(words, rows))
          and not running_rows.has(at) {
        is_checked(result, at, column)
      }
    }
  }

  claim every at in 1..result.size { comes_before(result[at - 1], result[at]) }
  claim every subtotal in result {
    row_parts.is_marked_amount(words, rows[subtotal.row], subtotal.column)
      or (coverage.may_be_unlabeled_total(words, rows[subtotal.row]) and subtotal.adds_up())
  }

  // A row's subtotals all cover the same rows, and no row counts toward two totals.
  claim every first in result {
    every second in result {
      if first.row == second.row {
        first.parts == second.parts
      } else {
        every part in first.parts { not second.parts.has(part) }
      }
    }
  }

  // They're the rows that `coverage.find` chose, and it claims that none is skipped.
  claim every subtotal in result {
    any covered in coverage.find(words, rows, running_rows) {
      covered.row == subtotal.row and covered.parts == subtotal.parts
    }
  }

  // A figure that's alone in its row is only added if it's a total itself.
  claim every subtotal in result {
    every part in subtotal.parts {
      if row_parts.is_alone(rows[part]) { has_subtotal(result, part) }
    }
  }

  found = coverage.find(words, rows, running_rows)
  var subtotals = List<Subtotal>()
  for done, covered in found {
    // Each subtotal is right as it's added. Without these steps, the proof needs a long search.
    invariant every subtotal in subtotals { is_as_printed(words, rows, subtotal) }

    invariant every subtotal in subtotals {
      any each in found { each.row == subtotal.row and each.parts == subtotal.parts }
    }

    invariant every subtotal in subtotals { done > 0 and subtotal.row <= found[done - 1].row }
    invariant every at in 0..done {
      every column in found[at].columns { is_checked(subtotals, found[at].row, column) }
    }

    subtotals += check_row(words, rows, covered)
  }

  prove every covered in found { has_subtotal(subtotals, covered.row) }
  prove every covered in found {
    every part in covered.parts {
      if row_parts.is_alone(rows[part]) { has_subtotal(subtotals, part) }
    }
  }

  subtotals
}

spec fn has_subtotal(subtotals: [Subtotal], row: Int) -> Bool {
  any subtotal in subtotals { subtotal.row == row }
}

spec fn is_checked(subtotals: [Subtotal], row: Int, column: Int) -> Bool {
  any subtotal in subtotals { subtotal.row == row and subtotal.column == column }
}

fn check_row(words: [Word], rows: [Row], covered: Coverage) -> List<Subtotal> {
  claim result.size == covered.columns.size
  claim every at, subtotal in result {
    subtotal.row == covered.row
      and subtotal.column == covered.columns[at]
      and subtotal.parts == covered.parts
      and is_as_printed(words, rows, subtotal)
  }

  claim every column in covered.columns { is_checked(result, covered.row, column) }

  covered.columns.map(column => Subtotal {
    row: covered.row,
    column,
    printed: row_parts.amount_at(words, rows, covered.row, column)
      else panic("the column has an amount"),
    parts: covered.parts,
    sum: add_column(words, rows, covered.parts, column),
  })
}

// A cell that holds no amount adds nothing.
fn add_column(words: [Word], rows: [Row], parts: [Int], column: Int) -> i128 {
  claim result == parts.sum(part => row_parts.amount_at(words, rows, part, column) else 0)

  var sum: i128 = 0
  for part in parts {
    sum += (row_parts.amount_at(words, rows, part, column) else 0)
  }

  sum
}

pub fn count_satisfied(words: [Word], rows: [Row], running_rows: Set<Int>) -> Size {
  check(words, rows, running_rows).count(subtotal => subtotal.adds_up())
}
