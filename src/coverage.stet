// Works out which rows each subtotal covers, by the rules in ledger.stet, and proves that no row is
// skipped or covered twice.
import ./figure_rows
import ./ledger { Ledger, are_as_printed, are_sums }
import ./row_parts
import ./survey
import ./tables { Row, has_thousands_commas }
import ./words { Word }

// A total's row, the columns in which it has subtotals, and the rows that it covers.
pub data Coverage { row: Int, columns: List<Int>, parts: List<Int> }
  where is_rising_below(parts, row)

pub fn is_rising_below(parts: [Int], row: Int) -> Bool {
  (every at in 1..parts.size { parts[at - 1] < parts[at] }) and parts.all(part => part < row)
}

// True of a row that's a total if it adds up. An input that has its own marks has no such rows.
pub spec fn may_be_unlabeled_total(words: [Word], row: Row) -> Bool {
  words.all(word => not word.is_marked_by_input) and row_parts.first_text(words, row) is none
}

pub spec fn is_unlabeled_total(words: [Word], rows: [Row], covered: Coverage) -> Bool {
  may_be_unlabeled_total(words, rows[covered.row])
    and row_parts.are_amount_columns(words, rows[covered.row], covered.columns)
    and are_sums(words, rows, covered.row, covered.columns, covered.parts)
}

spec fn are_apart(first: Coverage, second: Coverage) -> Bool {
  if first.row == second.row {
    first.parts == second.parts
  } else {
    every part in first.parts { not second.parts.has(part) }
  }
}

spec fn is_covered(row: Int, found: [Coverage], last_total: Int) -> Bool {
  any covered in found { covered.row <= last_total and covered.parts.has(row) }
}

// True of a row of figures, and of a total that's alone in its row.
spec fn is_to_add(row: Int, found: [Coverage], addable: [Bool]) -> Bool {
  0 <= row < addable.size and (addable[row] or any covered in found { covered.row == row })
}

spec fn skips_nothing(covered: Coverage, found: [Coverage], addable: [Bool]) -> Bool {
  every row in 0..addable.size {
    if is_to_add(row, found, addable)
        and covered.parts.size > 0
        and covered.parts[0] <= row < covered.row {
      is_covered(row, found, covered.row)
    }
  }
}

// Returns the totals, from the top down.
pub fn find(words: [Word], rows: [Row], running_rows: Set<Int>) -> List<Coverage> {
  claim every covered in result {
    every part in covered.parts { 0 <= part < rows.size }
  }

  claim every covered in result {
    not running_rows.has(covered.row) and covered.parts.all(part => not running_rows.has(part))
  }

  claim every covered in result {
    pairings = survey.of(words, rows, running_rows).pairings
    pairings[covered.row] is :outside and covered.parts.all(part => pairings[part] is :outside)
  }

  // A figure that's alone in its row is only covered if it's a total itself.
  claim every covered in result {
    covered.columns.size > 0 and every part in covered.parts {
      if row_parts.is_alone(rows[part]) {
        any own in result { own.row == part }
      }
    }
  }

  // Each marked amount is found, and found once. Any other total has no label, and adds up.
  claim every covered in result {
    0 <= covered.row < rows.size
      and (row_parts.are_marked_columns(words, rows[covered.row], covered.columns)
        or is_unlabeled_total(words, rows, covered))
  }

  claim every at, row in rows {
    every column in 0..row.size {
      if figure_rows.needs_checking(words, row, column, has_thousands_commas(words, rows))
          and not running_rows.has(at) {
        any covered in result { covered.row == at and covered.columns.has(column) }
      }
    }
  }

  claim every at in 1..result.size { result[at - 1].row < result[at].row }

  // No row is covered twice, and no total skips a row that's still to be covered.
  claim every covered in result {
    skips_nothing(covered, result, survey.of(words, rows, running_rows).addable)
  }

  claim every first in result {
    every second in result { are_apart(first, second) }
  }

  survey.Survey { pairings, addable, passed_over } = survey.of(words, rows, running_rows)
  var found = List<Coverage>(), ledger = Ledger(words, rows, has_thousands_commas(words, rows))
  for row, is_addable in addable {
    // No running row has been taken. Without this step and the next, the proof needs a long search.
    invariant ledger.open.all(each => not running_rows.has(each.row)) and every covered in found {
      not running_rows.has(covered.row) and covered.parts.all(part => not running_rows.has(part))
    }

    // Nor has any row of a pair, or between one.
    invariant ledger.open.all(each => pairings[each.row] is :outside) and every covered in found {
      pairings[covered.row] is :outside and covered.parts.all(part => pairings[part] is :outside)
    }

    invariant every each in ledger.open { are_as_printed(words, rows, each.row, each.amounts) }

    // Every marked row so far has been found.
    invariant every above in 0..row {
      every column in 0..rows[above].size {
        if addable[above] and row_parts.is_marked_amount(words, rows[above], column) {
          any covered in found { covered.row == above and covered.columns.has(column) }
        }
      }
    }

    invariant every covered in found {
      0 <= covered.row < rows.size
        and (row_parts.are_marked_columns(words, rows[covered.row], covered.columns)
          or is_unlabeled_total(words, rows, covered))
    }

    // A row of figures is open until a total covers it, and is never both.
    invariant every above in 0..row {
      if is_to_add(above, found, addable) {
        ledger.open.any(each => each.row == above) or is_covered(above, found, row)
      }
    }

    invariant every each in ledger.open { is_to_add(each.row, found, addable) }
    invariant every covered in found {
      every part in covered.parts { is_to_add(part, found, addable) }
    }

    invariant every at, each in ledger.open {
      each.row < row
        and every later in at + 1..ledger.open.size { each.row < ledger.open[later].row }
    }

    invariant every earlier in found {
      earlier.row < row and every part in earlier.parts {
        part < row and every each in ledger.open { each.row != part }
      }
    }

    invariant every first in found {
      every second in found { are_apart(first, second) }
    }

    if passed_over[row] { continue }
    next = ledger.read(row, is_addable, rows[row])
    start = ledger.exact_start(next)
    columns = next.columns
    if ledger.enter(next, start) is some(parts) { found.push(Coverage { row, columns, parts }) }
  }

  found
}
