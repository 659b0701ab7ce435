// Works out which rows each subtotal covers.
//
// A budget doesn't say. So a subtotal takes all the open rows back to the start of some section,
// and then stands for them in later totals. It can't skip a row, or start partway through a
// section.
import ./figure_rows
import ./row_parts
import ./survey
import ./tables { Row, has_thousands_commas }
import ./words { Word }

// A total's row, the columns in which it has subtotals, and the rows that it covers.
pub data Coverage { row: Int, columns: List<Int>, parts: List<Int> }
  where is_rising_below(parts, row)

pub fn is_rising_below(parts: [Int], row: Int) -> Bool {
  (every at in 1..parts.size { parts[at - 1] < parts[at] }) and parts.all(part => part < row)
}

// True of a row that's a total if it adds up. An input that has its own marks has no such rows.
pub spec fn may_be_unlabeled_total(words: [Word], row: Row) -> Bool {
  words.all(word => not word.is_marked_by_input) and row_parts.first_text(words, row) is none
}

pub spec fn is_unlabeled_total(words: [Word], rows: [Row], covered: Coverage) -> Bool {
  may_be_unlabeled_total(words, rows[covered.row])
    and row_parts.are_amount_columns(words, rows[covered.row], covered.columns)
    and are_sums(words, rows, covered.row, covered.columns, covered.parts)
}

spec fn are_sums(words: [Word], rows: [Row], row: Int, columns: [Int], parts: [Int]) -> Bool {
  parts.size > 0 and every column in columns {
    row_parts.amount_at(words, rows, row, column) is some(printed)
      and printed == parts.sum(part => row_parts.amount_at(words, rows, part, column) else 0)
  }
}

spec fn are_apart(first: Coverage, second: Coverage) -> Bool {
  if first.row == second.row {
    first.parts == second.parts
  } else {
    every part in first.parts { not second.parts.has(part) }
  }
}

spec fn is_covered(row: Int, found: [Coverage], last_total: Int) -> Bool {
  any covered in found { covered.row <= last_total and covered.parts.has(row) }
}

// True of a row of figures, and of a total that's alone in its row.
spec fn is_to_add(row: Int, found: [Coverage], addable: [Bool]) -> Bool {
  0 <= row < addable.size and (addable[row] or any covered in found { covered.row == row })
}

spec fn skips_nothing(covered: Coverage, found: [Coverage], addable: [Bool]) -> Bool {
  every row in 0..addable.size {
    if is_to_add(row, found, addable)
        and covered.parts.size > 0
        and covered.parts[0] <= row < covered.row {
      is_covered(row, found, covered.row)
    }
  }
}

// A row that no subtotal has covered yet. It has an amount for every column, which is 0 for a
// blank.
pub data OpenRow { row: Int, amounts: List<Int>, is_subtotal: Bool, starts_section: Bool }

// The sum of the open rows in each column, and every value that it has had as a section started.
// Without it, each row with no label would have to search all the rows above it.
pub type OpenSums { by_column: List<i128>, at_starts: Set<(Int, i128)> = Set() }

pub fn OpenSums.new(width: Size) -> OpenSums { OpenSums { by_column: List.filled(width, i128(0)) } }

pub fn OpenSums.add(edit self, opened: OpenRow) {
  for column, amount in opened.amounts {
    if opened.starts_section { _ = @at_starts.add((column, @by_column[column])) }
    @by_column[column] += amount
  }
}

pub fn OpenSums.remove(edit self, covered: [OpenRow]) {
  for part in covered {
    for column, amount in part.amounts { @by_column[column] -= amount }
  }
}

// False if the row has no amounts, or if there's a column in which no section's start would make
// the row add up.
pub fn OpenSums.may_add_up(self, printed: [Int], columns: [Int]) -> Bool {
  not columns.is_empty()
    and columns.all(column => @at_starts.has((column, @by_column[column] - printed[column])))
}

// A running row is passed over, so it doesn't even start a section. So is a pair that carries a sum
// over a page, with the rows between.
pub fn find(words: [Word], rows: [Row], running_rows: Set<Int>) -> List<Coverage> {
  claim every covered in result {
    not running_rows.has(covered.row) and covered.parts.all(part => not running_rows.has(part))
  }

  claim every covered in result {
    pairings = survey.of(words, rows, running_rows).pairings
    pairings[covered.row] is :outside and covered.parts.all(part => pairings[part] is :outside)
  }

  // A figure that's alone in its row is only covered if it's a total itself.
  claim every covered in result {
    covered.columns.size > 0 and every part in covered.parts {
      if row_parts.is_alone(rows[part]) {
        any own in result { own.row == part }
      }
    }
  }

  // Each marked amount is found, and found once. Any other total has no label, and adds up.
  claim every covered in result {
    0 <= covered.row < rows.size
      and (row_parts.are_marked_columns(words, rows[covered.row], covered.columns)
        or is_unlabeled_total(words, rows, covered))
  }

  claim every at, row in rows {
    every column in 0..row.size {
      if figure_rows.needs_checking(words, row, column, has_thousands_commas(words, rows))
          and not running_rows.has(at) {
        any covered in result { covered.row == at and covered.columns.has(column) }
      }
    }
  }

  claim every at in 1..result.size { result[at - 1].row < result[at].row }

  // No row is covered twice, and no total skips a row that's still to be covered.
  claim every covered in result {
    skips_nothing(covered, result, survey.of(words, rows, running_rows).addable)
  }

  claim every first in result {
    every second in result { are_apart(first, second) }
  }

  var found = List<Coverage>(), open = List<OpenRow>(), starts_section = true
  width = tables.column_count(rows)
  survey.Survey { pairings, addable } = survey.of(words, rows, running_rows)
  has_own_marks = words.any(word => word.is_marked_by_input)
  has_commas = has_thousands_commas(words, rows)
  var sums = OpenSums(width)
  for row, is_addable in addable {
    // No running row has been taken. Without this step and the next, the proof needs a long search.
    invariant open.all(each => not running_rows.has(each.row)) and every covered in found {
      not running_rows.has(covered.row) and covered.parts.all(part => not running_rows.has(part))
    }

    // Nor has any row of a pair, or between one.
    invariant open.all(each => pairings[each.row] is :outside) and every covered in found {
      pairings[covered.row] is :outside and covered.parts.all(part => pairings[part] is :outside)
    }

    // Every marked row so far has been found.
    invariant every above in 0..row {
      every column in 0..rows[above].size {
        if addable[above] and row_parts.is_marked_amount(words, rows[above], column) {
          any covered in found { covered.row == above and covered.columns.has(column) }
        }
      }
    }

    invariant every covered in found {
      0 <= covered.row < rows.size
        and (row_parts.are_marked_columns(words, rows[covered.row], covered.columns)
          or is_unlabeled_total(words, rows, covered))
    }

    // A row of figures is open until a total covers it, and is never both.
    invariant every above in 0..row {
      if is_to_add(above, found, addable) {
        open.any(each => each.row == above) or is_covered(above, found, row)
      }
    }

    invariant every each in open { is_to_add(each.row, found, addable) }
    invariant every covered in found {
      every part in covered.parts { is_to_add(part, found, addable) }
    }

    invariant every at, each in open {
      each.row < row and every later in at + 1..open.size { each.row < open[later].row }
    }

    invariant every earlier in found {
      earlier.row < row and every part in earlier.parts {
        part < row and every each in open { each.row != part }
      }
    }

    invariant every first in found {
      every second in found { are_apart(first, second) }
    }

    if running_rows.has(row) or pairings[row] is not :outside { continue }

    cents = List.filled_by(width, column => row_parts.amount_at(words, rows, row, column) else 0)
    var columns = if is_addable { row_parts.marked_columns(words, rows[row]) } else { [] }
    if columns.is_empty()
        and not has_own_marks
        and (is_addable or figure_rows.is_lone_amount(words, rows[row], has_commas))
        and row_parts.first_text(words, rows[row]) is none {
      unlabeled = row_parts.columns_with_amounts(words, rows[row])
      if sums.may_add_up(cents, unlabeled) {
        parts = open[first_covered(open, cents, unlabeled)..].map(each => each.row)
        if adds_up(words, rows, row, unlabeled, parts) { columns = unlabeled }
      }
    }

    // A lone amount that isn't a total may be a page number, so it's never added.
    is_subtotal = not columns.is_empty()
    if not (is_addable or is_subtotal) {
      starts_section = true
      continue
    }

    starts_section =
      starts_section or is_subtotal or row_parts.is_numbered_heading(words, rows[row])
    if is_subtotal {
      covered = open.split_off(first_covered(open, cents, columns))
      sums.remove(covered)
      found.push(Coverage { row, columns, parts: covered.map(each => each.row) })
    }

    opened = OpenRow { row, amounts: cents, is_subtotal, starts_section }
    sums.add(opened)
    open.push(opened)
    starts_section = is_subtotal
  }

  found
}

fn adds_up(words: [Word], rows: [Row], row: Int, columns: [Int], parts: [Int]) -> Bool {
  claim result == are_sums(words, rows, row, columns, parts)

  not parts.is_empty() and columns.all(column => {
    printed = row_parts.amount_at(words, rows, row, column) else return false
    parts.sum(part => i128(row_parts.amount_at(words, rows, part, column) else 0)) == printed
  })
}

// Returns where in `open` the subtotal starts: at the section that makes the most columns add up.
// Failing that, it's the nearest miss, so that a misprint is reported against the likeliest rows.
pub fn first_covered(open: [OpenRow], printed: [Int], columns: [Int]) -> Size {
  follows_item = open.last() is some(last) and not last.is_subtotal
  var shortfalls = columns.map(column => i128(printed[column]))
  var best = open.size, best_misfit: (Int, Bool, i128)? = none, takes_subtotal = false

  for at, candidate in reverse open {
    for index, column in columns { shortfalls[index] -= candidate.amounts[column] }

    takes_subtotal = takes_subtotal or candidate.is_subtotal
    if not candidate.starts_section { continue }

    // A section's own total that's wrong mustn't take earlier subtotals away from the grand total.
    wrong_count: Int = shortfalls.count(shortfall => shortfall != 0)
    misfit =
      (wrong_count, follows_item and takes_subtotal, shortfalls.sum(each => max(each, -each)))
    if wrong_count == 0 { return at }
    if best_misfit is some(least) and least <= misfit { continue }

    best = at
    best_misfit = misfit
  }

  best
}
