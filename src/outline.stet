// Says what each row of a finished table is, and which total covers it.
import ./amounts { cents_in, has_letter_or_digit, has_text }
import ./carried
import ./figures
import ./row_parts
import ./subtotals { Subtotal }
import ./survey
import ./tables { Row, Table }
import ./unread
import ./words { Word }

pub type Role = item | total | heading | numbered_heading | running_line | carried_sum | other

// What the subtotals say about a row.
type Sums {
  has_subtotal: Bool = false,
  has_mismatch: Bool = false,
  is_summed: Bool = false,  // whether a subtotal adds one of its amounts
  covered_by: Int? = none,  // the row of the total that directly covers it
}

pub data Entry { role: Role, unread_columns: List<Int>, has_mismatch: Bool, covered_by: Int? }

// Returns an entry for each row.
pub fn of(kept: Table) -> List<Entry> {
  claim result.size == kept.rows.size

  // Each row with a subtotal is a total. Each amount that it adds is in an item or another total,
  // which it directly covers, so no money is left out of the list.
  claim every subtotal in subtotals.check(kept.words, kept.rows, kept.running_rows) {
    result[subtotal.row].role is :total and every part in subtotal.parts {
      result[part].covered_by == subtotal.row
        and (row_parts.amount_at(kept.words, kept.rows, part, subtotal.column) is none
          or result[part].role is :item | :total)
    }
  }

  // Nor is any unread figure, unless it's in a sum that's carried over a page.
  claim every cell in unread.find(kept) { result[cell.row].role is :item | :total | :carried_sum }

  // Such a sum is never an item, a total or a heading.
  claim every row, pairing in survey.of(kept.words, kept.rows, kept.running_rows).pairings {
    (result[row].role is :carried_sum) == (pairing is :in_pair)
  }

  // A figure that's alone in its row is never listed.
  claim every row, entry in result {
    if row_parts.is_alone(kept.rows[row]) { entry.role is not :item }
  }

  // No mismatch is hidden, or made up.
  claim every row, entry in result {
    entry.has_mismatch
      == any subtotal in subtotals.check(kept.words, kept.rows, kept.running_rows) {
        subtotal.row == row and not subtotal.adds_up()
      }
  }

  checked = subtotals.check(kept.words, kept.rows, kept.running_rows)
  sums = sums_by_row(kept, checked)
  survey.Survey { pairings, addable, .. } = survey.of(kept.words, kept.rows, kept.running_rows)
  unread_columns = unread_by_row(kept)

  // Only a total is added if it's alone. Without these steps, the proof needs a long search.
  prove every row, cells in kept.rows {
    if row_parts.is_alone(cells) and addable[row] { sums[row].has_subtotal }
  }

  prove every row, cells in kept.rows {
    if row_parts.is_alone(cells) and sums[row].is_summed { sums[row].has_subtotal }
  }

  var entries = List.filled_by(kept.rows.size, row => Entry {
    role: if pairings[row] is :in_pair {
      :carried_sum
    } else {
      role_of(kept, row, addable[row], sums[row], unread_columns[row])
    },
    unread_columns: unread_columns[row],
    has_mismatch: sums[row].has_mismatch,
    covered_by: sums[row].covered_by,
  })

  cover_misread_items(edit entries, kept, checked, addable, pairings)
  entries
}

// The sums pass over an item whose only figures are misread, but it still belongs to its total.
fn cover_misread_items(
  edit entries: List<Entry>,
  kept: Table,
  checked: [Subtotal],
  addable: [Bool],
  pairings: [carried.Pairing],
) {
  claim entries.size == (old entries).size
  claim every row, before in old entries {
    entries[row] == before
      or (before.covered_by is none
        and entries[row] == Entry { ..before, covered_by: entries[row].covered_by })
  }

  is_passed_over = List.filled_by(kept.rows.size, row => {
    entries[row].role is :item and not addable[row] and not has_amount(kept.words, kept.rows[row])
  })

  for subtotal in checked {
    var start = subtotal.parts.first() else subtotal.row
    while start > 0
        and (is_passed_over[start - 1]
          or kept.running_rows.has(start - 1)
          or pairings[start - 1] is not :outside) {
      start -= 1
    }

    for row in start..subtotal.row {
      if is_passed_over[row] and entries[row].covered_by is none {
        entries[row].covered_by = subtotal.row
      }
    }
  }
}

spec fn is_recorded(kept: Table, sums: [Sums], subtotal: Subtotal) -> Bool {
  0 <= subtotal.row < sums.size
    and sums[subtotal.row].has_subtotal
    and every part in subtotal.parts {
      0 <= part < sums.size
        and sums[part].covered_by == subtotal.row
        and (sums[part].is_summed
          or row_parts.amount_at(kept.words, kept.rows, part, subtotal.column) is none)
    }
}

fn sums_by_row(kept: Table, checked: [Subtotal]) -> List<Sums> {
  proved require every first in checked {
    every second in checked {
      first.row == second.row or every part in first.parts { not second.parts.has(part) }
    }
  }

  claim result.size == kept.rows.size
  claim every subtotal in checked { is_recorded(kept, result, subtotal) }
  claim every row, sums in result {
    sums.has_mismatch == any subtotal in checked { subtotal.row == row and not subtotal.adds_up() }
  }

  claim every row, sums in result {
    if sums.is_summed {
      any subtotal in checked { subtotal.parts.has(row) }
    }
  }

  var sums = List.filled(kept.rows.size, Sums {})
  for subtotal in checked { record(edit sums, kept, subtotal) }

  sums
}

fn record(edit sums: List<Sums>, kept: Table, subtotal: Subtotal) {
  claim sums.size == (old sums).size and is_recorded(kept, sums, subtotal)
  claim every row, before in old sums {
    sums[row].has_subtotal == (before.has_subtotal or row == subtotal.row)
      and sums[row].has_mismatch
        == (before.has_mismatch or (row == subtotal.row and not subtotal.adds_up()))
      and (sums[row].is_summed or not before.is_summed)
      and (subtotal.parts.has(row)
        or (sums[row].covered_by == before.covered_by and sums[row].is_summed == before.is_summed))
  }

  sums[subtotal.row].has_subtotal = true
  if not subtotal.adds_up() { sums[subtotal.row].has_mismatch = true }
  for part in subtotal.parts {
    sums[part].covered_by = subtotal.row
    if row_parts.amount_at(kept.words, kept.rows, part, subtotal.column) is not none {
      sums[part].is_summed = true
    }
  }
}

fn unread_by_row(kept: Table) -> List<List<Int>> {
  claim result.size == kept.rows.size
  claim every cell in unread.find(kept) { result[cell.row].has(cell.column) }

  claim every row, cells in kept.rows {
    if row_parts.is_alone(cells) { result[row].is_empty() }
  }

  var columns = List.filled(kept.rows.size, List<Int>())
  for cell in unread.find(kept) { columns[cell.row].push(cell.column) }
  columns
}

fn role_of(kept: Table, at: Int, is_addable: Bool, sums: Sums, unread_columns: [Int]) -> Role {
  claim if not kept.running_rows.has(at) {
    (not sums.has_subtotal or result is :total)
      and (result is :item | :total or (not sums.is_summed and unread_columns.is_empty()))
  }

  claim if result is :item {
    not sums.has_subtotal and (sums.is_summed or is_addable or not unread_columns.is_empty())
  }

  words = kept.words
  row = kept.rows[at]
  if kept.running_rows.has(at) { return :running_line }
  if sums.has_subtotal or is_unchecked_total(words, row, is_addable, unread_columns) {
    return :total
  }

  if sums.is_summed or not unread_columns.is_empty() { return :item }

  is_numbered = if is_addable {
    row_parts.is_numbered_heading(words, row)
  } else {
    is_coded_heading(words, row)
  }

  if is_numbered { return :numbered_heading }
  if is_addable and has_amount(words, row) { return :item }
  has_name = row.any(cell => has_text(words, cell) and has_letter_or_digit(words, cell))
  if row_parts.is_alone(row) and has_name { :heading } else { :other }
}

// True of "2010  Police" and "01-210  Police", whose numbers aren't amounts to add. The number has
// to be in the first column, where a year that heads a column wouldn't be.
fn is_coded_heading(words: [Word], row: Row) -> Bool {
  some([number]) = row.first() else return false
  figures.is_account_number(words[number].text)
    and row[1..].any(cell => has_text(words, cell))
    and row[1..].all(cell => row_parts.is_wording(words, cell))
}

// True of "Total  4OO" and "50  Total  -  -", which have no subtotal to check.
fn is_unchecked_total(words: [Word], row: Row, is_addable: Bool, unread_columns: [Int]) -> Bool {
  mark = row_parts.mark_column(words, row) else return false
  if unread_columns.any(column => column >= mark) { return true }
  is_addable
    and not has_amount(words, row_parts.after_account_number(words, row) else row)
    and not row[mark..].all(cell => row_parts.is_wording(words, cell))
}

fn has_amount(words: [Word], cells: [tables.Cell]) -> Bool {
  cells.any(cell => cents_in(words, cell) is not none)
}
