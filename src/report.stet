// Compares the two tables for the user, and says what to check by hand.
import printf
import unicode
import ./alignment
import ./amounts
import ./comparison { Comparison }
import ./figures { format_cents }
import ./subtotals { Subtotal }
import ./tables { Table }
import ./unread

// Names a row by its number in the output, its page and its label.
fn describe_row(kept: Table, row: Int) -> Text {
  filled = kept.rows[row].filter(cell => not cell.is_empty())
  label = filled.first_where(cell => amounts.has_text(kept.words, cell)) else filled[0]
  shown = printf.replace_control_chars(tables.text_of(kept.words, label))
  "Row {row + 1} (page {kept.words[label[0]].page}, \"{shown}\")"
}

fn describe_mismatch(kept: Table, subtotal: Subtotal) -> Text {
  parts = subtotal.parts
  sum = format_cents(subtotal.sum)
  problem: Text = match parts {
    [] => "there's nothing above it to add"
    [only] => "row {only + 1} has {sum}"
    else => "rows {parts[0] + 1} to {parts[parts.size - 1] + 1} add up to {sum}"
  }

  place = "{describe_row(kept, subtotal.row)}, column {subtotal.column + 1}"
  "{place}: printed {format_cents(subtotal.printed)}, but {problem}."
}

// Returns a line for each subtotal that doesn't add up.
fn mismatches(kept: Table) -> List<Text> {
  claim result.size == subtotals.check(kept.words, kept.rows, kept.running_rows)
    .count(subtotal => not subtotal.adds_up())
  claim every subtotal in subtotals.check(kept.words, kept.rows, kept.running_rows) {
    subtotal.adds_up() or result.has(describe_mismatch(kept, subtotal))
  }

  subtotals.check(kept.words, kept.rows, kept.running_rows)
    .filter(subtotal => not subtotal.adds_up())
    .map(subtotal => describe_mismatch(kept, subtotal))
}

fn describe_unread(kept: Table, cell: unread.UnreadCell) -> Text {
  printed = tables.text_of(kept.words, kept.rows[cell.row][cell.column])
  shown = printf.replace_control_chars(printed)
  "{describe_row(kept, cell.row)}, column {cell.column + 1}: can't read \"{shown}\" as an amount."
}

// Returns a line for each unread cell.
fn unread_cells(kept: Table) -> List<Text> {
  claim result.size == unread.find(kept).size
  claim every at, cell in unread.find(kept) { result[at] == describe_unread(kept, cell) }

  unread.find(kept).map(cell => describe_unread(kept, cell))
}

const measures: List<Text> = [
  "",
  "Rows",
  "Columns",
  "Cells that line up",
  "Subtotals found",
  "Subtotals that add up",
]

// Returns a table's value for each of `measures`.
fn measure(heading: Str, measured: Table) -> List<Text> {
  lined_up = alignment.measure(measured)
  [
    heading,
    "{measured.rows.size}",
    "{tables.column_count(measured.rows)}",
    "{lined_up.aligned} of {lined_up.cells}",
    "{subtotals.check(measured.words, measured.rows, measured.running_rows).size}",
    "{comparison.satisfied(measured)}",
  ]
}

table verdict(winner: comparison.Version) -> Str {
  :new_version => "Kept the new table."
  :old_version => "Kept the old table, because fewer subtotals add up in the new one."
}

fn side_by_side(compared: Comparison) -> Text {
  old_values = measure("Old table", compared.old_table)
  new_values = measure("New table", compared.new_table)
  rows = List.filled_by(measures.size, at => {
    row: List<Text> = [measures[at], old_values[at], new_values[at]]
    row
  })

  unicode.format_table(rows, [:left, :right, :right])
}

// Returns the lines that come below the measures.
fn findings(compared: Comparison, settled_rows: [Int]) -> List<Text> {
  claim result.size > 0
    and result[0]
      == if compared.winner() is :old_version {
        "Kept the old table, because fewer subtotals add up in the new one."
      } else {
        "Kept the new table."
      }

  // They end with the kept table's mismatches and unread cells. Only settled rows come between.
  claim if compared.winner() is :old_version {
    result[1..] == mismatches(compared.old_table) + unread_cells(compared.old_table)
  } else {
    result[1 + settled_rows.size..]
      == mismatches(compared.new_table) + unread_cells(compared.new_table)
  }

  var lines: List<Text> = [verdict(compared.winner())]
  if compared.winner() is :new_version {
    lines += settled_rows.map(row => {
      "{describe_row(compared.new_table, row)}: read this way because a subtotal then adds up."
    })
  }

  lines + mismatches(compared.kept()) + unread_cells(compared.kept())
}

// `settled_rows` are the new table's rows whose reading a subtotal decided.
pub fn describe(compared: Comparison, settled_rows: [Int]) -> Text {
  claim result == side_by_side(compared) + "\n" + findings(compared, settled_rows).join("\n")

  "{side_by_side(compared)}\n{findings(compared, settled_rows).join("\n")}"
}
