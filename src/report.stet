// Tells the user what to check by hand.
import ./figures { format_cents }
import ./subtotals { Subtotal }
import ./tables { Table }

// Names a row by its number in the output, its page and its label.
fn describe_row(kept: Table, row: Int) -> Text {
  filled = kept.rows[row].filter(cell => not cell.is_empty())
  label = filled.first_where(cell => cell.any(id => kept.words[id].kind is :text)) else filled[0]
  "Row {row + 1} (page {kept.words[label[0]].page}, \"{tables.text_of(kept.words, label)}\")"
}

fn describe_mismatch(kept: Table, subtotal: Subtotal) -> Text {
  parts = subtotal.parts
  sum = format_cents(subtotal.sum)
  problem: Text = match parts {
    [] => "there's nothing above it to add"
    [only] => "row {only + 1} has {sum}"
    else => "rows {parts[0] + 1} to {parts[parts.size - 1] + 1} add up to {sum}"
  }

  place = "{describe_row(kept, subtotal.row)}, column {subtotal.column + 1}"
  "{place}: printed {format_cents(subtotal.printed)}, but {problem}."
}

// Returns a line for each subtotal that doesn't add up.
pub fn mismatches(kept: Table) -> List<Text> {
  subtotals.check(kept.words, kept.rows)
    .filter(subtotal => not subtotal.adds_up())
    .map(subtotal => describe_mismatch(kept, subtotal))
}
