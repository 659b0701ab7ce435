// Names the totals that cover each item.
import ./amounts { has_text }
import ./cleaning
import ./coverage
import ./outline { Entry }
import ./tables { Row, Table }
import ./unread
import ./words { Word, is_printed_mark }

// Returns the name of each total that has an item under it, by the total's row.
pub fn name_totals(kept: Table, entries: [Entry]) -> Map<Int, Text> {
  var names = Map<Int, Text>(), headings = List<Int>()  // those since the last item or total
  for row, entry in entries {
    if entry.role is :heading | :numbered_heading { headings.push(row) }

    // The totals that have no name yet start at this item. Each uses up a heading, needed or not.
    var next = if entry.role is :item { entry.covered_by } else { none }
    while next is some(total) and not names.has(total) {
      heading = headings.pop().map(above => heading_name(kept.words, kept.rows[above])) else ""
      own = own_name(kept.words, kept.rows[total])
      names[total] = if not own.is_blank() {
        own
      } else if not heading.is_blank() {
        heading
      } else {
        "row {total + 1}"
      }

      next = entries[total].covered_by
    }

    if entry.role is :item | :total { headings.clear() }
  }

  names
}

// Returns the rows of the totals that cover a row, directly or through others, outermost first.
pub fn totals_over(entries: [Entry], row: Int) -> List<Int> {
  var totals = List<Int>(), next = entries[row].covered_by
  while next is some(total) {
    totals.push(total)
    next = entries[total].covered_by
  }

  totals.reversed()
}

fn heading_name(words: [Word], row: Row) -> Text {
  label = row.first_where(cell => has_text(words, cell)) else panic("a heading has text")
  cleaning.without_leaders(words, label)
}

// It's empty if a total has no label, or one that only says "Total".
fn own_name(words: [Word], row: Row) -> Text {
  column = label_column(words, row) else return ""
  label = cleaning.without_leaders(words, row[column])
  var name = label.words().list()
  if is_grand_total(name) { return name.join(" ") }
  if name.last() is some(last) and is_printed_mark(last) { _ = name.pop() }
  if name.first() is some(first) and is_printed_mark(first) { _ = name.remove(0) }
  name.join(" ")
}

// The label is in the mark's column. If the input marks a figure, it's the row's first text.
fn label_column(words: [Word], row: Row) -> Int? {
  mark = try coverage.mark_column(words, row)
  is_figure = not has_text(words, row[mark]) or unread.is_misread(words, row[mark])
  if is_figure { coverage.first_text(words, row) } else { mark }
}

fn is_grand_total(label: [Str]) -> Bool {
  [first, second] = label else return false
  first.lower_ascii() == "grand" and second.lower_ascii().starts_with("total")
}
