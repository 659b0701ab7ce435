// Lists a table's items, with a line for each that a spreadsheet can sum and pivot.
import ./amounts { has_letter_or_digit }
import ./cleaning
import ./outline { Entry }
import ./row_parts
import ./sections
import ./tables { Table }

table Check | text: Str {
  unread    | "unread"
  no_total  | "no total"
  mismatch  | "mismatch"
  ok        | "ok"
}

fn check_of(entries: [Entry], item: Entry) -> Check {
  // An item is only ok if a total vouches for it.
  claim (result is :ok)
    == (item.unread_columns.is_empty()
      and item.covered_by is some(row)
      and entries[row].unread_columns.is_empty()
      and not entries[row].has_mismatch)

  if not item.unread_columns.is_empty() { return :unread }
  total = entries[item.covered_by else return :no_total]
  if not total.unread_columns.is_empty() { return :unread }
  if total.has_mismatch { :mismatch } else { :ok }
}

// Returns the row that names the columns, if there's one above `end`.
fn header_row(kept: Table, entries: [Entry], end: Int) -> Int? {
  var best: Int? = none, most_named = 2
  for row in 0..end {
    if entries[row].role is :total | :numbered_heading | :running_line | :carried_sum { continue }
    named = kept.rows[row].count(cell => has_letter_or_digit(kept.words, cell))
    if named < most_named { continue }
    best = row
    most_named = named
  }

  best
}

fn header(kept: Table, entries: [Entry], depth: Size, width: Size) -> List<Text> {
  first_item = entries.find_where(entry => entry.role is :item) else entries.size
  cells = if header_row(kept, entries, first_item) is some(row) { kept.rows[row][..] } else { [] }
  column_names = List.filled_by(width, column => {
    name = cleaning.without_leaders(kept.words, cells.get(column) else [])
    if name.is_blank() { "column {column + 1}" } else { name }
  })

  own_names: List<Text> = ["row", "page", "check"]
  own_names + List.filled_by(depth, at => "section {at + 1}") + column_names
}

fn line(kept: Table, entries: [Entry], row: Int, section_names: [Text], width: Size) -> List<Text> {
  item = entries[row]
  page = row_parts.page_of(kept.words, kept.rows[row]) else panic("an item has a word")
  cells = List.filled_by(width, column => {
    cell = kept.rows[row].get(column) else []
    cleaning.listed_text(kept.words, cell, is_unread: item.unread_columns.has(column))
  })

  own_cells: List<Text> = ["{row + 1}", "{page}", check_of(entries, item).text]
  own_cells + section_names + cells
}

fn item_rows(entries: [Entry]) -> List<Int> {
  // Each item is there just once, in order, and no other row is.
  claim every row in result { 0 <= row < entries.size and entries[row].role is :item }
  claim every row, entry in entries {
    if entry.role is :item { result.has(row) }
  }

  claim every at in 1..result.size { result[at - 1] < result[at] }

  List.filled_by(entries.size, row => row).filter(row => entries[row].role is :item)
}

// Returns the header, and then a line for each item.
fn lines(kept: Table) -> List<List<Text>> {
  claim result.size == 1 + item_rows(outline.of(kept)).size
  claim every at, row in item_rows(outline.of(kept)) { result[at + 1][0] == "{row + 1}" }

  entries = outline.of(kept)
  width = tables.column_count(kept.rows)
  rows = item_rows(entries)
  names = sections.name_totals(kept, entries)
  depth = rows.map(row => sections.totals_over(entries, row).size).max() else 0
  item_lines = rows.map(row => {
    var section_names = sections.totals_over(entries, row).map(total => names[total])
    section_names.grow_to(depth, "")
    line(kept, entries, row, section_names, width)
  })

  [header(kept, entries, depth, width)] + item_lines
}

pub fn to_csv(kept: Table) -> Text { tables.csv_text(lines(kept)) }
