// Tells the rows that have figures from headings, page numbers and the years that head columns.
import ./amounts { cents_in, could_be_year, has_text }
import ./figures
import ./row_parts { is_alone, page_of }
import ./tables { Row, has_thousands_commas }
import ./words { Word }

// The only marked amounts that may be passed over are those of a heading, as in "Total Tax  2027".
// In a budget without commas, that takes two different years, or no label.
pub spec fn needs_checking(words: [Word], row: Row, column: Int, has_commas: Bool) -> Bool {
  row_parts.is_marked_amount(words, row, column)
    and (not could_be_years(words, row)
      or (not has_commas and has_label_and_one_number(words, row)))
}

// True if every amount in a row is a year that isn't itself marked.
spec fn could_be_years(words: [Word], row: Row) -> Bool {
  every cell in row {
    if cents_in(words, cell) is not none {
      not row_parts.has_mark(words, cell) and every id in cell {
        words.get(id) is some(word) and (word.kind is :leader or figures.is_year(word.text))
      }
    }
  }
}

// Says for each row whether it has figures. A lone amount doesn't count, since only the sums can
// tell whether it's a total or a page number.
pub fn rows_with_figures(words: [Word], rows: [Row], running_rows: Set<Int>) -> List<Bool> {
  claim result.size == rows.size
  claim every at in 0..rows.size {
    if running_rows.has(at) { not result[at] }
  }

  claim every at, row in rows {
    if not (result[at] or running_rows.has(at)) {
      every column in 0..row.size {
        not needs_checking(words, row, column, has_thousands_commas(words, rows))
      }
    }
  }

  // A row with one filled cell only counts if the input marks its figure.
  claim every at, row in rows {
    if result[at] and is_alone(row) {
      any column in 0..row.size { row_parts.is_marked_amount(words, row, column) }
    }
  }

  has_commas = has_thousands_commas(words, rows)
  var found = List<Bool>(), above = RowsAbove {}
  for at, row in rows {
    with_figures = not running_rows.has(at) and has_figures(words, row, has_commas, above)
    if not running_rows.has(at) { above.add(words, row, with_figures) }
    found.push(with_figures)
  }

  found
}

// The pages of the last row that had figures, and of the last that had two or more filled cells.
pub data RowsAbove { page_with_figures: Int? = none, page_with_cells: Int? = none }

pub fn RowsAbove.add(edit self, words: [Word], row: Row, has_figures: Bool) {
  if has_figures { @page_with_figures = page_of(words, row) }
  if row.count(cell => not cell.is_empty()) >= 2 { @page_with_cells = page_of(words, row) }
}

// Headings, page numbers and the years that head columns have none, unless the input marks the
// figure itself.
fn has_figures(words: [Word], row: Row, has_commas: Bool, above: RowsAbove) -> Bool {
  claim every column in 0..row.size {
    if needs_checking(words, row, column, has_commas) { result }
  }

  if row.any(cell => is_marked_figure(words, cell)) { return true }
  if row.count(cell => not cell.is_empty()) < 2 { return false }

  if row.all(cell => cents_in(words, cell) is none) {
    filled = row.filter(cell => not cell.is_empty())
    return filled[1..].any(cell => {
      not (has_text(words, cell) or cell.any(id => figures.is_fiscal_year(words[id].text)))
    })
  }

  are_years = row.all(cell => cents_in(words, cell) is none or could_be_year(words, cell))
    and allows_years(words, row, has_commas, above)
  not (are_years or is_numbered_years(words, row, has_commas))
}

fn is_marked_figure(words: [Word], cell: [Int]) -> Bool {
  cell.any(id => words[id].is_mark) and cents_in(words, cell) is not none
}

// True of "210  Police  2026  2027". In a budget without commas, that could as well be an item.
fn is_numbered_years(words: [Word], row: Row, has_commas: Bool) -> Bool {
  rest = row_parts.after_account_number(words, row) else return false
  years = rest.filter(cell => not row_parts.is_wording(words, cell))
  not years.is_empty()
    and years.all(cell => cell.all(id => words[id].is_heading_year(allows_bare: has_commas)))
    and not row.any(cell => cell.any(id => words[id].is_mark))
}

// Says whether a 2027 in this row would be a year. A budget that prints commas would print the
// amount as 2,027. In one that doesn't, years only come above the page's first figures, and even
// there "Moderator  2000" is an item if it's below the column headings.
pub fn allows_years(words: [Word], row: Row, has_commas: Bool, above: RowsAbove) -> Bool {
  if has_commas { return true }
  page = page_of(words, row)
  if page == above.page_with_figures { return false }
  is_item_or_total =
    page == above.page_with_cells or not row_parts.marked_columns(words, row).is_empty()
  not (is_item_or_total and has_label_and_one_number(words, row))
}

// True if a row's amounts are all the same, and there's text before the last of them.
fn has_label_and_one_number(words: [Word], row: Row) -> Bool {
  last = row.find_last_where(cell => cents_in(words, cell) is not none) else return false
  number = cents_in(words, row[last])
  row[..last].any(cell => has_text(words, cell))
    and row.all(cell => cents_in(words, cell) is none or cents_in(words, cell) == number)
}

// A budget that prints commas would print 2027 as 2,027 if it were an amount.
pub fn is_lone_amount(words: [Word], row: Row, has_commas: Bool) -> Bool {
  is_alone(row) and row.any(cell => {
    cents_in(words, cell) is not none and not (has_commas and could_be_year(words, cell))
  })
}
