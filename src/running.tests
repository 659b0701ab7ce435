import ./alignment
import ./old_module
import ./pictures { words_in }
import ./search
import ./subtotals
import ./tables { Table }

// No two of these differ by just a page's step, so none of them is ever a running line.
table BodyLine | text: Str {
  blank        | ""
  years        | "Account               2026       2027"
  heading      | "Police"
  long_label   | "Snow and ice work"
  tight_label  | "Removal^"
  item         | "  Pay                  100        200"
  with_commas  | "  Hose               1,000      2,000"
  with_blank   | "  Fuel                            200"
  doubtful     | "  Paving of the route 66          200"
  total        | "Total                  100        200"
  large_total  | "Total Police           200        400"
  total_label  | "Total Fire"
}

// The # stands for the page number.
table RunningLine | odd_pages: Str                                    | even_pages: Str {
  at_right        | "Town of Ashby                      #"            | "Town of Ashby                      #"
  in_column       | "Town of Ashby           #"                       | "Town of Ashby           #"
  in_margin       | "Ashby                                         #" | "Ashby                                         #"
  alternating     | "Town of Ashby                      #"            | "#                       Town of Ashby"
  alone           | "                #"                               | "                #"
  with_count      | "Budget 2027               Page # of 9"           | "Budget 2027               Page # of 9"
  with_mark       | "Total Budget                       #"            | "Total Budget                       #"
}

data Page { lines: List<BodyLine>, has_wide_margin: Bool }
type Pages = List<Page> where 2 <= it.size <= 4

data Book {
  pages: Pages,
  running: RunningLine,
  is_header: Bool,
  is_outermost: Bool,
  first_number: u8,
}

fn Book.running_line(self, page: Int) -> Text {
  pattern = if page % 2 == 0 { @running.odd_pages } else { @running.even_pages }
  pattern.replace("#", "{@first_number + page}")
}

// An unnumbered book has a blank line in place of each running one.
fn Book.picture(self, is_numbered: Bool) -> Text {
  var pages = List<Text>()
  for at, page in @pages {
    var lines = page.lines.map(line => Text(line.text))
    if not @is_header { lines.reverse() }
    place = if @is_outermost { 0 } else { min(1, lines.size) }
    lines.insert(place, if is_numbered { @running_line(at) } else { "" })
    if not @is_header { lines.reverse() }

    margin = if page.has_wide_margin { "      " } else { "" }
    pages.push(lines.map(line => "{margin}{line}").join("\n"))
  }

  pages.join("\n~\n")
}

// Returns each row's cells, with a | between them.
fn drawn_rows(made: Table) -> List<Text> {
  made.rows.map(row => row.map(cell => tables.text_of(made.words, cell)).join("|"))
}

fn words_of(row: Str) -> Text { row.replace("|", " ").words().list().join(" ") }

fn sums(made: Table) -> List<(Int, i128, Bool)> {
  subtotals.check(made.words, made.rows).map(each => (each.printed, each.sum, each.adds_up()))
}

fn expect_read_alike(book: Book, numbered: Table, plain: Table) {
  running_lines = List.filled_by(book.pages.size, page => words_of(book.running_line(page)))
  rows = drawn_rows(numbered)
  expect rows.map(words_of).filter(row => running_lines.has(row)) == running_lines
  expect rows.filter(row => not running_lines.has(words_of(row))) == drawn_rows(plain)
  expect sums(numbered) == sums(plain)
  expect alignment.measure(numbered) == alignment.measure(plain)
}

test "page numbers get their own rows, and change nothing else in either table" (book: Book) {
  numbered = old_module.old_table(words_in(book.picture(is_numbered: true)))
  plain = old_module.old_table(words_in(book.picture(is_numbered: false)))
  expect_read_alike(book, numbered, plain)
  expect_read_alike(book, search.rebuild(numbered).new_table, search.rebuild(plain).new_table)
}
