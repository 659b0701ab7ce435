import ./alignment
import ./old_module
import ./pictures { old_table_in, subtotals_in, words_in }
import ./search

// Returns the text of a picture's running lines.
fn running_in(picture: Str) -> Text { running_among(words_in(picture)) }

fn running_among(all_words: [Word]) -> Text { running_text(old_module.old_table(all_words)) }

fn running_text(made: Table) -> Text {
  rows = drawn_rows(made)
  made.running_rows.keys().sorted().map(row => words_of(rows[row])).join(", ")
}

test "a running line is among the two at the same end of neighboring pages" {
  expect running_in("a\nAshby 7\nb\nc\n~\nAshby 8\nd\ne") == "Ashby 7, Ashby 8"
  expect running_in("a\nb\nAshby 7\nc\n~\nd\ne\nAshby 8") == "Ashby 7, Ashby 8"
  expect running_in("a\nb\nAshby 7\nc\nd\n~\na\nb\nAshby 8\nc\nd") == ""
  expect running_in("a\nb\nAshby 7\n~\nAshby 8\nc\nd") == ""
  expect running_in("Ashby 7\n~\na\n~\nAshby 9") == ""
  expect running_in("Ashby 7") == ""
}

test "a running line has the same words in any order, but for one whole number" {
  expect running_in("Town of Ashby 9\n~\n10 Ashby Town of") == "Town of Ashby 9, 10 Ashby Town of"
  expect running_in("Page 8 of 9\n~\nPage 9 of 9") == "Page 8 of 9, Page 9 of 9"
  expect running_in("Ashby 7\n~\n{each("Ashby 7", "Derby 8", "Ashby Ashby 8", "Ashby 8 8", "8")}")
    == ""
  expect running_in("Pay 1 5\n~\nPay 2 6") == ""
  expect running_in("Pay 1 1\n~\nPay 2 2") == ""
  expect running_in("Pay (2)\n~\nPay (1)") == ""
}

fn numbered_words(first_page: Int, second_page: Int, second_number: Int) -> List<Word> {
  bounds = words.Bounds { left: 0.0, top: 0.0, right: 6.0, bottom: 10.0 }
  [Word("7", first_page, bounds), Word("{second_number}", second_page, bounds)]
}

test "a running line's number goes up in step with the page, even if the input skips pages" {
  expect running_among(numbered_words(3, 5, 9)) == "7, 9"
  expect running_among(numbered_words(3, 5, each(5, 8, 10))) == ""
  expect running_among(numbered_words(Int.min_value(), Int.max_value(), 6)) == ""
}

test "a running line has no amount that's printed as money" {
  money = each("1,000", "5.25", "$5", "(€5)", "$ 5", "–5,000", "-$ 5", "$ ( 5 )")
  expect running_in("Pay {money} 7\n~\nPay {money} 8") == ""
  other = each("2027", "4.5%", "Ashby,", "No.", "$ thousands", "- 5 -")
  expect running_in("{other} 7\n~\n{other} 8") == "{other} 7, {other} 8"
}

test "a running line that's set in another size doesn't change the letter height" {
  small = words.Bounds { left: 0.0, top: 90.0, right: 6.0, bottom: 94.0 }
  all_words = words_in("Pay") + [Word("7", 1, small), Word("8", 2, small)]
  expect old_module.old_table(all_words).letter_height() == 10.0
}

// Returns a picture's words, with those on the lines that `plain` lacks set in another size.
fn resized(picture: Str, plain: Str, height: F64) -> List<Word> {
  others = words_in(plain)
  words_in(picture).map(word => {
    if others.any(other => other.page == word.page and other.bounds == word.bounds) { return word }
    top = (word.bounds.top + word.bounds.bottom - height) / 2.0
    Word(
      word.text,
      word.page,
      words.Bounds { ..word.bounds, top, bottom: top + height },
      word.is_mark,
    )
  })
}

test "a long footer in small type doesn't change the old table's subtotals" {
  footer = "Budget of the Town of Ashby"
  plain = "Pay            10\n~\nTotal Fire     10"
  all_words = resized("Pay            10\n{footer} 7\n~\nTotal Fire     10\n{footer} 8", plain, 4.0)
  expect sums(old_module.old_table(all_words)) == [(1000, 1000, true)]
}

test "a running line that's inside a wrapped row comes after it" {
  expect pictures.rebuilt("Pay     10\n\nGas     10\n\nSnow and\n7\nice     20\n~\n8")
    == "Pay|10\nGas|10\nSnow and ice|20\n7|\n8|"
}

// No two of these differ by just a page's step, so none of them is ever a running line.
table BodyLine | text: Str {
  blank        | ""
  years        | "Account               2026       2027"
  heading      | "Police"
  long_label   | "Snow and ice work"
  tight_label  | "Removal^"
  item         | "  Pay                  100        200"
  with_commas  | "  Hose               1,000      2,000"
  with_blank   | "  Fuel                            200"
  doubtful     | "  Paving of the route 66          200"
  total        | "Total                  100        200"
  large_total  | "Total Police           200        400"
  total_label  | "Total Fire"
}

// The # stands for the page number.
table RunningLine | odd_pages: Str                                    | even_pages: Str {
  at_right        | "Town of Ashby                      #"            | "Town of Ashby                      #"
  in_column       | "Town of Ashby           #"                       | "Town of Ashby           #"
  in_margin       | "Ashby                                         #" | "Ashby                                         #"
  alternating     | "Town of Ashby                      #"            | "#                       Town of Ashby"
  alone           | "                #"                               | "                #"
  with_count      | "Budget 2027               Page # of 9"           | "Budget 2027               Page # of 9"
  with_mark       | "Total Budget                       #"            | "Total Budget                       #"
}

data Page { lines: List<BodyLine>, has_wide_margin: Bool }
type Pages = List<Page> where 2 <= it.size <= 4

table TypeSize | height: F64 {
  usual        | 10.0
  small        | 4.0
  large        | 20.0
}

data Book {
  pages: Pages,
  running: RunningLine,
  size: TypeSize,
  is_header: Bool,
  is_outermost: Bool,
  first_number: u8,
}

fn Book.running_line(self, page: Int) -> Text {
  pattern = if page % 2 == 0 { @running.odd_pages } else { @running.even_pages }
  pattern.replace("#", "{@first_number + page}")
}

// An unnumbered book has a blank line in place of each running one.
fn Book.picture(self, is_numbered: Bool) -> Text {
  var pages = List<Text>()
  for at, page in @pages {
    var lines = page.lines.map(line => Text(line.text))
    if not @is_header { lines.reverse() }
    place = if @is_outermost { 0 } else { min(1, lines.size) }
    lines.insert(place, if is_numbered { @running_line(at) } else { "" })
    if not @is_header { lines.reverse() }

    margin = if page.has_wide_margin { "      " } else { "" }
    pages.push(lines.map(line => "{margin}{line}").join("\n"))
  }

  pages.join("\n~\n")
}

// Returns each row's cells, with a | between them.
fn drawn_rows(made: Table) -> List<Text> {
  made.rows.map(row => row.map(cell => tables.text_of(made.words, cell)).join("|"))
}

fn words_of(row: Str) -> Text { row.replace("|", " ").words().list().join(" ") }

fn sums(made: Table) -> List<(Int, i128, Bool)> {
  subtotals_in(made).map(each => (each.printed, each.sum, each.adds_up()))
}

fn expect_read_alike(running_lines: [Text], numbered: Table, plain: Table) {
  rows = drawn_rows(numbered)
  expect rows.map(words_of).filter(row => running_lines.has(row)) == running_lines
  expect rows.filter(row => not running_lines.has(words_of(row))) == drawn_rows(plain)
  expect sums(numbered) == sums(plain)
  expect alignment.measure(numbered) == alignment.measure(plain)
}

// Compares two old tables, and then the new ones that are made from them.
fn expect_both_read_alike(running_lines: [Text], numbered: Table, plain: Table) {
  expect_read_alike(running_lines, numbered, plain)
  expect_read_alike(
    running_lines,
    search.rebuild(numbered).new_table,
    search.rebuild(plain).new_table,
  )
}

test "page numbers get their own rows, and change nothing else in either table" (book: Book) {
  picture = book.picture(is_numbered: false)
  numbered =
    old_module.old_table(resized(book.picture(is_numbered: true), picture, book.size.height))
  plain = old_table_in(picture)
  running_lines = List.filled_by(book.pages.size, page => words_of(book.running_line(page)))
  expect_both_read_alike(running_lines, numbered, plain)
}

fn old_table_for(all_words: [Word], picked: [Int]) -> Table {
  left_out = all_words.filter(word => not picked.has(word.page))
  old_module.old_table(all_words.filter(word => picked.has(word.page)), left_out)
}

test "a line is running if a neighbor in the input shows it, or one among the picked pages" {
  all_words = words_in("Ashby 7\n~\nAshby 8\n~\nMap\n~\nAshby 10")
  expect running_text(old_table_for(all_words, picked: [1])) == "Ashby 7"
  expect running_text(old_table_for(all_words, picked: [2, 3])) == "Ashby 8"
  expect running_text(old_table_for(all_words, picked: [2, 4])) == "Ashby 8, Ashby 10"
  expect running_text(old_table_for(all_words, picked: [4])) == ""
}

test "large type on a page that's left out doesn't join the lines of any other" {
  cover = List.filled_by(20, at => {
    left = 60.0 * F64(at)
    Word("Ashby", 0, words.Bounds { left, top: 0.0, right: left + 50.0, bottom: 40.0 })
  })

  made = old_table_for(cover + words_in("Ashby 7\nPay  1\n~\nAshby 8\nGas  2"), picked: [2])
  expect drawn_rows(made) == ["Ashby 8", "Gas|2"] and running_text(made) == "Ashby 8"
}

test "page numbers change nothing else, whichever pages are picked" (book: Book, chosen: List<u8>) {
  picked = chosen.map(number => 1 + number % book.pages.size)
  picture = book.picture(is_numbered: false)
  numbered =
    old_table_for(resized(book.picture(is_numbered: true), picture, book.size.height), picked)
  plain = old_module.old_table(words_in(picture).filter(word => picked.has(word.page)))
  running_lines = Set.of(picked).keys().sorted().map(page => words_of(book.running_line(page - 1)))
  expect_both_read_alike(running_lines, numbered, plain)
}
