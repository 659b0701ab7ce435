import ./pictures { rebuilt, rebuilt_between }

type Setting = left | centered | right

fn Setting.place(self, text: Str, width: Int) -> Text {
  room = width - text.size
  before = match self {
    :left => 0
    :centered => room / 2
    :right => room
  }

  "{" ".repeat(before)}{text}".pad_end(width)
}

// The ways to head a column. Its year goes at the #. Only the last column has a `last_upper`.
table Wording | upper: Str | last_upper: Str | lower: Str {
  bare_year   | ""         | ""              | "#"
  prefixed    | ""         | ""              | "FY#"
  year_first  | ""         | ""              | "# Actual"
  year_last   | ""         | ""              | "Budget #"
  year_above  | "#"        | "#"             | "Budget"
  year_below  | "Actual"   | "Actual"        | "#"
  one_above   | ""         | "Proposed"      | "#"
}

type ColumnCount = Int where 1 <= it <= 4
type ColumnWidth = Int where 11 <= it <= 20
type LabelWidth = Int where 13 <= it <= 30
type Gap = Int where 1 <= it <= 4

data Printed {
  count: ColumnCount,
  width: ColumnWidth,
  label_width: LabelWidth,
  gap: Gap,
  wording: Wording,
  has_label_heading: Bool,
  has_blanks: Bool,
}

fn Printed.line(self, label: Str, cells: [Text], setting: Setting) -> Text {
  placed = cells.map(cell => "{" ".repeat(@gap)}{setting.place(cell, @width)}")
  "{label.pad_end(@label_width)}{placed.join("")}"
}

// Draws the table, and expects to get its rows back.
fn Printed.check(self, headings_setting: Setting, figures_setting: Setting) {
  uppers = List.filled_by(@count, column => {
    pattern = if column == @count - 1 { @wording.last_upper } else { @wording.upper }
    pattern.replace("#", "{2024 + column}")
  })

  lowers = List.filled_by(@count, column => @wording.lower.replace("#", "{2024 + column}"))

  // A heading with nothing beside it could as well be a title.
  label_heading = if @has_label_heading or @count == 1 { "Account" } else { "" }
  var picture: List<Text> = [
    @line("", uppers, headings_setting),
    @line(label_heading, lowers, headings_setting),
  ]
  names = List.filled_by(@count, column => Text("{uppers[column]} {lowers[column]}".trim()))
  var rows: List<Text> = ["{label_heading}|{names.join("|")}"]

  for row, label in ["Salaries", "Fuel", "Road salt", "Supplies"] {
    cells = List.filled_by(@count, column => {
      is_blank = @has_blanks and @count > 1 and column == row
      if is_blank { "" } else { ((4 + column) * [1000, 100, 1100, 110][row]).with_commas() }
    })

    picture.push(@line(label, cells, figures_setting))
    rows.push("{label}|{cells.join("|")}")
  }

  expect rebuilt(picture.join("\n")) == rows.join("\n")
}

test "a heading belongs to its column, wherever it's set over it" (printed: Printed) {
  // Headings that may be just one space apart are only told apart if they're set right.
  setting = each(Setting.all)
  roomy = Printed { ..printed, gap: max(printed.gap, 2) }
  (if setting is :right { printed } else { roomy }).check(setting, figures_setting: :right)
}

test "a heading belongs to its column, even if its figures are set left or centered" (
  printed: Printed,
) {
  roomy = Printed { ..printed, gap: max(printed.gap, 2) }
  roomy.check(each(Setting.all), figures_setting: each(Setting.left, Setting.centered))
}

// Returns the rows that some lines make above a table, whose figures end at letters 26 and 38.
fn rows_above(lines: Str) -> Text {
  items = "Salaries             4,000       5,000\nFuel                   400         500"
  rebuilt_between("", lines, items)
}

test "headings one space apart need no gap after the labels' own, and may hang over the labels" {
  expect rows_above("Account Name   2026 Actual 2027 Budget")
    == "Account Name|2026 Actual|2027 Budget"
  expect rows_above("Account Number 2026 Actual 2027 Budget")
    == "Account Number|2026 Actual|2027 Budget"
  expect rows_above("Item  Prior Year as Spent  2027 Budget")
    == "Item|Prior Year as Spent|2027 Budget"
}

test "headings one space apart aren't split unless a word ends with each column" {
  expect rows_above("Account        Year Ending June 30th") == "Account|Year Ending June 30th|"
}

test "a title or a note stays whole, even if its words end with the columns" {
  (sentence, headings) =
    ("Figures are those voted at the meeting", "Account             FY2026      FY2027")
  expect rows_above("{sentence}\n\n{headings}") == "{sentence}||\nAccount|FY2026|FY2027"
  expect rows_above("{headings}\n\n{sentence}\n") == "Account|FY2026|FY2027\n{sentence}||"
}

test "a short heading over two columns doesn't go to the second" {
  expect rows_above("{" ".repeat(27)}2027\nAccount              Asked       Voted")
    == "|2027|\nAccount|Asked|Voted"
}

test "short headings that each span two columns go to the first, even with no others below them" {
  expect rebuilt("""
                       2026                2027
    Salaries     4,000      5,000    6,000      7,000
    Fuel           400        500      600        700
    """)
      .lines()[0]
    == "|2026||2027|"
}

test "a year over a blank column keeps it" {
  expect rebuilt("""
    Account    2025         2026         2027
    Salaries        4,000                     5,000
    Fuel              400                       500
    """)
    == "Account|2025|2026|2027\nSalaries|4,000||5,000\nFuel|400||500"
}

test "a sentence that's set over the figures isn't split, or given a column of its own" {
  expect rows_above("Grants             see the note on the next page")
    == "Grants|see the note on the next page|"
}
