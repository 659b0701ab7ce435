import ./pictures { document_in }

// Reads the first line of a picture, with dividers after 15 and 24 letters.
fn first_row(line: Str) -> Text {
  document = document_in("""
    {line}
    Pay               1,000    2,000
    Hose                 10       20
    Cars                300      400
    """)
  var row = tables.Row()
  read_line(document.lines[0], Columns(document, [90.0, 144.0])).add_to(document.lines[0], edit row)
  row.map(cell => tables.text_of(document.words, cell)).join("|")
}

test "a blank cell stays blank" {
  expect first_row("Fuel                          50") == "Fuel||50"
}

test "a long label is parted from its figure, and may run past a divider" {
  expect first_row("Street lights and 1,500       50") == "Street lights and|1,500|50"
  expect first_row("Street lights and so 15       50") == "Street lights and so|15|50"
  expect first_row("Street lights and lamps       50") == "Street lights and lamps||50"
}

test "a number in a label stays there unless it lines up with the figures" {
  expect first_row("Repairs, Article 12           50") == "Repairs, Article 12||50"
}

test "a heading that spans columns stays whole, in the first of them" {
  expect first_row("                  Fiscal Year 27") == "|Fiscal Year 27"
  expect first_row("                     FY 2027") == "|FY 2027"
  expect first_row("DEPARTMENT OF THE PARKS") == "DEPARTMENT OF THE PARKS"
}

test "column headings are parted even if there's only a space between them" {
  expect first_row("Account          Actual Proposed") == "Account|Actual|Proposed"
}

test "figures with only a space between them are parted" {
  expect first_row("Debt            100,000 (200,000)") == "Debt|100,000|(200,000)"
}

test "a figure stays in its column, even after the $ of a blank cell" {
  expect first_row("Fuel           $              50") == "Fuel||$ 50"
}

test "a minus, a parenthesis or a percent sign that's printed apart stays with its figure" {
  expect pictures.rebuilt("""
    Pay        $  1,000      2,000    50.0 %
    Refund    -$    400   (    300)   25.0 %
    Total      $    600      1,700    75.0 %
    """)
    == "Pay|$ 1,000|2,000|50.0 %\nRefund|-$ 400|( 300)|25.0 %\nTotal|$ 600|1,700|75.0 %"
}

// The ways to print a cell. Its digits always end at the tenth letter.
table PrintedCell | text: Str {
  blank           | "           "
  plain           | "     1,200 "
  sign_apart      | " $   1,200 "
  sign_only       | " $         "
  minus_apart     | "-$   1,200 "
  dash_apart      | "–$   1,200 "
  opening_apart   | " (   1,200)"
  both_apart      | " (     200 )"
  sign_inside     | "($   1,200)"
  all_apart       | "( $  1,200)"
  sign_outside    | "$ (  1,200)"
  percent_apart   | "      12.5 %"
}

// A $ is left out of the comparison, since it goes with the next figure if its own cell has none.
fn without_dollars(cell: Str) -> Text { cell.replace("$", " ").words().list().join(" ") }

test "each column gets what's printed in it, signs and all" (printed: [PrintedCell; 3]) {
  plain = "Pay          1,000         2,000         3,000\n".repeat(4)
  line = "Fuel    {printed.map(cell => cell.text.pad_end(14)).join("")}"
  found = pictures.rebuilt("{plain}{line}").lines()[4].split('|').map(without_dollars)
  expect found == ["Fuel"] + printed.map(cell => without_dollars(cell.text))
}

test "a heading that starts with % isn't joined to the year before it" {
  expect pictures.rebuilt("Fund   2027 % Change\nPay   1,000     2.5%\nGas   2,000     5.0%")
      .lines()[0]
    == "Fund|2027|% Change"
}

test "a dash in one column is a blank, even one space from the next column's figure" {
  expect first_row("Debt                  - 100,000") == "Debt|-|100,000"
  expect first_row("Debt                  - 1,000,000") == "Debt|-|1,000,000"
}
