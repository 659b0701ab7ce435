import ./pictures { rebuilt, rebuilt_between }

fn last_rows(second_page: Str) -> Text {
  rebuilt_between("Pay       10    20\nGas       10    20\nOil       10    20\n~", second_page)
}

test "a page with a wider margin has the same columns" {
  margin = " ".repeat(each(0, 3, 6, 30))
  expect last_rows("{margin}Hose       5\n{margin}Cars       1     2") == "Hose|5|\nCars|1|2"
}

test "a running line slides with its page" {
  expect rebuilt("Pay     10    20\nAshby    7\n~\n      Gas     10    20\n      Ashby    8")
    == "Pay|10|20\nAshby|7|\nGas|10|20\nAshby|8|"
}

test "a column that's blank for a whole page stays blank" {
  expect last_rows("Hose             5\nCars             2") == "Hose||5\nCars||2"
  expect last_rows("  Hose           5\n  Cars           2") == "Hose||5\nCars||2"
}

test "a page slides even if its labels are indented unlike the fullest page's" {
  expect rebuilt("""
      Pay       10    20    30
      Gas       10          30
    ~
            Total       20    20    60
    """)
    == "Pay|10|20|30\nGas|10||30\nTotal|20|20|60"
}

// What a page may hold. Each has something in all three columns of figures, so there's only one way
// to match it with another.
table PageContents | picture: Str {
  items            | "|  Pay          1,000      200   30,000\n|  Gas             10                 30"
  deeper_items     | "|    Hose         400    5,000        6"
  section          | "|Fire\n|  Pay             10       20       30\n|Total             10       20       30"
  total            | "|Total          7,000    8,000    9,000"
  headings         | "|Account       Actual   Budget    Voted"
  headed_total     | "|Account       Actual   Budget    Voted\n|Total                   8,000"
}

type Margin = Int where 0 <= it <= 20
data Page { contents: PageContents, margin: Margin }
type Pages = List<Page> where 1 <= it.size <= 4

// If there are account numbers, only the items have them. They go at the |.
fn Page.picture(self, has_codes: Bool) -> Text {
  lines = @contents.picture.lines().map(line => {
    code = if not has_codes { "" } else if line.starts_with("| ") { "5110  " } else { "      " }
    "{" ".repeat(@margin)}{line.replace("|", code)}"
  })

  lines.join("\n")
}

test "the pages' margins make no difference to the table" (others: Pages, first: Margin) {
  has_codes = each(false, true)
  pages = [Page { contents: :items, margin: first }] + others
  even_pages = pages.map(page => Page { ..page, margin: 0 })
  expect rebuilt(pages.map(page => page.picture(has_codes)).join("\n~\n"))
    == rebuilt(even_pages.map(page => page.picture(has_codes)).join("\n~\n"))
}

test "a margin that's wider by just one column isn't taken for a blank column" {
  expect rebuilt("""
              Pay   1,000      200   30,000
              Gas      10                30
    ~
    Fund  Actual   Budget    Voted
    Total           8,000
    """)
    == "Pay|1,000|200|30,000\nGas|10||30\nFund|Actual|Budget|Voted\nTotal||8,000|"
}

test "a deeply indented label doesn't pull its page's figures into the column before" {
  expect rebuilt("""
    Taxes           10,000
    Fees            20,000
    Grants          30,000
    ~
    Police                    40,000
          Fuel                50,000
    """)
      .lines()[3..]
    == ["Police||40,000", "Fuel||50,000"]
}
