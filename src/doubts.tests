import ./pictures { rebuilt, rebuilt_between, with_figures }

fn row_above_total(line: Str, total: Int) -> Text {
  items = "Pay           100   1\nGas           100   1"
  rebuilt_between(items, "{line}   1", "Total         {total}   3")
}

test "a number that lines up is a figure, unless the subtotal only adds up without it" {
  expect row_above_total("Fire stations  12", 212) == "Fire stations|12|1"
  expect row_above_total("Police station 12", 212) == "Police station|12|1"
  expect row_above_total("Police station 12", 200) == "Police station 12||1"
}

test "a number that doesn't line up is in the label, unless the subtotal needs it" {
  expect row_above_total("Water station 12 ", 200) == "Water station 12||1"
  expect row_above_total("Water station 12 ", 212) == "Water station|12|1"
}

test "a subtotal that's wrong either way changes nothing" {
  expect row_above_total("Police station 12", 999) == "Police station|12|1"
  expect row_above_total("Water station 12 ", 999) == "Water station 12||1"
}

test "a figure that isn't in doubt is never hidden in a label to make a total work" {
  expect row_above_total("Fire stations  12", 200) == "Fire stations|12|1"
  expect row_above_total("Water station $12", 200) == "Water station|$12|1"
}

test "a subtotal's label joins the figures that add up, and then so does the grand total's" {
  expect rebuilt("""
    Pay                         1
    Gas                         2
    Total Fire
    Department                  3
    Hose                        4
    Parks                       4
    Total
    Total All
    Funds                       7
    """)
    == "Pay|1\nGas|2\nTotal Fire Department|3\nHose|4\nParks Total|4\nTotal All Funds|7"
}

test "a heading that says Total stays a heading" {
  expect rebuilt(
    "Pay                     1\nGas                     2\nTotal Pay\nWages                   5"
  ) == "Pay|1\nGas|2\nTotal Pay|\nWages|5"
}

test "a long heading is parted from the row below if the subtotal starts there" {
  lines = "Clerk                   5\nFire And Ambulance\nWages                   1\nHose                    2"
  expect rebuilt("{lines}\nTotal                   8").lines()[1] == "Fire And Ambulance Wages|1"
  expect rebuilt("{lines}\nTotal                   3").lines()[1] == "Fire And Ambulance|"
}

test "a remark that says total doesn't cut its section short" {
  expect rebuilt("""
    Pay           100   1
    Police station 12   1   in total
    Gas           100   1
    Total         200   3
    """)
      .lines()[1]
    == "Police station 12||1|in total"
}

test "a misprinted total doesn't give its label to an item that happens to equal the one above" {
  expect rebuilt("""
    Clerk stipend             1,000
    Moderator                 1,000
    Total Police
    Department                2,500
    """)
      .lines()[1]
    == "Moderator|1,000"
}

// Lines that say Total, and have none of the figures above them. Any of their own go at the #.
table TotalBelow | lines: Str {
  wrapped        | "Total Police\nDepartment#"
  figures_alone  | "Total Police\n#"
  mark_alone     | "Total\n#"
  heading        | "Total Compensation\nWages#"
  last_line      | "Total Appropriations"
}

// They're small, so that an item often equals the sum of those above it.
type Hundreds = Int where 1 <= it <= 3
type Items = List<Hundreds> where 2 <= it.size <= 4

test "a short item keeps its row, whatever it happens to add up to" (
  items: Items,
  printed: Hundreds,
) {
  above = items.map(amount => "{"Pay".pad_end(30)}{amount}00")
  below = with_figures(each(TotalBelow.all).lines, 30, "{printed}00")
  expect rebuilt((above + [below]).join("\n"))
    .starts_with(items.map(amount => "Pay|{amount}00\n").join(""))
}

test "a total's label may still start on a full line above its mark" {
  expect rebuilt(
    "Pay                 1\nGas                 2\nPublic Works Fund   3\nTotal Expenses"
  ) == "Pay|1\nGas|2\nPublic Works Fund Total Expenses|3"
}

test "a heading isn't joined to a total with no label, even as another line is settled" {
  heading = each("Fire", "Total Compensation")
  expect rebuilt("""
    Pay                         1   1
    Gas                         2   2
                                3   3
    {heading}

    Hose                        4   4
    Total                       4   4
    Pay                       100   1
    Police and ambulance crew  12   1
    Ambulance and fire station 12   1
    Total                     112   3
    """)
    == """
      Pay|1|1
      Gas|2|2
      |3|3
      {heading}||
      Hose|4|4
      Total|4|4
      Pay|100|1
      Police and ambulance crew|12|1
      Ambulance and fire station 12||1
      Total|112|3
      """
}

test "a total with no label ends its section, so a later total doesn't reread the lines above it" {
  expect rebuilt("""
    Pay           100   1   5
    Police station 12   1   5
                  112   -
    Total         212   2  10
    """)
      .lines()[1]
    == "Police station|12|1|5"
}
