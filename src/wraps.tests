import ./pictures { rebuilt }

// Rebuilds some lines below three plain rows, and returns just their rows.
fn rows_for(lines: Str) -> Text {
  plain =
    "Pay                        10\nGas                        10\nOil                        10"
  rebuilt("{plain}\n{lines}").lines()[3..].join("\n")
}

test "a wrapped label joins its figures, whether they're on its first line or its last" {
  expect rows_for("Snow and\nIce                        20") == "Snow and Ice|20"
  expect rows_for("Snow                       20\nremoval") == "Snow removal|20"
  expect rows_for("Snow                       20\nRemoval^") == "Snow Removal|20"
  expect rows_for("Winter Highway Plowing\n  Contract                 20")
    == "Winter Highway Plowing Contract|20"
}

test "figures may be between the lines of their label" {
  expect rows_for("Snow\n                           20^\nRemoval^") == "Snow Removal|20"
}

test "a section's heading is a row of its own" {
  heading = each("Fire", "FIRE AND RESCUE SERVICES", "Fire and Rescue Services:")
  expect rows_for("{heading}\nHose                       20") == "{heading}|\nHose|20"
}

test "a line between two rows of figures joins just the likelier one" {
  expect rows_for("Snow                       20\nplows and^\nTrucks                     30")
    == "Snow plows and|20\nTrucks|30"
  expect rows_for("Snow                       20\nPlows and^\ntrucks                     30")
    == "Snow|20\nPlows and trucks|30"
}

test "a row doesn't wrap over a blank line or on to another page" {
  expect rows_for("Snow and\n{each("", "~")}\nice                        20") == "Snow and|\nice|20"
}

test "an account number doesn't keep a label from wrapping" {
  expect rebuilt("5110  Pay        10\n5120  Snow and\n      ice        20\n5130  Gas        30")
    == "5110|Pay|10\n5120|Snow and ice|20\n5130|Gas|30"
}

test "column headings wrap, but a spanning heading keeps its own row" {
  expect rebuilt("""
                General Fund
                2026     2027
    Account   Actual   Budget
    Pay        1,000    2,000
    Gas           10       20
    """)
    == "|General Fund|\nAccount|2026 Actual|2027 Budget\nPay|1,000|2,000\nGas|10|20"
}

test "rows that have words in place of figures stay apart" {
  expect rebuilt("Pay    100\nGas    100\nOil    TBD\nHose   TBD")
    == "Pay|100\nGas|100\nOil|TBD\nHose|TBD"
}

test "a long heading doesn't join a row that starts with its account number" {
  expect rebuilt(
    "5110  Pay           10\n      Town Clerk\n5120  Wages         20\n5130  Gas           30"
  ) == "5110|Pay|10\n|Town Clerk|\n5120|Wages|20\n5130|Gas|30"
}
