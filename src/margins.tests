import ./pictures { rebuilt }

fn last_rows(second_page: Str) -> Text {
  rebuilt("Pay       10    20\nGas       10    20\nOil       10    20\n~\n{second_page}")
    .lines()[3..]
    .join("\n")
}

test "a page with a wider margin has the same columns" {
  margin = " ".repeat(each(0, 3, 6, 30))
  expect last_rows("{margin}Hose       5\n{margin}Cars       1     2") == "Hose|5|\nCars|1|2"
}

test "a running line slides with its page" {
  expect rebuilt("Pay     10    20\nAshby    7\n~\n      Gas     10    20\n      Ashby    8")
    == "Pay|10|20\nAshby|7|\nGas|10|20\nAshby|8|"
}

test "a column that's blank for a whole page stays blank" {
  expect last_rows("Hose             5\nCars             2") == "Hose||5\nCars||2"
  expect last_rows("  Hose           5\n  Cars           2") == "Hose||5\nCars||2"
}

test "a page slides even if its labels are indented unlike the fullest page's" {
  expect rebuilt("""
      Pay       10    20    30
      Gas       10          30
    ~
            Total       20    20    60
    """)
    == "Pay|10|20|30\nGas|10||30\nTotal|20|20|60"
}
