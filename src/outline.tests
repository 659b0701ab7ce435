import ./pictures { table_of, table_with_running }

// The budget prints commas, and both of the columns after the label have amounts.
fn role_in_budget(line: Str) -> Role {
  of(table_of("51|Pay|1,000|1,000\n{line}\n52|Gas|1,000|1,000"))[1].role
}

test "an item is a row with an amount that's added, or with an unread cell" {
  expect role_in_budget(each("|Oil|5|", "||5|6", "53|Oil|-|-", "|Oil|5|in total")) == :item
  expect role_in_budget(each("|Oil|2,O00|", "53|Oil|2,O00|", "|Oil|2,O00|in total")) == :item
  expect role_in_budget(each("|Unused|-|-", "|Rate|4.5%|", "|||7", "|Account|2026|2027")) == :other
}

test "a total isn't an item, even if it's unread or blank" {
  figures = each("5|5", "5|4OO", "4OO|4OO", "4OO|4.000", "-|-")
  expect role_in_budget("{each("", "50")}|Total Police|{figures}") == :total
  expect role_in_budget(each("||1,000|1,000", "||1,000|1,OOO")) == :total
}

test "a heading has one cell of text, or a number and a label" {
  expect role_in_budget(each("|Police", "|Total Compensation", "210 Police")) == :heading
  expect role_in_budget(each("210|Police", "2010|Police", "01-210|Police", "210|Total Pay"))
    == :numbered_heading
  expect role_in_budget(each("2026-27|Police", "210|Police|2026|2027", "||2027|Change")) == :other
}

fn roles(drawing: Str) -> List<Role> { of(table_of(drawing)).map(entry => entry.role) }

test "a numbered heading is an item if a total adds its number" {
  expect roles("210|Police|\n|Pay|1\n|Total|1") == [:numbered_heading, :item, :total]
  expect roles("|210|Police\nPay|1\nTotal|211") == [:item, :item, :total]
}

test "a running line is nothing else" {
  made = table_with_running("Pay|1\nTotal|7", [2, 3])
  expect of(made).map(entry => entry.role) == [:item, :running_line]
}

fn covering_rows(drawing: Str) -> List<Int?> {
  of(table_of(drawing)).map(entry => entry.covered_by)
}

test "each row has the total that directly covers it" {
  expect covering_rows("Police\nPay|1\nTotal|1\nReserve|2\nTotal|3\nFees|4")
    == [none, 2, 4, 4, none, none]
}

test "a total whose figures are all unread covers nothing" {
  expect covering_rows("Pay|100\nTotal|1OO") == [none, none]
}

test "an item whose only figure is misread belongs to the total whose items it's among" {
  (first, second, third) = each(("1OO", "1", "1"), ("1", "1OO", "1"), ("1", "1", "1OO"))
  expect covering_rows(
    "Fees|5O\nPolice\nPay|{first}\nGas|{second}\nOil|{third}\nTotal|102\nTotal|102"
  ) == [none, none, 5, 5, 5, 6, none]
  expect covering_rows("Pay|1OO\nTotal|100") == [1, none]
}

test "an item with a misread figure and a year doesn't belong to the total around it" {
  expect covering_rows("Pay|1,000|1\nClerk|2000|2,O00\nGas|1|1\nTotal|1,001|2")
    == [3, none, 3, none]
}
