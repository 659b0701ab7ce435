import ./pictures { table_of }

fn checks(drawing: Str) -> Text {
  lines(table_of(drawing))[1..].map(line => line[2]).join(", ")
}

test "each item has a line, with its row, its page and all its cells" {
  expect to_csv(table_of("Item|FY26|FY27\nPay, etc.|$ 1,000|-\n~\nPolice\nRefund ...|(5)")) == """
    row,page,check,Item,FY26,FY27
    2,1,no total,"Pay, etc.",1000,
    4,2,no total,Refund,-5,

    """
}

test "an item's check is the first that applies" {
  expect checks("Pay|1|1O\nGas|1|1") == "unread, no total"
  expect checks("Pay|1|1O\nGas|1|1\nTotal|2|11") == "unread, mismatch"
  expect checks("Pay|1|1\nGas|1|1\nTotal|{each(2, 3)}|2O") == "unread, unread"
  expect checks("Pay|1|1\nGas|1|1\nTotal|2|2") == "ok, ok"
}

test "only the total that directly covers it has a say" {
  expect checks("Pay|1|1\nTotal|1|1\nGas|1|1\nTotal|2|3") == "ok, mismatch"
  expect checks("Pay|1|1\nTotal|1|1\nGas|1|1\nTotal|2|2O") == "ok, unread"
  expect checks("Pay|1|1\nTotal|1|5\nGas|1|1\nTotal|2|6") == "mismatch, ok"
}

test "there are as many sections as the deepest item needs" {
  expect to_csv(table_of("Total|0\nTotal|0\nFire\nPay|1\nTotal|1\nGas|2\nTotal All|3\nFees|4"))
    == """
      row,page,check,section 1,section 2,column 1,column 2
      4,1,ok,All,Fire,Pay,1
      6,1,ok,All,,Gas,2
      8,1,no total,,,Fees,4

      """
}

fn column_names(drawing: Str) -> Text { lines(table_of(drawing))[0][3..].join("|") }

test "the columns are named by the fullest row above the first item, and the last on a tie" {
  item = "Pay|1,000|2,000\nA|B|C"
  expect column_names("Item ...|2026|2027\n|Actual|Budget\n{item}") == "Item|2026|2027"
  expect column_names("Fund|General\n|Actual|Budget\n{item}") == "column 1|Actual|Budget"
}

test "but not by one cell, a total or a numbered heading" {
  above = each("Ashby", "Total|5|5", "Total|5O|5O", "210|Police|General")
  expect column_names("{above}\n|1,000|2,000") == "column 1|column 2|column 3"
}

test "nor by a running line" {
  made = table_of("Item|Cost\nAshby|7\nPay|1").with_running_words(Set.of([2, 3]))
    else panic("it's a row")
  expect to_csv(made) == "row,page,check,Item,Cost\n3,1,no total,Pay,1\n"
}

test "with no items, any row may name the columns" {
  expect to_csv(table_of("Ashby\nTotal|5\nName|Office")) == "row,page,check,Name,Office\n"
  expect to_csv(table_of("")) == "row,page,check\n"
}
