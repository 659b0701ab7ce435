import ./figures
import ./pictures { subtotals_in, table_of }

// Returns each subtotal of a table as "ok", or else as what its rows add up to.
fn verdicts(drawing: Str) -> Text {
  subtotals_in(table_of(drawing))
    .map(subtotal => if subtotal.adds_up() { "ok" } else { figures.format_cents(subtotal.sum) })
    .join(" ")
}

test "each amount in a marked row is checked, to the cent" {
  expect verdicts("Pay|$ 1,000|5.25\nRefund|(200)|\nCars|-|1\nTotal|800|6.26") == "ok 6.25"
}

test "totals nest, and may take in rows that have no subtotal" {
  expect verdicts("""
    Pay|1
    Cars|2
    Police total|3
    Pay|10
    Subtotal|10
    Reserve|100
    Total General|113
    Pipes|1,000
    Total Water|1,000
    GRAND TOTAL:|1,113
    """)
    == "ok ok ok ok ok"
}

test "a subtotal may start at a heading, but not partway through a section" {
  expect verdicts("Moderator|5\nFIRE\nPay|1\nHose|2\nTotal|3") == "ok"
  expect verdicts("Moderator|5\nPay|1\nHose|2\nTotal|3") == "8"
  expect verdicts("Moderator|5\nUnused|-\nPay|1\nHose|2\nTotal|3") == "8"
}

test "a heading may have an account number" {
  heading = each("210|POLICE", "01-210|POLICE", "|210|Public safety|")
  expect verdicts("114|Clerk|5\n{heading}\n51|Pay|1\n52|Hose|2\n|Total|3") == "ok"
  expect verdicts("114|Clerk|5\n50|Unused|-\n51|Pay|1\n52|Hose|2\n|Total|3") == "8"
}

test "an amount before its label doesn't make a heading" {
  expect verdicts("|Clerk|5\n1,000|Unused\n|Pay|1\n|Total|1") == "6"
}

test "all of a row's subtotals cover the same rows" {
  expect verdicts("Pay|1|1\nFIRE\nHose|2|2\nTotal|2|3") == "ok 2"
}

test "a misprinted item spoils only its own subtotal" {
  expect verdicts("Pay|5\nTotal|5\nHose|1\nTotal|7\nGrand total|12") == "ok 1 ok"
}

test "years over the columns and page numbers aren't added" {
  expect verdicts("Account|2027\nPay|1\n|7\n~\nAccount|2027\nHose|2\nCars|2000\nTotal|2003") == "ok"
}

test "years below a line of column headings aren't added" {
  heading = each("Name|2026|2027", "|2027|2027", "|2027|2027|Change")
  expect verdicts("Account|Actual|Budget\n{heading}\nPay|1|1\nHose|2|2\nTotal|3|3") == "ok ok"
}

test "without commas, a label and one number like a year are an item below a row of several cells" {
  items = "Name|2027\nPay|1\nTotal|1"
  expect verdicts("{each("Account|Budget", "Account|Budget\nPolice")}\n{items}") == "2,028"
  expect verdicts("{each("Town of Ashby", "Account|Budget\n~")}\n{items}") == "ok"
  expect verdicts("Account|Budget\n{items}\nFees|1,000") == "ok"
}

test "without commas, a label and one number like a year are a total if marked, but not by a remark" {
  expect verdicts("Pay|5|5\n~\nTotal|2000|2000") == "5 5"
  expect verdicts("Pay|5|5\n~\nTotal Tax|2026|2027") == ""
  expect verdicts("Pay|5,000\n~\nTotal Tax|2027") == ""
  expect verdicts("Year|2027|in total\nPay|5\nTotal|5") == "ok"
}

test "a running line doesn't turn the year below it into an amount" {
  made = table_of("Ashby|7\nFiscal Year|2027\nPay|1\nTotal|1")
  expect count_satisfied(made.words, made.rows, Set.of([0])) == 1
}

test "years that head each department aren't added, in a budget that prints commas" {
  expect verdicts("Pay|1,000\nTotal|1,000\nFIRE|2027\nHose|2\nTotal|2\nTotal|1,002") == "ok ok ok"
}

test "a total of nothing doesn't add up" { expect verdicts("Total|0") == "0" }

test "an account number isn't a subtotal, and a remark isn't a mark" {
  expect verdicts("51|Pay|1|a total of two\n52|Hose|2\n50|Total|3") == "ok"
}

test "the largest amounts don't overflow" {
  most = "92,233,720,368,547,758"
  expect verdicts("a|{most}\nb|{most}\nTotal|-{most}") == "184,467,440,737,095,516"
}

test "a total is checked even if its leader dots touch it" {
  expect verdicts("Pay.......|1\nHose......|2\nTotal.....|4") == "3"
}

test "years aren't added when they head a department that has an account number" {
  expect verdicts("210|POLICE|2026|2027\n51|Pay|1,000|2,000\n|Total|1,000|2,000") == "ok ok"
}

test "a heading with fiscal years starts a section" {
  expect verdicts("Clerk|500|500\nPOLICE|2025-26|2026-27\nPay|1,000|2,000\nTotal|1,000|2,000")
    == "ok ok"
}

test "a comma in a remark doesn't turn a budget's amounts into years" {
  expect verdicts("Pay|1000|Up by $5,000\nOil|2000\nTotal|3000\nGas|500\nTotal|2000") == "ok 500"
}

test "a negative total is checked, however its signs are printed" {
  expect verdicts("Refund|-400|-400|-401\nTotal|–400|-$ 400|( 400)") == "ok ok -401"
}

table Sign   | text: Str {
  dollar     | "$"
  euro       | "€"
  hyphen     | "-"
  minus      | "−"
  en_dash    | "–"
  plus       | "+"
  opening    | "("
  closing    | ")"
  percent    | "%"
  minus_pair | "-$"
  open_pair  | "($"
}

// Returns every way to put up to two signs before a figure, and up to one after it.
fn with_signs(figure: Str) -> List<Text> {
  one_or_none = [Text("")] + Sign.all.map(sign => Text(sign.text))
  before = one_or_none.flat_map(first => one_or_none.map(second => "{first} {second}"))
  before.flat_map(start => one_or_none.map(end => "{start} {figure} {end}"))
}

test "signs that are printed apart count as they would if they touched" {
  for apart in with_signs(each("400", "1,400.50", "2000", "400-", "$400", "(400)")) {
    touching = apart.replace(" ", "")

    // The cell is an item, a total, and the only sign of whether the budget prints commas.
    for pattern in ["Pay|#\nTotal|7", "Pay|7,000\nTotal|#", "Pay|#\nGas|1\nOil|1999\nTotal|7"] {
      expect (apart, verdicts(pattern.replace("#", apart)))
        == (apart, verdicts(pattern.replace("#", touching)))
    }
  }
}

test "a dash alone is a blank" {
  dash = each("-", "–", "$ -", "$ –", "( - )")
  expect verdicts("Pay|1|1\nGas|{dash}|1\nTotal|1|{dash}") == "ok"
}

test "a row with no text is a total if each of its amounts adds up, and otherwise an item" {
  items = "Pay|1|10\nGas|2|20"
  expect verdicts("{items}\n|3|30\nTotal|3|30") == "ok ok ok ok"
  expect verdicts("{items}\n|3|31\nTotal|6|61") == "ok ok"
  expect verdicts("{items}\n|2|20\nTotal|5|50") == "ok ok"
  expect verdicts("{items}\n{each("Oil|3|30", "401k|3|30", "|3|30|New", "51|3|30")}") == ""
  expect verdicts("|0|0") == ""
}

test "only its amounts decide whether a row with no text is a total, even beside a misread figure" {
  expect verdicts("Pay|1|10\nGas|2|20\n|$ 3|{each("-", "4.5%", "3O", "3.000")}") == "ok"
}

test "a figure that's alone in its row is a total if it adds up, and otherwise isn't added" {
  expect verdicts("Pay|1\nGas|2\n|{each("3", "$ 3", "3.00*")}\nTotal|3") == "ok ok"
  expect verdicts("Pay|1\nGas|2\n{each("|2", "|4", "3", "||3", "|3O")}\nTotal|3") == "ok"
}

test "a lone figure is no total in a running line, nor if it's a year in a budget with commas" {
  made = table_of("Pay|1\nGas|2\n|3")
  expect check(made.words, made.rows, Set.of([2])).is_empty()
  expect verdicts("Pay|1,500\nGas|527\n|2027") == ""
  expect verdicts("Pay|1500\nGas|527\n{each("", "~\n")}|2027") == "ok"
}
