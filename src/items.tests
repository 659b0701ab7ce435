import random
import ./figures
import ./pictures { subtotals_in, table_of, table_with_running }
import ./subtotals { Subtotal }

fn checks(drawing: Str) -> Text {
  lines(table_of(drawing))[1..].map(line => line[2]).join(", ")
}

test "each item has a line, with its row, its page and all its cells" {
  expect to_csv(table_of("Item|FY26|FY27\nPay, etc.|$ 1,000|-\n~\nPolice\nRefund ...|(5)")) == """
    row,page,check,Item,FY26,FY27
    2,1,no total,"Pay, etc.",1000,
    4,2,no total,Refund,-5,

    """
}

test "an item's check is the first that applies" {
  expect checks("Pay|1|1O\nGas|1|1") == "unread, no total"
  expect checks("Pay|1|1O\nGas|1|1\nTotal|2|11") == "unread, mismatch"
  expect checks("Pay|1|1\nGas|1|1\nTotal|{each(2, 3)}|2O") == "unread, unread"
  expect checks("Pay|1|1\nGas|1|1\nTotal|2|2") == "ok, ok"
}

test "only the total that directly covers an item has a say in its check" {
  expect checks("Pay|1|1\nTotal|1|1\nGas|1|1\nTotal|2|3") == "ok, mismatch"
  expect checks("Pay|1|1\nTotal|1|1\nGas|1|1\nTotal|2|2O") == "ok, unread"
  expect checks("Pay|1|1\nTotal|1|5\nGas|1|1\nTotal|2|6") == "mismatch, ok"
}

test "there are as many sections as the deepest item needs" {
  expect to_csv(table_of("Total|0\nTotal|0\nFire\nPay|1\nTotal|1\nGas|2\nTotal All|3\nFees|4"))
    == """
      row,page,check,section 1,section 2,column 1,column 2
      4,1,ok,All,Fire,Pay,1
      6,1,ok,All,,Gas,2
      8,1,no total,,,Fees,4

      """
}

fn column_names(drawing: Str) -> Text { lines(table_of(drawing))[0][3..].join("|") }

test "the columns are named by the fullest row above the first item, and the last on a tie" {
  item = "Pay|1,000|2,000\nA|B|C"
  expect column_names("Item ...|2026|2027\n|Actual|Budget\n{item}") == "Item|2026|2027"
  expect column_names("Fund|General\n|Actual|Budget\n{item}") == "column 1|Actual|Budget"
}

test "the columns aren't named by one cell, a total or a numbered heading" {
  above = each("Ashby", "Total|5|5", "Total|5O|5O", "210|Police|General")
  expect column_names("{above}\n|1,000|2,000") == "column 1|column 2|column 3"
}

test "the columns aren't named by a running line" {
  made = table_with_running("Item|Cost\nAshby|7\nPay|1", [2, 3])
  expect to_csv(made) == "row,page,check,Item,Cost\n3,1,no total,Pay,1\n"
}

test "with no items, any row may name the columns" {
  expect to_csv(table_of("Ashby\nTotal|5\nName|Office")) == "row,page,check,Name,Office\n"
  expect to_csv(table_of("")) == "row,page,check\n"
}

// The rows of a drawn budget. Each amount goes at a #, and the row's number at the @.
table RowKind      | pattern: Str        | is_item: Bool | is_total: Bool {
  item             | "51|Pay|#|#"        | true          | false
  remarked         | "|Pay|#|#|in total" | true          | false
  half_misread     | "51|Pay|#|2,O00"    | true          | false
  misread          | "|Pay|2,O00|"       | true          | false
  year_and_misread | "|Pay|2000|2,O00"   | true          | false
  total            | "|Total T@|#|#"     | false         | true
  numbered_total   | "50|T@ Total|#|#"   | false         | true
  half_total       | "|Total T@|#|4OO"   | false         | true
  alone            | "||#"               | false         | true
  unread_total     | "50|Total|4OO|4OO"  | false         | false
  heading          | "|Police"           | false         | false
  numbered_heading | "210|Police"        | false         | false
  years            | "|Police|2026|2027" | false         | false
  page_number      | "|||7"              | false         | false
}

// Most totals are the sum of the last few rows that no total stands for, so that many add up.
fn draw_budget(edit rng: random.Rng, kinds: [RowKind]) -> Text {
  var drawing = "", open = List<Int>()
  for row, kind in kinds {
    var cents = rng.between(-200_000, 900_000)
    if kind.is_total and rng.chance(0.9) { cents = open.split_off(rng.below(open.size + 1)).sum() }
    if kind.pattern.has('#') { open.push(cents) }
    digits = figures.format_cents(cents.abs())
    printed = if cents < 0 { "$ ({digits})" } else { "$ {digits}" }
    drawing.add("{kind.pattern.replace("#", printed).replace("@", "{row}")}\n")
  }

  "{drawing}|Fees|1,000|1,000"
}

fn adds_up_throughout(checked: [Subtotal], row: Int, column: Int) -> Bool {
  own = checked.first_where(each => each.row == row and each.column == column) else return false
  own.adds_up() and own.parts.all(part => {
    checked.all(each => each.row != part) or adds_up_throughout(checked, part, column)
  })
}

// What isn't a plain number is passed over, as a spreadsheet would.
fn listed_cents(text: Str) -> Int {
  (whole, fraction) = text.cut('.')
  "{whole}{fraction else "00"}".to_int() else 0
}

test "each item is listed once, and those under totals that add up sum to them" (seed: u64) {
  var rng = random.new(seed)
  kinds = List.filled_by(30, _ => {
    if rng.chance(0.5) {
      RowKind.all[rng.below(RowKind.all.size)]
    } else if rng.chance(0.5) {
      :item
    } else {
      :total
    }
  })

  made = table_of(draw_budget(edit rng, kinds))
  all_lines = lines(made)
  listed = all_lines[1..]
  expect listed.map(line => copy line[0])
    == List
      .filled_by(31, row => row)
      .filter(row => row == 30 or kinds[row].is_item)
      .map(row => "{row + 1}")

  entries = outline.of(made)
  first_cell = all_lines[0].size - tables.column_count(made.rows)
  checked = subtotals_in(made)
  for subtotal in checked.filter(each => adds_up_throughout(checked, each.row, each.column)) {
    // A figure that's alone has no name of its own to look for.
    under = listed.filter(line => {
      if kinds[subtotal.row] is not :alone { return line[3..first_cell].has("T{subtotal.row}") }
      row = line[0].to_int() else panic("it's a row's number")
      sections.totals_over(entries, row - 1).has(subtotal.row)
    })

    expect under.sum(line => listed_cents(line[first_cell + subtotal.column])) == subtotal.printed
  }
}

// The ways to draw a ruled line, or a row that's blank. Its stroke goes at the #.
const ruled_rows: List<Text> = ["#", "|#", "|#|#", "#|#|#", "#|#|#|#", "# # #", "Stipends|#|#|#"]
const strokes: List<Text> = ["-", "--", "-------", "=====", "____", "***", "———", "───", "+--+"]

// Returns the list without its rows' numbers.
fn unnumbered(rows: [Text]) -> List<Text> {
  lines(table_of(rows.join("\n"))).map(line => line[1..].join("|"))
}

test "wherever ruled lines are drawn, the list is as it would be without them" (seed: u64) {
  var rng = random.new(seed)
  plain = """
    Item|FY26|FY27|%
    Safety
    Police
    Pay|1|1|
    Gas|2|2|
    Total|3|3|
    Fire
    Pay|4|4|
    |4|4|
    Total|7|7|
    """.lines()
    .map(row => Text(row))

  var ruled = copy plain
  for _ in 0..rng.between(1, 8) {
    stroke = strokes[rng.below(strokes.size)]
    ruled.insert(
      rng.below(ruled.size + 1),
      ruled_rows[rng.below(ruled_rows.size)].replace("#", stroke),
    )
  }

  expect unnumbered(ruled) == unnumbered(plain)
}
