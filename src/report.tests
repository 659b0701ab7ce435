import ./pictures { table_of }
import ./words { Word }

test "each subtotal that doesn't add up is named, with what its rows come to" {
  expect mismatches(
    table_of("Total|1\nPay|5|1\nTotal|5|2\n~\n51|A|1,000\n52|B|.50\n50|Total Fire|9")
  )
    == [
      `Row 1 (page 1, "Total"), column 2: printed 1, but there's nothing above it to add.`,
      `Row 3 (page 1, "Total"), column 3: printed 2, but row 2 has 1.`,
      `Row 6 (page 2, "Total Fire"), column 3: printed 9, but rows 4 to 5 add up to 1,000.50.`,
    ]
}

test "a word can't add a line to the report, or hide the rest of it" {
  bounds = words.Bounds { left: 0.0, top: 0.0, right: 1.0, bottom: 1.0 }
  label = Word("Total\nKept the old table.\u{1b}[8m", 1, bounds, is_mark: true)
  made = Table.checked([label, Word("1", 1, bounds)], [[[0], [1]]]) else panic("each is there once")
  expect describe_row(made, 0) == `Row 1 (page 1, "Total�Kept the old table.�[8m")`
}

type Reading = amount | unread | neither

table Printed   | text: Str     | reading: Reading {
  blank         | ""            | :neither
  plain         | "1,200"       | :amount
  year          | "2027"        | :amount
  negative      | "( 400) ..."  | :amount
  letter_o      | "2,O00"       | :unread
  wrong_point   | "479.500"     | :unread
  speck         | "'400"        | :unread
  signed        | "-$ 2,O00"    | :unread
  dotted        | "... 4OO ..." | :unread
  unclosed      | "( 400"       | :unread
  two_minuses   | "- -400"      | :unread
  account       | "01-210"      | :unread
  letter_first  | "FY27"        | :neither
  accent_first  | "É27"         | :neither
  heading       | "2027 Budget" | :neither
  two_figures   | "2,O00 400"   | :neither
  percent       | "4.5%"        | :neither
  percent_apart | "4.5 %"       | :neither
  date          | "7/1"         | :neither
  fiscal_year   | "2026-27"     | :neither
  dash          | "-"           | :neither
  signed_dash   | "$ –"         | :neither
}

data PrintedRow { cells: [Printed; 4], is_running: Bool }
type PrintedRows = List<PrintedRow> where it.size <= 8

fn table_with(rows: [PrintedRow]) -> Table {
  made = table_of(rows.map(row => "{row.cells.map(cell => cell.text).join("|")}\n").join(""))
  var running_words = Set<Int>()
  for at, row in rows {
    if row.is_running {
      running_words.extend(made.rows[at].flat_map(cell => copy cell))
    }
  }

  made.with_running_words(running_words) else panic("whole rows are running")
}

test "each unread cell gets one line, in order, and no other cell does" (rows: PrintedRows) {
  made = table_with(rows)
  var expected = List<Text>()
  for at, row in rows {
    for column, cell in row.cells {
      if cell.reading is not :unread or row.is_running { continue }
      if row.cells[..column].all(before => before is :blank) { continue }
      if not rows.any(other => other.cells[column].reading is :amount) { continue }
      place = "{describe_row(made, at)}, column {column + 1}"
      expected.push("{place}: can't read \"{cell.text}\" as an amount.")
    }
  }

  // No row is marked, so the verdict is the only other finding.
  expect findings(Comparison { old_table: made, new_table: made }, [])[1..] == expected
}

test "an unread figure can't add a line to the report" {
  bounds = words.Bounds { left: 0.0, top: 0.0, right: 1.0, bottom: 1.0 }
  all_words = ["Pay", "1", "Gas", "2\nKept\u{1b}"].map(text => Word(text, 1, bounds))
  made = Table.checked(all_words, [[[0], [1]], [[2], [3]]]) else panic("each is there once")
  expect unread_cells(made)
    == [`Row 2 (page 1, "Gas"), column 2: can't read "2�Kept�" as an amount.`]
}

test "the unread cells are those of the table that's written" {
  old_table = table_of("Pay|1\nGas|2,O00\nTotal|1")
  new_table = table_of("Pay|1\nGas 2,O00\nTotal||1")
  expect findings(Comparison { old_table, new_table }, [])[1..]
    == [`Row 2 (page 1, "Gas"), column 2: can't read "2,O00" as an amount.`]
}
