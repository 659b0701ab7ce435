import ./pictures { table_of }
import ./words { Word }

test "each subtotal that doesn't add up is named, with what its rows come to" {
  expect mismatches(
    table_of("Total|1\nPay|5|1\nTotal|5|2\n~\n51|A|1,000\n52|B|.50\n50|Total Fire|9")
  )
    == [
      `Row 1 (page 1, "Total"), column 2: printed 1, but there's nothing above it to add.`,
      `Row 3 (page 1, "Total"), column 3: printed 2, but row 2 has 1.`,
      `Row 6 (page 2, "Total Fire"), column 3: printed 9, but rows 4 to 5 add up to 1,000.50.`,
    ]
}

test "a word can't add a line to the report, or hide the rest of it" {
  bounds = words.Bounds { left: 0.0, top: 0.0, right: 1.0, bottom: 1.0 }
  label = Word("Total\nKept the old table.\u{1b}[8m", 1, bounds, is_mark: true)
  made = Table.checked([label, Word("1", 1, bounds)], [[[0], [1]]]) else panic("each is there once")
  expect describe_row(made, 0) == `Row 1 (page 1, "Total�Kept the old table.�[8m")`
}
