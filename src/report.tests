import ./pictures { table_of }

test "each subtotal that doesn't add up is named, with what its rows come to" {
  expect mismatches(
    table_of("Total|1\nPay|5|1\nTotal|5|2\n~\n51|A|1,000\n52|B|.50\n50|Total Fire|9")
  )
    == [
      `Row 1 (page 1, "Total"), column 2: printed 1, but there's nothing above it to add.`,
      `Row 3 (page 1, "Total"), column 3: printed 2, but row 2 has 1.`,
      `Row 6 (page 2, "Total Fire"), column 3: printed 9, but rows 4 to 5 add up to 1,000.50.`,
    ]
}
