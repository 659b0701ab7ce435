import ./pictures { table_of }

test "the old table is kept only if more of its subtotals add up" {
  both = table_of("Pay|1|2\nTotal|1|2")
  one = table_of("Pay 1||2\nTotal|1|2")
  expect Comparison { old_table: both, new_table: one }.winner() == :old_version
  expect Comparison { old_table: one, new_table: both }.winner() == :new_version
  expect Comparison { old_table: one, new_table: one }.winner() == :new_version
}
