import ./pictures { old_table_in }
import ./search

test "a figure that slid into a blank cell's column is out of line" {
  old_table = old_table_in("HEADING\nPay   10   20\nGas   10   20\nHose       20")
  expect measure(old_table) == Alignment { aligned: 7, cells: 8 }
  expect measure(search.rebuild(old_table).new_table) == Alignment { aligned: 8, cells: 8 }
}

test "each page is measured by itself" {
  expect measure(old_table_in("Pay   10\n~\n         Gas   10"))
    == Alignment { aligned: 4, cells: 4 }
}
