// Sorts a table's rows for the sums: which of them are added, and which only carry a sum over a
// page.
import ./carried { Pairing }
import ./figure_rows { needs_checking, rows_with_figures }
import ./tables { Row, has_thousands_commas }
import ./words { Word }

// Each list has an item for each row. A row is `addable` if it has figures, and isn't in a pair or
// between one.
pub data Survey { pairings: List<Pairing>, addable: List<Bool> }

pub fn of(words: [Word], rows: [Row], running_rows: Set<Int>) -> Survey {
  claim result.pairings.size == rows.size and result.addable.size == rows.size
  claim result.pairings
    == carried.find(words, rows, running_rows, rows_with_figures(words, rows, running_rows))
  claim every at, has_figures in rows_with_figures(words, rows, running_rows) {
    result.addable[at] == (has_figures and result.pairings[at] is :outside)
  }

  claim every at, row in rows {
    if not (result.addable[at] or running_rows.has(at)) {
      every column in 0..row.size {
        not needs_checking(words, row, column, has_thousands_commas(words, rows))
      }
    }
  }

  with_figures = rows_with_figures(words, rows, running_rows)
  pairings = carried.find(words, rows, running_rows, with_figures)
  Survey {
    addable: List.filled_by(rows.size, at => with_figures[at] and pairings[at] is :outside),
    pairings,
  }
}
