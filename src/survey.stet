// Sorts a table's rows for the sums: which of them are added, and which only carry a sum over a
// page.
import ./carried { Pairing }
import ./figure_rows { needs_checking, rows_with_figures }
import ./tables { Row, has_thousands_commas }
import ./words { Word }

// Each list has an item for each row. Running lines, pairs and the rows between a pair are
// `passed_over`, so they don't even start a section. Any other row with figures is `addable`.
pub data Survey { pairings: List<Pairing>, addable: List<Bool>, passed_over: List<Bool> }

pub fn of(words: [Word], rows: [Row], running_rows: Set<Int>) -> Survey {
  claim result.pairings.size == rows.size and result.addable.size == rows.size
  claim result.pairings
    == carried.find(words, rows, running_rows, rows_with_figures(words, rows, running_rows))
  claim every at, has_figures in rows_with_figures(words, rows, running_rows) {
    result.addable[at] == (has_figures and result.pairings[at] is :outside)
  }

  claim result.passed_over.size == rows.size and every at, pairing in result.pairings {
    result.passed_over[at] == (running_rows.has(at) or pairing is not :outside)
  }

  claim every at, row in rows {
    if not (result.addable[at] or running_rows.has(at)) {
      every column in 0..row.size {
        not needs_checking(words, row, column, has_thousands_commas(words, rows))
      }
    }
  }

  with_figures = rows_with_figures(words, rows, running_rows)
  pairings = carried.find(words, rows, running_rows, with_figures)
  Survey {
    addable: List.filled_by(rows.size, at => with_figures[at] and pairings[at] is :outside),
    passed_over: List.filled_by(
      rows.size,
      at => running_rows.has(at) or pairings[at] is not :outside,
    ),
    pairings,
  }
}
