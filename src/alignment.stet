// Measures how well a table's cells line up with their columns, as they lie on the straightened
// page.
import ./amounts
import ./columns { Shape }
import ./figure_rows
import ./geometry { Extent }
import ./lines { Phrase }
import ./tables { Table }
import ./words { Word }

pub data Alignment { aligned: Int, cells: Int }

// Only rows of figures count, since headings needn't line up. Each page is measured by itself, so a
// change of margin costs nothing.
pub fn measure(measured: Table) -> Alignment {
  words = measured.words
  var by_column = Map<(Int, Int), List<Phrase>>()
  for row, has_figures in figure_rows.rows_with_figures(
    words, measured.rows, measured.running_rows,
  ) {
    if not has_figures { continue }
    for column, cell in measured.rows[row] {
      phrase = as_phrase(words, cell) else continue
      by_column.get_or_insert((words[cell[0]].page, column), []).push(phrase)
    }
  }

  height = measured.letter_height()
  var result = Alignment { aligned: 0, cells: 0 }
  for _, phrases in by_column {
    shape = Shape.of(phrases, height) else panic("a column is only listed if it has a cell")
    result.cells += phrases.size
    result.aligned += phrases.count(phrase => {
      if phrase.is_figure {
        shape.fits_figure(phrase.extent)
      } else {
        shape.fits_text(phrase.extent)
      }
    })
  }

  result
}

fn as_phrase(words: [Word], cell: [Int]) -> Phrase? {
  printed = cell.filter(id => words[id].kind is not :leader)
  left = try printed.map(id => words[id].bounds.left).min_by(left => left)
  right = try printed.map(id => words[id].bounds.right).max_by(right => right)
  Phrase { extent: Extent { left, right }, is_figure: not amounts.has_text(words, cell) }
}
