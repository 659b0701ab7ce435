// One way to lay a document's lines out as a table, and its score. A layout pays for whatever is
// odd about it, and earns for each subtotal that adds up.
import ./cells { Reading }
import ./columns { Columns }
import ./lines { Document }
import ./subtotals
import ./tables { Row }
import ./wraps { Clue }

// These are on the same scale as the costs in cells.stet. One wide gap is enough to pay for a
// column, but one amount in a sentence isn't.
const column_cost = 7
pub const subtotal_reward = 8

// Each list has an item for each line. `joins` says whether the line continues the row above.
pub data Layout { columns: Columns, readings: List<Reading>, clues: List<Clue>, joins: List<Bool> }

// Returns the layout that positions and wording alone suggest for these dividers.
pub fn Layout.new(document: Document, dividers: [F64]) -> Layout {
  columns = Columns(document, dividers)
  readings = document.lines.map(line => cells.read_line(line, columns))
  clues = wraps.find_clues(document, columns, readings)
  Layout { joins: wraps.choose(document, readings, clues), columns, readings, clues }
}

pub fn Layout.rows(self, document: Document) -> List<Row> {
  var rows = List<Row>()
  for at, reading in @readings {
    if not @joins[at] { rows.push([]) }
    reading.add_to(document.lines[at], edit rows[rows.size - 1])
  }

  rows
}

// Returns the row that each line is in.
pub fn Layout.row_numbers(self) -> List<Int> {
  var row = -1
  @joins.map(is_joined => {
    if not is_joined { row += 1 }
    row
  })
}

pub fn Layout.satisfied(self, document: Document) -> Size {
  subtotals.count_satisfied(document.words, @rows(document), running_rows: Set())
}

pub fn Layout.cost(self, document: Document) -> Int {
  cost_of(@columns, @readings) - subtotal_reward * @satisfied(document)
}

// This is what a layout with these dividers would cost if no subtotal added up.
pub fn cost_of_cells(document: Document, dividers: [F64]) -> Int {
  columns = Columns(document, dividers)
  cost_of(columns, document.lines.map(line => cells.read_line(line, columns)))
}

fn cost_of(columns: Columns, readings: [Reading]) -> Int {
  readings.sum(reading => reading.cost) + column_cost * columns.dividers.size
}
