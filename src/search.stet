// Finds the new table. A layout pays for whatever is odd about it, and earns for each subtotal that
// adds up. The search makes one change at a time, for as long as one lowers the total.
import ./cells { Reading }
import ./columns { Columns }
import ./gutters
import ./lines { Document }
import ./subtotals
import ./tables { Row, Table }
import ./wraps

// These are on the same scale as the costs in cells.stet. One wide gap is enough to pay for a
// column, but one amount in a sentence isn't.
const column_cost = 7
const subtotal_reward = 8

// For each of the document's lines there's a reading, and whether it continues the row above.
type Layout { columns: Columns, readings: List<Reading>, joins: List<Bool> }

fn Layout.new(document: Document, dividers: [F64]) -> Layout {
  columns = Columns(document, dividers)
  readings = document.lines.map(line => cells.read_line(line, columns))
  joins = wraps.choose(wraps.find_clues(document, columns, readings))
  Layout { columns, readings, joins }
}

fn Layout.rows(self, document: Document) -> List<Row> {
  var rows = List<Row>()
  for at, reading in @readings {
    if not @joins[at] { rows.push([]) }
    reading.add_to(document.lines[at], edit rows[rows.size - 1])
  }

  rows
}

fn Layout.cost(self, document: Document) -> Int {
  satisfied = subtotals.count_satisfied(document.words, @rows(document))
  @readings.sum(reading => reading.cost)
    + column_cost * @columns.dividers.size
    - subtotal_reward * satisfied
}

// Starts with a divider in every gutter, and tries taking each one out or putting it back.
fn choose_dividers(document: Document) -> Layout {
  candidates = gutters.find(document.lines)
  var best = Layout(document, candidates)
  var best_cost = best.cost(document), tries_left = candidates.size, next = 0
  while tries_left > 0 {
    changed = candidates[next]
    dividers = candidates.filter(each => best.columns.dividers.has(each) != (each == changed))
    layout = Layout(document, dividers)
    cost = layout.cost(document)
    if cost < best_cost {
      best = layout
      best_cost = cost
      tries_left = candidates.size
    }

    tries_left -= 1
    next = (next + 1) % candidates.size
  }

  best
}

pub fn new_table(old_table: Table) -> Table {
  claim identical(result.words, old_table.words)

  document = Document(old_table)
  rows = choose_dividers(document).rows(document)
  Table.checked(old_table.words, rows) else panic("the search puts each word in exactly one cell")
}
