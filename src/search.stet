// Finds the new table: first its dividers, and then any doubtful lines that a subtotal settles.
import ./cells
import ./doubts
import ./gutters
import ./headings
import ./layout { Layout }
import ./lines { Document }
import ./margins
import ./tables { Row, Table }

// Starts with a divider in every gutter, and changes them until no change lowers the cost.
fn choose_dividers(document: Document) -> Layout {
  candidates = gutters.find(document.lines)
  var dividers = copy candidates
  loop {
    best = toggle_dividers(document, candidates, Layout(document, dividers))
    cost = best.cost(document)
    dividers = double_changes(candidates, best.columns.dividers)
        .first_where(tried => Layout(document, tried).cost(document) < cost)
      else return best
  }
}

// Returns the dividers with one moved to another gutter between its neighbors, or with two
// neighbors taken out. Either half of such a change may cost more by itself.
fn double_changes(candidates: [F64], dividers: [F64]) -> List<List<F64>> {
  var changes = List<List<F64>>()
  for at, divider in dividers {
    left = dividers.get(at - 1) else -F64.infinity()
    right = dividers.get(at + 1) else F64.infinity()
    if at > 0 {
      changes.push(dividers.filter(each => each != left and each != divider))
    }

    for moved in candidates.filter(each => left < each < right and each != divider) {
      changes.push(dividers.map(each => if each == divider { moved } else { each }))
    }
  }

  changes
}

// Tries taking each divider out or putting it back.
fn toggle_dividers(document: Document, candidates: [F64], take start: Layout) -> Layout {
  var best = start
  var best_cost = best.cost(document), tries_left = candidates.size, next = 0
  while tries_left > 0 {
    changed = candidates[next]
    dividers = candidates.filter(each => best.columns.dividers.has(each) != (each == changed))
    tried = Layout(document, dividers)
    cost = tried.cost(document)
    if cost < best_cost {
      best = tried
      best_cost = cost
      tries_left = candidates.size
    }

    tries_left -= 1
    next = (next + 1) % candidates.size
  }

  best
}

// Returns the rows of a layout with the running lines put back among them.
fn with_running_lines(document: Document, chosen: Layout) -> List<Row> {
  row_numbers = chosen.row_numbers()
  running_rows = Set.of(List.filled_by(document.running_lines.size, at => {
    lines_before = document.running_lines[at].lines_before
    at + if lines_before == 0 { 0 } else { row_numbers[lines_before - 1] + 1 }
  }))

  other_rows = chosen.rows(document)
  var rows = List<Row>(), running_count = 0
  for at in 0..other_rows.size + running_rows.size {
    if running_rows.has(at) {
      line = document.running_lines[running_count].line
      rows.push([])
      cells.read_line(line, chosen.columns).add_to(line, edit rows[at])
      running_count += 1
    } else {
      rows.push(other_rows[at - running_count])
    }
  }

  rows
}

// `settled_rows` are the rows that would have been read another way but for a subtotal.
pub data Found { new_table: Table, settled_rows: List<Int> }

pub fn rebuild(old_table: Table) -> Found {
  claim identical(result.new_table.words, old_table.words)
  claim identical(result.new_table.running_words, old_table.running_words)

  var document = Document(old_table)
  margins.even_out(edit document)

  var first_guess = choose_dividers(document)
  if headings.pin(edit document, first_guess) { first_guess = choose_dividers(document) }
  settled = doubts.settle(document, first_guess)
  rows = with_running_lines(document, settled)
  checked =
    Table.checked(old_table.words, rows) else panic("the search puts each word in exactly one cell")
  new_table = checked.with_running_words(old_table.running_words)
    else panic("the running lines have rows of their own")

  // The layout numbers its rows without the running ones.
  places = List.filled_by(rows.size, row => row).filter(row => not new_table.running_rows.has(row))
  Found {
    new_table,
    settled_rows: doubts.changed_rows(first_guess, settled).map(row => places[row]),
  }
}
