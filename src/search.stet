// Finds the new table: first its dividers, and then any doubtful lines that a subtotal settles.
import ./cells
import ./doubts
import ./gutters
import ./headings
import ./hindsight
import ./layout { Layout }
import ./lines { Document }
import ./margins
import ./tables { Row, Table }

// Starts with a divider in every gutter, and changes them until no change lowers the cost.
fn choose_dividers(document: Document, cost_of: fn([F64]) -> Int) -> Layout {
  candidates = gutters.find(document.lines)
  var dividers = copy candidates
  loop {
    (best, cost) = toggle_dividers(candidates, dividers, cost_of)
    dividers = double_changes(candidates, best).first_where(tried => cost_of(tried) < cost)
      else return Layout(document, best)
  }
}

// Returns the dividers with one moved to another gutter between its neighbors, or with two
// neighbors taken out. Either half of such a change may cost more by itself.
fn double_changes(candidates: [F64], dividers: [F64]) -> List<List<F64>> {
  var changes = List<List<F64>>()
  for at, divider in dividers {
    left = dividers.get(at - 1) else -F64.infinity()
    right = dividers.get(at + 1) else F64.infinity()
    if at > 0 {
      changes.push(dividers.filter(each => each != left and each != divider))
    }

    for moved in candidates.filter(each => left < each < right and each != divider) {
      changes.push(dividers.map(each => if each == divider { moved } else { each }))
    }
  }

  changes
}

// Tries taking each divider out or putting it back. Returns the best dividers, and their cost.
fn toggle_dividers(
  candidates: [F64],
  take start: List<F64>,
  cost_of: fn([F64]) -> Int,
) -> (List<F64>, Int) {
  var best = start
  var best_cost = cost_of(best), tries_left = candidates.size, next = 0
  while tries_left > 0 {
    changed = candidates[next]
    tried = candidates.filter(each => best.has(each) != (each == changed))
    cost = cost_of(tried)
    if cost < best_cost {
      best = tried
      best_cost = cost
      tries_left = candidates.size
    }

    tries_left -= 1
    next = (next + 1) % candidates.size
  }

  (best, best_cost)
}

// Returns the layout before and after its doubts are settled.
//
// The sums of any new layout may show that a line is a note or a total with no label, so each step
// asks hindsight.stet. If a line's kind changes, the dividers have to be chosen again. It never
// changes back, so that ends.
fn lay_out(edit document: Document) -> (Layout, Layout) {
  // This comes before subtotals have a say, or a wrong divider could earn one just by hiding a note
  // or a total with no label.
  find_kinds_by_position(edit document)
  var first_guess = guess_layout(edit document)

  // Headings are pinned to the figures, so they have to wait for the columns, and for the notes'
  // amounts to be out of them. A pin stays, so once is enough.
  if headings.pin(edit document, first_guess) { first_guess = guess_layout(edit document) }

  // Doubts come last, since choosing the dividers again loses whatever was settled.
  settle_doubts(edit document, first_guess)
}

// Looks for the lines' kinds in the columns that positions alone suggest.
fn find_kinds_by_position(edit document: Document) {
  if not hindsight.may_find_kinds(document) { return }
  unscored = choose_dividers(document, dividers => layout.cost_of_cells(document, dividers))
  _ = hindsight.update_kinds(edit document, unscored)
}

// Returns the cheapest layout, once its sums show nothing new about any line.
fn guess_layout(edit document: Document) -> Layout {
  loop {
    guess = choose_dividers(document, dividers => Layout(document, dividers).cost(document))
    if not hindsight.update_kinds(edit document, guess) { return guess }
  }
}

// Returns the last guess and its settled layout, once that shows nothing new about any line either.
fn settle_doubts(edit document: Document, take first_guess: Layout) -> (Layout, Layout) {
  var guess = first_guess
  loop {
    settled = doubts.settle(document, guess)
    if not hindsight.update_kinds(edit document, settled) { return (guess, settled) }
    guess = guess_layout(edit document)
  }
}

// Returns the rows of a layout with the running lines put back among them.
fn with_running_lines(document: Document, chosen: Layout) -> List<Row> {
  row_numbers = chosen.row_numbers()
  running_rows = Set.of(List.filled_by(document.running_lines.size, at => {
    lines_before = document.running_lines[at].lines_before
    at + if lines_before == 0 { 0 } else { row_numbers[lines_before - 1] + 1 }
  }))

  other_rows = chosen.rows(document)
  var rows = List<Row>(), running_count = 0
  for at in 0..other_rows.size + running_rows.size {
    if running_rows.has(at) {
      line = document.running_lines[running_count].line
      rows.push([])
      cells.read_line(line, chosen.columns).add_to(line, edit rows[at])
      running_count += 1
    } else {
      rows.push(other_rows[at - running_count])
    }
  }

  rows
}

// `settled_rows` are the rows that would have been read another way but for a subtotal.
pub data Found { new_table: Table, settled_rows: List<Int> }

pub fn rebuild(old_table: Table) -> Found {
  claim identical(result.new_table.words, old_table.words)
  claim identical(result.new_table.running_words, old_table.running_words)

  var document = Document(old_table)
  margins.even_out(edit document)

  (first_guess, settled) = lay_out(edit document)
  rows = with_running_lines(document, settled)
  checked =
    Table.checked(old_table.words, rows) else panic("the search puts each word in exactly one cell")
  new_table = checked.with_running_words(old_table.running_words)
    else panic("the running lines have rows of their own")

  // The layout numbers its rows without the running ones.
  places = List.filled_by(rows.size, row => row).filter(row => not new_table.running_rows.has(row))
  Found {
    new_table,
    settled_rows: doubts.changed_rows(document, first_guess, settled).map(row => places[row]),
  }
}
