// Finds the new table: first its dividers, and then any doubtful lines that a subtotal settles.
import ./doubts
import ./gutters
import ./layout { Layout }
import ./lines { Document }
import ./margins
import ./tables { Table }

// Starts with a divider in every gutter, and tries taking each one out or putting it back.
fn choose_dividers(document: Document) -> Layout {
  candidates = gutters.find(document.lines)
  var best = Layout(document, candidates)
  var best_cost = best.cost(document), tries_left = candidates.size, next = 0
  while tries_left > 0 {
    changed = candidates[next]
    dividers = candidates.filter(each => best.columns.dividers.has(each) != (each == changed))
    tried = Layout(document, dividers)
    cost = tried.cost(document)
    if cost < best_cost {
      best = tried
      best_cost = cost
      tries_left = candidates.size
    }

    tries_left -= 1
    next = (next + 1) % candidates.size
  }

  best
}

// `settled_rows` are the rows that would have been read another way but for a subtotal.
pub data Found { new_table: Table, settled_rows: List<Int> }

pub fn rebuild(old_table: Table) -> Found {
  claim identical(result.new_table.words, old_table.words)

  var document = Document(old_table)
  margins.even_out(edit document)

  first_guess = choose_dividers(document)
  settled = doubts.settle(document, first_guess)
  new_table = Table.checked(old_table.words, settled.rows(document))
    else panic("the search puts each word in exactly one cell")
  Found { new_table, settled_rows: doubts.changed_rows(first_guess, settled) }
}
