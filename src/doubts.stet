// Lets the printed subtotals settle what positions leave in doubt: whether a number ends a label or
// is a figure, and whether a line wraps. Nothing else may change to make a total work.
//
// A section is the lines after one subtotal, down to the next. Each trial makes a change in every
// section at once and judges each by its own subtotals, so a long budget needs no more trials than
// a short one.
import ./cells { Reading }
import ./layout { Layout, subtotal_reward }
import ./lines { Document }
import ./subtotals
import ./wraps

// A subtotal may overrule this much evidence on whether a line starts a row.
const weak_evidence = 3

type Change =
  | reread(line: Int, reading: Reading)
  | wrap(first: Int, last: Int)  // Each of these lines continues the one above it.
  | unwrap(line: Int)

// A change that may help the subtotals on `total_line`, which has a mark. `price` is how much less
// likely it is than what it replaces.
type Proposal { total_line: Int, change: Change, price: Int }

// How many of a row's subtotals add up, and how many there are.
type Tally { satisfied: Int = 0, found: Int = 0, is_unlabeled_total: Bool = false }

pub fn settle(document: Document, first_guess: Layout) -> Layout {
  var best = first_guess, changes = List<Change>(), tallies = tally_by_line(document, best)

  // A grand total may only add up once the subtotals above it are settled, so this goes round until
  // nothing changes. Each change that's kept satisfies more subtotals, so it ends.
  loop {
    var has_improved = false
    for trial in plan_trials(document, best, tallies) {
      tried = tally_by_line(
        document,
        changed(document, first_guess, (copy changes) + trial.map(each => copy each.change)),
      )
      paying = trial.filter(each => {
        subtotal_reward * (tried[each.total_line].satisfied - tallies[each.total_line].satisfied)
          > max(each.price, 0)
      })

      if paying.is_empty() { continue }
      next_changes = changes + paying.map(each => copy each.change)
      next = changed(document, first_guess, next_changes)
      if next.satisfied(document) <= best.satisfied(document) { continue }

      tallies = tally_by_line(document, next)
      best = next
      changes = next_changes
      has_improved = true
    }

    if not has_improved { return best }
  }
}

// Returns the tally of the row that each line is in.
fn tally_by_line(document: Document, judged: Layout) -> List<Tally> {
  rows = judged.rows(document)
  var by_row = List.filled(rows.size, Tally {})
  for subtotal in subtotals.check(document.words, rows, running_rows: Set()) {
    edit tally = by_row[subtotal.row]
    tally.found += 1
    if subtotal.adds_up() { tally.satisfied += 1 }
    tally.is_unlabeled_total =
      rows[subtotal.row].all(cell => cell.all(id => not document.words[id].is_mark))
  }

  judged.row_numbers().map(row => by_row[row])
}

// The first trial has the cheapest proposal of each section that doesn't add up, and so on.
fn plan_trials(document: Document, current: Layout, tallies: [Tally]) -> List<List<Proposal>> {
  var trials = List<List<Proposal>>(), start = 0
  for total_line, line in document.lines {
    if tallies[total_line].is_unlabeled_total { start = total_line + 1 }
    if not line.tokens.any(token => token.has_mark(document.words)) { continue }

    // A mark that has no subtotal may only be a word in a remark, so it doesn't end the section.
    tally = tallies[total_line]
    var proposals = if tally.satisfied == 0 {
      wrappings(document, current, tallies, total_line)
    } else {
      []
    }

    if tally.satisfied < tally.found {
      proposals += rereadings(document, current, start, total_line)
        + unwrappings(current, start, total_line)
    }

    if tally.found > 0 { start = total_line + 1 }
    trials.grow_to(proposals.size, [])
    for at, proposal in proposals.sorted_by(each => each.price) { trials[at].push(proposal) }
  }

  trials
}

fn rereadings(document: Document, current: Layout, start: Int, total_line: Int) -> List<Proposal> {
  var proposals = List<Proposal>()
  for line in start..=total_line {
    chosen = current.readings[line]
    for reading in cells.other_readings(document.lines[line], current.columns, chosen) {
      proposals.push(Proposal {
        total_line,
        price: reading.cost - chosen.cost,
        change: :reread(line, reading),
      })
    }
  }

  proposals
}

// A mark that has no figures on its own line may belong with the next ones below it, or above it.
fn wrappings(
  document: Document,
  current: Layout,
  tallies: [Tally],
  total_line: Int,
) -> List<Proposal> {
  clues = current.clues
  var proposals = List<Proposal>()
  if clues[total_line].role is not :label { return proposals }

  var links = List<(Int, Int)>()
  if clues[total_line..].find_where(clue => clue.role is not :label) is some(offset) {
    links.push((total_line + 1, total_line + offset))
  }

  if clues[..total_line].find_last_where(clue => clue.role is not :label) is some(above)
      and not tallies[above].is_unlabeled_total {
    links.push((above + 1, total_line))
  }

  for (first, last) in links {
    evidence = clues[first..last + 1].filter_map(clue => clue.evidence)
    if evidence.size < last + 1 - first { continue }
    price = evidence.sum(each => max(-each, 0))

    // An item may happen to equal those above it, so that isn't enough to give it a total's label.
    if last == total_line and price > weak_evidence and starts_total(document, total_line) {
      continue
    }

    proposals.push(Proposal { total_line, change: :wrap(first, last), price })
  }

  proposals
}

// True of a line that starts with its mark and goes on, with more words or with figures below it.
fn starts_total(document: Document, total_line: Int) -> Bool {
  tokens = document.lines[total_line].tokens
  has_figures_below = document.lines.get(total_line + 1) is some(below)
    and below.tokens.all(token => token.kind is not :text)
  tokens[0].has_mark(document.words) and (tokens.size > 1 or has_figures_below)
}

// A heading that was joined to the row below it no longer starts a section.
fn unwrappings(current: Layout, start: Int, total_line: Int) -> List<Proposal> {
  var proposals = List<Proposal>()
  for line in start..=total_line {
    if current.joins[line]
        and current.clues[line].evidence is some(price)
        and price <= weak_evidence {
      proposals.push(Proposal { total_line, change: :unwrap(line), price })
    }
  }

  proposals
}

fn changed(document: Document, first_guess: Layout, changes: [Change]) -> Layout {
  var readings = copy first_guess.readings
  for change in changes {
    if change is :reread(line, reading) { readings[line] = reading }
  }

  clues = wraps.find_clues(document, first_guess.columns, readings)
  var urged = copy clues
  for change in changes {
    match change {
      :reread(_, _) => {}
      :unwrap(line) => urged[line].evidence = none
      :wrap(first, last) => for line in first..=last {
        if clues[line].evidence is not none { urged[line].evidence = Int.max_value() }
      }
    }
  }

  Layout {
    columns: first_guess.columns,
    readings,
    clues,
    joins: wraps.choose(document, readings, urged),
  }
}

// Returns the rows of `settled` that have a line which `first_guess` reads or joins differently,
// or whose kind hindsight.stet has found.
pub fn changed_rows(document: Document, first_guess: Layout, settled: Layout) -> List<Int> {
  var rows = List<Int>()
  for line, row in settled.row_numbers() {
    is_reread = settled.readings[line].cells != first_guess.readings[line].cells
    is_found_by_sums = document.lines[line].kind is :unlabeled_total | :note
    if is_found_by_sums or is_reread or settled.joins[line] != first_guess.joins[line] {
      rows.push(row)
    }
  }

  rows.dedup()
  rows
}
