// Adds up a layout's rows from the top, to find the lines that only the sums can tell apart:
// totals with no label that were joined to other text, and notes that end in an amount.
//
// Each finding changes what later totals cover, so they're all made in one pass. It only sets the
// lines' kinds, and the table that they lead to is checked like any other.
import ./figure_rows
import ./layout { Layout }
import ./ledger { Ledger }
import ./lines { Document }
import ./notes { Suspect }
import ./row_parts
import ./survey { Survey }
import ./tables { Row }
import ./words { Word }

// A line of figures with no text, which the layout has joined to some. `cells` are just its own.
type BareLine { line: Int, cells: Row }

// False if no line looks like either kind. It's a quick guess, from before the columns are known.
pub fn may_find_kinds(document: Document) -> Bool {
  any at, line in document.lines {
    is_below_text = at > 0
      and not document.lines[at - 1].has_figures
      and (line.has_figures or line.tokens.size == 1)
      and line.tokens.all(token => token.kind is not :text)
    is_below_text or (line.has_figures and document.ends_in_amount(line))
  }
}

// The lines that are totals with no label, and those that are notes.
type Findings { totals: List<Int> = [], notes: List<Int> = [] }

// Returns true if any line's kind changed, so that the layout is out of date.
pub fn update_kinds(edit document: Document, current: Layout) -> Bool {
  found = find(document, current)
  for line in found.totals { document.lines[line].kind = :unlabeled_total }
  for line in found.notes { document.lines[line].read_as_note() }
  not (found.totals.is_empty() and found.notes.is_empty())
}

// This walk has the same rules as `coverage.find`, but for the four numbered below.
fn find(document: Document, current: Layout) -> Findings {
  words = document.words
  rows = current.rows(document)
  bare_lines = find_bare_lines(document, current)
  suspects = notes.find_suspects(document, current, rows)
  var found = Findings {}
  if bare_lines.is_empty() and suspects.is_empty() { return found }

  // 1. A line that may be a note doesn't show that the budget prints commas.
  sure_rows =
    List.filled_by(rows.size, row => if suspects.has(row) { Row() } else { copy rows[row] })
  Survey { addable, passed_over, .. } = survey_despite_notes(words, rows, sure_rows)
  var ledger = Ledger(words, rows, tables.has_thousands_commas(words, sure_rows))
  var open_suspects = Map<Int, Suspect>()
  note_rows = notes.rows_ending_in_money(document, current)
  for row, is_addable in addable {
    if passed_over[row] { continue }

    // 2. A bare line may be a total, whatever text it was joined to.
    bare = bare_lines.get(row)
    cells: read Row = if bare is some(joined) { joined.cells } else { rows[row] }
    next = ledger.read(row, is_addable, cells)

    // 3. A total may leave out notes' amounts to add up.
    fit = notes.fit_total(ledger, open_suspects, next, cells)
    if fit is some(total) {
      found.notes.extend(total.notes)
      if not next.is_marked and bare is some(joined) { found.totals.push(joined.line) }
    }

    // 4. A note doesn't start a section, or it would hide any just above it from their total.
    if fit is none and not is_addable and note_rows.has(row) { continue }

    if ledger.enter(next, fit?.start) is some(covered) {
      for part in covered { _ = open_suspects.swap_remove(part) }
    } else if is_addable and suspects.get(row) is some(suspect) {
      open_suspects[row] = suspect
    }
  }

  found
}

// If only a note has a comma, an item of 2000 mustn't be taken for a year. So a row is also addable
// if it has figures among `sure_rows`, where the lines that may be notes are left blank.
fn survey_despite_notes(words: [Word], rows: [Row], sure_rows: [Row]) -> Survey {
  var found = survey.of(words, rows, running_rows: Set())
  for row, has_figures in figure_rows.rows_with_figures(words, sure_rows, running_rows: Set()) {
    if has_figures and not found.passed_over[row] { found.addable[row] = true }
  }

  found
}

// Returns the bare lines by their rows.
fn find_bare_lines(document: Document, current: Layout) -> Map<Int, BareLine> {
  var found = Map<Int, BareLine>()
  for line, row in current.row_numbers() {
    is_joined = current.joins[line] or current.joins.get(line + 1) == true
    if not is_joined or current.clues[line].role is not :figures { continue }

    var cells = Row()
    current.readings[line].add_to(document.lines[line], edit cells)
    if row_parts.first_text(document.words, cells) is none
        and not follows_own_label(document, current, line) {
      found[row] = BareLine { line, cells }
    }
  }

  found
}

// True if a line of text above says "Total", and has no other figures. doubts.stet joins it to
// these.
fn follows_own_label(document: Document, current: Layout, line: Int) -> Bool {
  var start = (current.clues[..line].find_last_where(clue => clue.role is not :label) else -1) + 1
  while start < line and current.joins[start] { start += 1 }

  // The word may be in a remark after the figures' columns.
  figures_column = current.readings[line].cells[0].column
  any above in start..line {
    current.readings[above].cells.any(cell => {
      cell.column <= figures_column
        and document.lines[above].tokens[cell.start..cell.end].any(
          token => token.has_mark(document.words)
        )
    })
  }
}
