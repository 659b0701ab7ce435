// Adds up a layout's rows from the top, to find the lines that only the sums can tell apart:
// totals with no label that were joined to other text, and notes that end in an amount.
//
// Each finding changes what later totals cover, so they're all made in one pass, which follows
// `coverage.find`. It only marks lines, and the table that they lead to is checked like any other.
import ./coverage { OpenRow, OpenSums }
import ./figure_rows
import ./layout { Layout }
import ./lines { Document }
import ./notes { Finding, Suspect, Total }
import ./row_parts
import ./survey
import ./tables { Row }

// A line of figures with no text, which the layout has joined to some. `cells` are just its own.
type BareLine { line: Int, cells: Row }

// This is a quick guess, from before the columns are known.
pub fn may_mark(document: Document) -> Bool {
  any at, line in document.lines {
    is_below_text = at > 0
      and not document.lines[at - 1].has_figures
      and (line.has_figures or line.tokens.size == 1)
      and line.tokens.all(token => token.kind is not :text)
    is_below_text or (line.has_figures and document.ends_in_amount(line))
  }
}

// The lines that are totals with no label, and those that are notes.
type Findings { totals: List<Int> = [], notes: List<Int> = [] }

// Returns true if any line was marked, so that the layout is out of date.
pub fn mark_lines(edit document: Document, current: Layout) -> Bool {
  found = find(document, current)
  for line in found.totals { document.lines[line].kind = :unlabeled_total }
  for line in found.notes { document.lines[line].read_as_note() }
  not (found.totals.is_empty() and found.notes.is_empty())
}

fn find(document: Document, current: Layout) -> Findings {
  words = document.words
  rows = current.rows(document)
  bare_lines = find_bare_lines(document, current)
  suspects = notes.find_suspects(document, current, rows)
  var found = Findings {}
  if bare_lines.is_empty() and suspects.is_empty() { return found }

  width = tables.column_count(rows)
  has_own_marks = words.any(word => word.is_marked_by_input)

  // If only a note has a comma, an item of 2000 mustn't be taken for a year.
  sure_rows =
    List.filled_by(rows.size, row => if suspects.has(row) { Row() } else { copy rows[row] })
  has_commas = tables.has_thousands_commas(words, sure_rows)
  survey.Survey { pairings, addable } = survey.of(words, rows, running_rows: Set())
  surely_counted = figure_rows.rows_with_figures(words, sure_rows, running_rows: Set())
  note_rows = notes.rows_ending_in_money(document, current)
  var ledger = Ledger { sums: OpenSums(width) }, starts_section = true
  for row, pairing in pairings {
    if pairing is not :outside { continue }

    is_addable = addable[row] or surely_counted[row]
    cents = List.filled_by(width, column => row_parts.amount_at(words, rows, row, column) else 0)
    marked = if is_addable { row_parts.marked_columns(words, rows[row]) } else { [] }
    bare = bare_lines.get(row)
    own: read Row = if bare is some(joined) { joined.cells } else { rows[row] }
    may_be_unlabeled = not has_own_marks
      and (is_addable or figure_rows.is_lone_amount(words, rows[row], has_commas))
      and row_parts.first_text(words, own) is none

    var covered: Finding? = none
    if not marked.is_empty() {
      covered = ledger.fit(Total(words, own, cents, marked))
        else Finding { start: coverage.first_covered(ledger.open, cents, marked), lines: [] }
    } else if may_be_unlabeled {
      covered = ledger.fit(Total(words, own, cents, row_parts.columns_with_amounts(words, own)))
      if covered is not none and bare is some(joined) { found.totals.push(joined.line) }
    }

    is_subtotal = covered is not none
    if not (is_addable or is_subtotal) {
      // Otherwise one note would hide any that are just above it from their total.
      if not note_rows.has(row) { starts_section = true }
      continue
    }

    if covered is some(finding) {
      found.notes.extend(finding.lines)
      ledger.close(finding.start)
    } else if suspects.get(row) is some(suspect) {
      ledger.suspects[row] = suspect
    }

    starts_section =
      starts_section or is_subtotal or row_parts.is_numbered_heading(words, rows[row])
    opened = OpenRow { row, amounts: cents, is_subtotal, starts_section }
    ledger.sums.add(opened)
    ledger.open.push(opened)
    starts_section = is_subtotal
  }

  found
}

// The rows that no total has covered yet, and those of them that may be notes.
type Ledger { open: List<OpenRow> = [], sums: OpenSums, suspects: Map<Int, Suspect> = Map() }

// Returns none if the total can't add up in every column.
fn Ledger.fit(self, total: Total) -> Finding? {
  if total.columns.is_empty() { return none }
  start = @start_if_right(total)
  if @suspects.is_empty() { return Finding { start: try start, lines: [] } }

  // This saves a search for most rows that have no label and aren't totals.
  fixed =
    total.columns.filter(column => not @suspects.any((_, suspect) => suspect.column == column))
  if not (fixed.is_empty() or @sums.may_add_up(total.amounts, fixed)) { return none }
  notes.leave_out(@open, @suspects, total, start)
}

fn Ledger.start_if_right(self, total: Total) -> Size? {
  if not @sums.may_add_up(total.amounts, total.columns) { return none }
  start = coverage.first_covered(@open, total.amounts, total.columns)
  adds_up = start < @open.size and total.columns.all(column => {
    @open[start..].sum(part => i128(part.amounts[column])) == total.amounts[column]
  })

  if adds_up { start } else { none }
}

fn Ledger.close(edit self, start: Size) {
  covered = @open.split_off(start)
  @sums.remove(covered)
  for part in covered { _ = @suspects.swap_remove(part.row) }
}

// Returns the bare lines by their rows.
fn find_bare_lines(document: Document, current: Layout) -> Map<Int, BareLine> {
  var found = Map<Int, BareLine>()
  for line, row in current.row_numbers() {
    is_joined = current.joins[line] or current.joins.get(line + 1) == true
    if not is_joined or current.clues[line].role is not :figures { continue }

    var cells = Row()
    current.readings[line].add_to(document.lines[line], edit cells)
    if row_parts.first_text(document.words, cells) is none
        and not follows_own_label(document, current, line) {
      found[row] = BareLine { line, cells }
    }
  }

  found
}

// True if a line of text above says "Total", and has no other figures. doubts.stet joins it to
// these.
fn follows_own_label(document: Document, current: Layout, line: Int) -> Bool {
  var start = (current.clues[..line].find_last_where(clue => clue.role is not :label) else -1) + 1
  while start < line and current.joins[start] { start += 1 }

  // The word may be in a note after the figures' columns.
  figures_column = current.readings[line].cells[0].column
  any above in start..line {
    current.readings[above].cells.any(cell => {
      cell.column <= figures_column
        and document.lines[above].tokens[cell.start..cell.end].any(
          token => token.has_mark(document.words)
        )
    })
  }
}
