// Adds up a layout's rows from the top, to find the lines that only the sums can tell apart.
//
// Each finding changes what later totals cover, so they're all made in one pass, which follows
// `coverage.find`. It only marks lines, and the table that they lead to is checked like any other.
import ./coverage { OpenRow, OpenSums, amount_at }
import ./layout { Layout }
import ./lines { Document, LineKind }
import ./tables { Row }

// A line of figures with no text, which the layout has joined to some. `cells` are just its own.
type BareLine { line: Int, cells: Row }

// This is a quick guess, from before the columns are known.
pub fn may_mark(document: Document) -> Bool {
  any at in 1..document.lines.size {
    line = document.lines[at]
    (line.has_figures or line.tokens.size == 1)
      and line.tokens.all(token => token.kind is not :text)
      and not document.lines[at - 1].has_figures
  }
}

// Returns true if any line was marked, so that the layout is out of date.
pub fn mark_lines(edit document: Document, current: Layout) -> Bool {
  found = find(document, current)
  for (line, kind) in found { document.lines[line].kind = kind }
  not found.is_empty()
}

fn find(document: Document, current: Layout) -> List<(Int, LineKind)> {
  var found = List<(Int, LineKind)>()
  bare_lines = find_bare_lines(document, current)
  if bare_lines.is_empty() { return found }

  words = document.words
  rows = current.rows(document)
  width = tables.column_count(rows)
  coverage.Survey { places, counted } = coverage.survey(words, rows, running_rows: Set())
  has_own_marks = words.any(word => word.is_marked_by_input)
  has_commas = tables.has_thousands_commas(words, rows)
  var open = List<OpenRow>(), sums = OpenSums(width), starts_section = true
  for row, is_counted in counted {
    if places[row] is not :outside { continue }

    cents = List.filled_by(width, column => amount_at(words, rows, row, column) else 0)
    var columns = if is_counted { coverage.marked_columns(words, rows[row]) } else { [] }
    bare = bare_lines.get(row)
    own: read Row = if bare is some(joined) { joined.cells } else { rows[row] }
    if columns.is_empty()
        and not has_own_marks
        and (is_counted or coverage.is_lone_amount(words, rows[row], has_commas))
        and coverage.first_text(words, own) is none {
      unlabeled = coverage.columns_with_amounts(words, own)
      if sums.may_add_up(cents, unlabeled) and adds_up(open, cents, unlabeled) {
        columns = unlabeled
        if bare is some(joined) { found.push((joined.line, :unlabeled_total)) }
      }
    }

    is_subtotal = not columns.is_empty()
    if not (is_counted or is_subtotal) {
      starts_section = true
      continue
    }

    starts_section = starts_section or is_subtotal or coverage.is_numbered_heading(words, rows[row])
    if is_subtotal {
      sums.remove(open.split_off(coverage.first_covered(open, cents, columns)))
    }

    opened = OpenRow { row, amounts: cents, is_subtotal, starts_section }
    sums.add(opened)
    open.push(opened)
    starts_section = is_subtotal
  }

  found
}

fn adds_up(open: [OpenRow], printed: [Int], columns: [Int]) -> Bool {
  parts = open[coverage.first_covered(open, printed, columns)..]
  not parts.is_empty()
    and columns.all(column => parts.sum(part => i128(part.amounts[column])) == printed[column])
}

// Returns the bare lines by their rows.
fn find_bare_lines(document: Document, current: Layout) -> Map<Int, BareLine> {
  var found = Map<Int, BareLine>()
  for line, row in current.row_numbers() {
    is_joined = current.joins[line] or current.joins.get(line + 1) == true
    if not is_joined or current.clues[line].role is not :figures { continue }

    var cells = Row()
    current.readings[line].add_to(document.lines[line], edit cells)
    if coverage.first_text(document.words, cells) is none
        and not follows_own_label(document, current, line) {
      found[row] = BareLine { line, cells }
    }
  }

  found
}

// True if a line of text above says "Total", and has no other figures. doubts.stet joins it to
// these.
fn follows_own_label(document: Document, current: Layout, line: Int) -> Bool {
  var start = (current.clues[..line].find_last_where(clue => clue.role is not :label) else -1) + 1
  while start < line and current.joins[start] { start += 1 }

  // The word may be in a note after the figures' columns.
  figures_column = current.readings[line].cells[0].column
  any above in start..line {
    current.readings[above].cells.any(cell => {
      cell.column <= figures_column
        and document.lines[above].tokens[cell.start..cell.end].any(
          token => token.has_mark(document.words)
        )
    })
  }
}
