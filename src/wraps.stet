// Decides which lines are the rest of a wrapped row.
import unicode
import ./cells { Cell, Reading }
import ./columns { Columns }
import ./figures
import ./lines { Document, Line, Token }

// These are shares of the usual distance between rows.
const tight_spacing = 0.9
const loose_spacing = 1.15

// A line that ends with one of these goes on.
const joining_words: List<Text> = ["and", "&", "of", "for", "the", "to", "or", "in", "on", "at"]

pub type Role =
  | figures   // A row has at most one such line.
  | label     // only text, in columns of text
  | headings  // anything else, such as the names of the columns

// `evidence` is above 0 if the line seems to continue the one above it, and none if it can't.
// `is_first_item` is true just below a section's heading, and overrules the evidence.
pub data Clue { role: Role, evidence: Int?, is_first_item: Bool }

// A line and the cells that it's cut into.
type CutLine { line: read Line, cells: [Cell], role: Role }

pub fn find_clues(document: Document, columns: Columns, readings: [Reading]) -> List<Clue> {
  cut_lines = List.filled_by(readings.size, at => {
    role = role_of(document, columns, document.lines[at], readings[at].cells)
    CutLine { line: document.lines[at], cells: readings[at].cells, role }
  })

  List.filled_by(cut_lines.size, at => {
    evidence = if at == 0 {
      none
    } else {
      weigh(document, columns, cut_lines[at - 1], cut_lines[at])
    }

    is_first_item = at > 0 and heads_items(document, cut_lines[at - 1..].first_items(3))
    Clue { role: cut_lines[at].role, evidence, is_first_item }
  })
}

// True if the first line is a heading, above two items that are indented alike. The rest of a
// wrapped label may be indented too, but the row after it isn't.
fn heads_items(document: Document, three_lines: [CutLine]) -> Bool {
  [heading, first, second] = three_lines else return false
  if heading.role is :figures or first.role is not :figures or second.role is not :figures {
    return false
  }

  if heading.line.page != second.line.page { return false }
  own = heading.label()
  [own_start, ..] = own else return false
  [first_start, ..] = first.label() else return false
  [second_start, ..] = second.label() else return false

  leeway = document.leeway()
  (first_left, second_left) = (first_start.extent.left, second_start.extent.left)
  leeway.is_same(first_left, second_left)
    and leeway.is_right_of(min(first_left, second_left), own_start.extent.left)
    and not ends_midway(document.words[own[own.size - 1].words[0]].text)
    and not starts_midway(document.words[first_start.words[0]].text)
}

// A line's label is its first text, after any account number. A remark after its figures isn't one.
fn CutLine.label(self) -> [Token] {
  start = @line.tokens.find_where(token => token.kind is :text) else return []
  cell = @cells.first_where(each => start < each.end) else panic("each token is in a cell")
  is_remark = @role is :figures and @line.tokens[start..].all(token => token.kind is :text)
  if is_remark { [] } else { @line.tokens[start..cell.end] }
}

// Says for each line whether it continues the one above. Where the evidence would put two lines of
// figures in one row, the weakest link between them breaks. So does a link from a total to a
// heading, or from a heading to its first item.
pub fn choose(document: Document, readings: [Reading], clues: [Clue]) -> List<Bool> {
  var joins = clues.map(clue => clue.evidence is some(evidence) and evidence > 0)
  var row_start = 0, last_figures: Int? = none  // in the row so far
  for at, clue in clues {
    // This looks at the whole row, since a total's mark and figures may be on any of its lines.
    if joins[at] and clue.role is :label and last_figures is not none {
      row = List.filled_by(at - row_start, offset => {
        line = row_start + offset
        CutLine { line: document.lines[line], cells: readings[line].cells, role: clues[line].role }
      })

      if cell_with_mark(document, row) is some(mark_cell) {
        joins[at] = may_continue_total(document, row, mark_cell, document.lines[at])
      }
    }

    if not joins[at] {
      row_start = at
      last_figures = none
    }

    if clue.role is not :figures { continue }
    if last_figures is some(earlier) {
      weakest = clues[earlier + 1..at + 1].find_min_by(link => link.evidence else 0)
      row_start = earlier + 1 + (weakest else panic("the two lines differ"))
      joins[row_start] = false
    }

    // This link only breaks now, so that a heading that it drew from the row above stays apart.
    if clue.is_first_item {
      row_start = at
      joins[at] = false
    }

    last_figures = at
  }

  joins
}

// Returns the cell that marks a row of figures as a total. A remark after the figures doesn't.
fn cell_with_mark(document: Document, row: [CutLine]) -> Cell? {
  marked_cells = row.filter_map(cut => {
    cut.cells.first_where(cell => {
      cut.line.tokens[cell.start..cell.end].any(token => token.has_mark(document.words))
    })
  })

  mark_cell = try marked_cells.min_by(cell => cell.column)
  figures_line = try row.first_where(cut => cut.role is :figures)
  last_figure = figures_line.cells.last_where(cell => cell.is_figure)
  if last_figure is some(figure) and figure.column < mark_cell.column { none } else { mark_cell }
}

// What comes below a total is usually the next heading, so a full line isn't enough to join them.
fn may_continue_total(document: Document, total: [CutLine], mark_cell: Cell, lower: Line) -> Bool {
  opening = lower.tokens[0]
  if is_set_tight(document, total[total.size - 1].line, lower) { return true }
  if starts_midway(document.words[opening.words[0]].text) { return true }

  // The label starts after any account number that shares its cell.
  label = total_label(total, mark_cell)
  start = label.first_where(token => token.kind is :text) else return false
  document.leeway().is_right_of(opening.extent.left, start.extent.left)
    or ends_midway(document.words[label[label.size - 1].words[0]].text)
}

// The label is in the mark's column. If the input marks a figure, it's the row's first text.
fn total_label(total: [CutLine], mark_cell: Cell) -> List<Token> {
  first_text = total.flat_map(cut => copy cut.cells).first_where(cell => not cell.is_figure)
  column = if mark_cell.is_figure { first_text?.column } else { mark_cell.column }
  total.flat_map(cut => {
    cell = cut.cells.first_where(each => each.column == column) else return List<Token>()
    copy cut.line.tokens[cell.start..cell.end]
  })
}

fn is_set_tight(document: Document, upper: Line, lower: Line) -> Bool {
  lower.middle - upper.middle < tight_spacing * document.row_spacing
}

pub fn ends_midway(ending: Str) -> Bool {
  joining_words.has(ending.lower_ascii()) or ending.chars.last() is some(',' | '-' | '/')
}

fn starts_midway(opening: Str) -> Bool {
  opening.chars.first() is some(c) and (unicode.is_lower(c) or c is '(' | '&')
}

fn role_of(document: Document, columns: Columns, line: Line, cells: [Cell]) -> Role {
  has_amount = cells.any(cell => {
    word = first_word(document, line, cell)
    cell.column > 0
      and cell.is_figure
      and not (figures.is_year(word) or figures.is_fiscal_year(word))
  })

  if line.has_figures or has_amount { return :figures }

  // The first cell may be an account number.
  texts = if cells[0].is_figure { cells[1..] } else { cells }
  is_label = not texts.is_empty() and texts.all(cell => columns.holds_text(cell.column))
  if is_label { :label } else { :headings }
}

fn weigh(document: Document, columns: Columns, upper: CutLine, lower: CutLine) -> Int? {
  step = lower.line.middle - upper.line.middle
  if upper.line.page != lower.line.page or step > loose_spacing * document.row_spacing {
    return none
  }

  // The line below a carried sum would hide how its label ends.
  if upper.line.kind is :carried_sum { return none }
  if upper.line.kind is :unlabeled_total or lower.line.kind is :unlabeled_total { return none }
  if upper.cells.any(cell => cell.spans) or lower.cells.any(cell => cell.spans) { return none }

  is_tight = is_set_tight(document, upper.line, lower.line)
  stacked = upper.cells.filter_map(above => {
    (above, try lower.cells.first_where(below => below.column == above.column))
  })

  match (upper.role, lower.role) {
    (:headings, :headings) => weigh_headings(stacked, is_tight)
    (:headings, _) | (_, :headings) | (:figures, :figures) => none
    else => {
      if stacked.any(((above, below)) => above.is_figure or below.is_figure) { return none }

      if upper.line.kind is :note or lower.line.kind is :note {
        (above, below) = try stacked.first()
        if not (ends_midway(last_word(document, upper.line, above))
            or starts_midway(first_word(document, lower.line, below))) {
          return none
        }
      }

      // Figures that are set between a label's lines have no text above or below them.
      (above, below) = stacked.first()
        else return if is_tight or upper.role is :label { 2 } else { -2 }
      spacing = if is_tight { 4 } else { 0 }

      // A line that starts further left, as with an account number, is likelier to start a row.
      new_start = if lower.cells[0].column < upper.cells[0].column { -2 } else { 0 }
      spacing
        + new_start
        + weigh_wording(document, upper.line, above, lower.line, below)
        + weigh_shape(document, columns, above, lower.line, below)
    }
  }
}

// Column headings wrap straight down. Two lines that both have a label are two rows.
fn weigh_headings(stacked: [(Cell, Cell)], is_tight: Bool) -> Int? {
  is_wrapped = not stacked.is_empty() and stacked.all(((above, below)) => {
    above.extent.overlaps(below.extent)
      and not (above.is_figure and below.is_figure)
      and (above.column > 0 or is_tight)
  })

  if is_wrapped { 1 } else { none }
}

fn first_word(document: Document, line: Line, cell: Cell) -> Str {
  document.words[line.tokens[cell.start].words[0]].text
}

fn last_word(document: Document, line: Line, cell: Cell) -> Str {
  document.words[line.tokens[cell.end - 1].words[0]].text
}

fn is_capitals(document: Document, line: Line, cell: Cell) -> Bool {
  line.tokens[cell.start..cell.end].all(token => {
    not document.words[token.words[0]].text.chars.any(unicode.is_lower)
  })
}

fn weigh_wording(document: Document, upper: Line, above: Cell, lower: Line, below: Cell) -> Int {
  ending = last_word(document, upper, above)
  opening = first_word(document, lower, below)
  var evidence = 0
  if ends_midway(ending) { evidence += 4 }
  if starts_midway(opening) { evidence += 4 }

  // These are the signs of a section's heading, or of its total.
  if ending.ends_with(":") { evidence -= 6 }
  if is_capitals(document, upper, above) != is_capitals(document, lower, below) { evidence -= 3 }
  if document.words[lower.tokens[below.start].words[0]].is_mark { evidence -= 4 }
  evidence
}

fn weigh_shape(document: Document, columns: Columns, above: Cell, lower: Line, below: Cell) -> Int {
  leeway = document.leeway()

  // A line wraps because its next word wouldn't fit.
  needed = above.extent.right + leeway.distance + lower.tokens[below.start].extent.width()
  is_full = columns.wrap_limit(above.column) is some(limit) and needed > limit
  var evidence = if is_full { 1 } else { -2 }

  // The rest of a label may hang further in than labels usually start, but never further out.
  (first_left, rest_left) = (above.extent.left, below.extent.left)
  if columns.shapes[above.column]?.guide is some(guide) and guide.edge is :left {
    if leeway.is_right_of(first_left, rest_left) { evidence -= 6 }
    if leeway.is_right_of(rest_left, first_left) and rest_left > guide.at + leeway.distance {
      evidence += 2
    }
  }

  evidence
}
