// Cuts one line into cells, in the cheapest way for a given set of columns.
//
// A divider doesn't simply cut whatever crosses it. A heading may span columns, and a long label
// may run into the next one, and still stay in one cell.
import ./columns { Columns }
import ./geometry { Extent }
import ./lines { Line, Token, is_doubtful }
import ./tables

// What each oddity costs. These are on the same scale as the costs in layout.stet.
const gap_cost = 10       // a wide gap inside a cell, or two amounts side by side
const buried_cost = 6     // an amount that shares its cell, unless it's in a remark's own column
const stray_cost = 4      // a cell that doesn't line up with its column
const span_cost = 3       // text that crosses a divider, or a figure with its $ across one
const split_cost = 2      // a cut between two words of text, at an ordinary space
const displaced_cost = 1  // a cell that can't have the column that suits it best

// A reading is fair if a doubtful number makes it cost no more than this over the best.
const doubt_allowance = 5

// The tokens `start..end` of a line. `spans` is true of a heading that's set over several columns.
pub data Cell { start: Int, end: Int, column: Int, extent: Extent, is_figure: Bool, spans: Bool }

// The cells are in different columns, from left to right.
pub data Reading { cells: List<Cell>, cost: Int }

// Tokens that may become one cell, and what it costs to keep them together.
type Run { start: Int, end: Int, extent: Extent, cost: Int }

// The cheapest way to read a line as far as this cell. It goes on from the step at `previous`.
type Step { cell: Cell, cost: Int, previous: Int? }

pub fn read_line(line: Line, columns: Columns) -> Reading { read_leaning(line, columns, 0) }

// Returns the other fair ways to read a line that has a doubtful number.
pub fn other_readings(line: Line, columns: Columns, chosen: Reading) -> List<Reading> {
  if not any at in 1..line.tokens.size { is_doubtful(line.tokens, at) } { return [] }
  leanings: List<Int> = [doubt_allowance, -doubt_allowance]
  leanings
    .map(leaning => read_leaning(line, columns, leaning))
    .filter(other => other.cells != chosen.cells)
}

// `leaning` is added for each cut before a doubtful number, but isn't part of the reading's cost.
fn read_leaning(line: Line, columns: Columns, leaning: Int) -> Reading {
  tokens = line.tokens
  homes = home_columns(tokens, columns)
  remark_start = line.remark_start()
  var steps = List<Step>(), runs: List<Run> = [Run.starting(tokens, 0, 0)]

  for end in 1..=tokens.size {
    is_last = end == tokens.size
    changes_column = is_last or homes[end] != homes[end - 1]
    is_within_text = not is_last and is_space_in_text(tokens, end)
    if changes_column or not is_within_text {
      for run in runs { add_steps(edit steps, line, columns, run, homes[run.start]) }
    }

    if is_last { break }

    // A wide gap at a divider always ends a cell. Cutting at just those gaps is always possible, so
    // every line has a reading.
    if changes_column and not tokens[end].follows_space { runs.clear() }
    for edit run in runs {
      run.extend(tokens, is_remark: run.start == remark_start and homes[end] == homes[run.start])
    }

    if cheapest_before(steps, end, homes[end]) is not none {
      runs.push(Run.starting(tokens, end, if is_doubtful(tokens, end) { leaning } else { 0 }))
    }
  }

  var cells = List<Cell>()
  var at = cheapest_before(steps, tokens.size, columns.shapes.size)
  cost = steps[at else panic("every line has a reading")].cost
  while at is some(step) {
    cells.push(steps[step].cell)
    at = steps[step].previous
  }

  leaned = leaning * cells.count(cell => is_doubtful(tokens, cell.start))
  Reading { cells: cells.reversed(), cost: cost - leaned }
}

// Returns the column that each token is pinned to, or that its middle is in. Where words overlap,
// it still never goes back.
fn home_columns(tokens: [Token], columns: Columns) -> List<Int> {
  var home = 0
  tokens.map(token => {
    home = max(home, columns.at(token.pinned_at else token.middle()))
    home
  })
}

fn is_space_in_text(tokens: [Token], at: Int) -> Bool {
  tokens[at].follows_space and tokens[at].kind is :text and tokens[at - 1].kind is :text
}

fn Run.starting(tokens: [Token], start: Int, cost: Int) -> Run {
  Run { start, end: start + 1, extent: tokens[start].extent, cost }
}

fn Run.extend(edit self, tokens: [Token], is_remark: Bool) {
  last = tokens[@end - 1]
  next = tokens[@end]
  if not next.follows_space
      or (last.kind is :amount | :bare_number and next.kind is :amount | :bare_number) {
    @cost += gap_cost
  }

  is_minus = last.kind is :dash and not last.follows_space and next.follows_space
  if next.kind is :amount and not (is_remark or is_minus) { @cost += buried_cost }
  if last.kind is :amount and @end - @start == 1 { @cost += buried_cost }
  @extent = @extent.joined(next.extent)
  @end += 1
}

// Returns the cheapest step that ends at the token `end`, in a column to the left of `column`. A
// tie goes to the shorter cell.
fn cheapest_before(steps: [Step], end: Int, column: Int) -> Int? {
  var best: Int? = none
  for at in steps.partition_point(step => step.cell.end < end)..steps.size {
    step = steps[at]
    if step.cell.end > end { break }
    if step.cell.column >= column or (best is some(other) and steps[other].cost < step.cost) {
      continue
    }

    best = at
  }

  best
}

// A cell goes in its first token's column, or else in the first column that it reaches into. A
// figure only ever goes in the column that it's printed in.
fn add_steps(edit steps: List<Step>, line: Line, columns: Columns, run: Run, home: Int) {
  is_figure = run.end - run.start == 1 and line.tokens[run.start].kind is not :text
  first = columns.at(run.extent.left)
  leaves_sign = line.tokens[run.start].lead > 0.0 and first != home
  fits_home = fits(line, columns, run, home)
  best = if fits_home or (is_figure and line.has_figures) { home } else { first }

  for column in best..=home {
    previous = cheapest_before(steps, run.start, column)
    if previous is none and run.start > 0 { continue }

    is_aligned = column == home and fits_home
    crosses = line.tokens[run.start].pinned_at is none and first != columns.at(run.extent.right)
    var cost = run.cost + cut_cost(line, columns, run, column, is_aligned)
    if (crosses and not is_figure) or leaves_sign { cost += span_cost }
    if column != best { cost += displaced_cost }
    if previous is some(step) { cost += steps[step].cost }

    spans = crosses and not is_aligned
    cell = Cell { start: run.start, end: run.end, column, extent: run.extent, is_figure, spans }
    steps.push(Step { cell, cost, previous })
  }
}

fn fits(line: Line, columns: Columns, run: Run, column: Int) -> Bool {
  if line.tokens[run.start].pinned_at is not none { return true }
  shape = columns.shapes[column] else return false
  if run.end - run.start > 1 { return shape.fits_text(run.extent) }
  match line.tokens[run.start].kind {
    :text => shape.fits_text(run.extent)
    :bare_number => shape.fits_exactly(run.extent)
    :amount | :dash | :other_figure => shape.fits_figure(run.extent)
  }
}

// Text that wide gaps set apart may lie anywhere in its column. But a cut at an ordinary space
// needs a reason, which is that both sides line up.
fn cut_cost(line: Line, columns: Columns, run: Run, column: Int, is_aligned: Bool) -> Int {
  tokens = line.tokens
  is_amount = run.end - run.start == 1 and tokens[run.start].kind is :amount | :bare_number
  is_cut_close = tokens[run.start].follows_space or tokens.get(run.end)?.follows_space == true
  var cost = if not is_aligned and (is_amount or is_cut_close) { stray_cost } else { 0 }

  if is_space_in_text(tokens, run.start) {
    cost += split_cost

    // The end of a long label or a title may happen to line up with figures. Only the words of a
    // line of column headings belong over them.
    if not line.is_headings() and not columns.holds_text(column) { cost += stray_cost }
  }

  cost
}

// Adds a line's words to a row, after any that are already in its cells.
pub fn Reading.add_to(self, line: Line, edit row: tables.Row) {
  if @cells.last() is some(last) { row.grow_to(last.column + 1, []) }
  for cell in @cells {
    for token in line.tokens[cell.start..cell.end] { row[cell.column].extend(token.words) }
  }
}
