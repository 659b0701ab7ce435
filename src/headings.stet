// Pins each column heading to the figures that it's set over.
//
// Dividers can't place a heading by themselves. One that's set left of its figures has a gutter on
// either side, and headings that are one space apart have none.
import unicode
import ./columns { Columns }
import ./geometry { Edge, Extent, Leeway }
import ./layout { Layout }
import ./lines { Document, Line, Stretch, cut_at_gaps }
import ./words { Word }

// Where a column's figures are. It `is_ragged` if they're set right, and differ in width.
type FigureColumn { extent: Extent, is_ragged: Bool }

// A line's heading for each column of figures.
type Names = List<Stretch?>

// `position` is somewhere in the column that the heading belongs to.
type Pin { line: Int, heading: Stretch, position: F64 }

// `width` is the least distance from the end of one column of figures to the end of the next.
type Grid {
  words: [Word],
  columns: read Columns,
  figures: List<FigureColumn>,
  width: F64,
  leeway: Leeway,
}

// Returns true if the layout has misread any of the headings.
pub fn pin(edit document: Document, current: Layout) -> Bool {
  grid = Grid(document, current)
  var has_misread = false
  for found in find_pins(document.lines, grid) {
    Pin { line, heading, position } = found
    column = current.columns.at(position)
    is_read = current.readings[line].cells.any(cell => {
      (cell.start, cell.end, cell.column) == (heading.start, heading.end, column) and not cell.spans
    })

    if not is_read { has_misread = true }
    document.lines[line].pin(heading.start, heading.end, position)
  }

  has_misread
}

fn Grid.new(document: Document, current: Layout) -> Grid {
  shapes = current.columns.shapes
  var extents = List.filled(shapes.size, List<Extent>())
  for at, line in document.lines {
    if not line.has_figures { continue }
    for cell in current.readings[at].cells {
      if cell.is_figure and shapes[cell.column] is some(shape) and shape.fits_figure(cell.extent) {
        left = cell.extent.left + line.tokens[cell.start].lead
        extents[cell.column].push(Extent { ..cell.extent, left })
      }
    }
  }

  // Any figures before the labels are likely to be account numbers.
  leeway = document.leeway()
  labels = shapes.find_where(shape => shape?.holds_text == true) else 0
  var figures = List<FigureColumn>()
  for column in labels + 1..shapes.size {
    if shapes[column] is some(shape) and not shape.holds_text and extents[column] is [first, ..] {
      var extent = first
      for other in extents[column] { extent = extent.joined(other) }
      is_set_right = shape.guide.edge is :right
      if is_set_right { extent.right = shape.guide.at }
      is_ragged =
        is_set_right and extents[column].any(each => leeway.is_right_of(each.left, extent.left))
      figures.push(FigureColumn { extent, is_ragged })
    }
  }

  var width = F64.infinity()
  for at in 1..figures.size {
    width = min(width, figures[at].extent.right - figures[at - 1].extent.right)
  }

  Grid { words: document.words, columns: current.columns, figures, width, leeway }
}

fn find_pins(lines: [Line], grid: Grid) -> List<Pin> {
  var pins = List<Pin>(), start = 0
  for block in lines.chunks_by(line => (line.page, may_have_headings(line))) {
    if may_have_headings(block[0]) {
      is_at_top = lines.get(start - 1)?.page != block[0].page
      pins += grid.block_pins(block, is_at_top)
        .map(found => Pin { ..found, line: start + found.line })
    }

    start += block.size
  }

  pins
}

fn may_have_headings(line: Line) -> Bool { not line.has_figures and line.kind is :plain }

fn count_named(names: Names) -> Size { names.count(name => name is not none) }

// A block is a run of lines without figures. The fullest of them name the columns. The others may
// have the rest of those names, or headings that span several columns, which aren't pinned.
fn Grid.block_pins(self, block: [Line], is_at_top: Bool) -> List<Pin> {
  var names = block.map(line => @names_in(line, may_run_on: false))
  if is_at_top and names.all(each => count_named(each) < @figures.size) {
    names = block.map(line => @names_in(line, may_run_on: true))
  }

  fullest = names.max_by(each => count_named(each)) else panic("a block has a line")
  most = count_named(fullest)
  var pins = List<Pin>()
  if most < 2 and not (is_at_top and most == 1 and @figures.size == 1) { return pins }

  // Headings that each span two columns would seem to name every other one.
  if every column, name in fullest { (name is none) == (column % 2 == 0) } { return pins }

  for line, own in names {
    is_fullest = count_named(own) == most
    for column, figure in @figures {
      name = if is_fullest or fullest[column] is none {
        own[column]
      } else {
        @stacked(block[line], fullest, column)
      }

      if name is some(heading) {
        pins.push(Pin { line, heading, position: figure.extent.middle() })
      }
    }

    // A year over a blank column is a heading too, and not a stray figure.
    if not is_fullest { continue }
    for heading in cut_at_gaps(block[line].tokens)[1..] {
      is_year =
        block[line].tokens[heading.start..heading.end] is [only] and only.kind is :bare_number
      if is_year and not own.any(name => name?.start == heading.start) {
        pins.push(Pin { line, heading, position: heading.extent.middle() })
      }
    }
  }

  pins
}

// True of text that starts where the labels or the remarks do.
fn Grid.starts_text(self, extent: Extent) -> Bool {
  @columns.shapes[@columns.at(extent.left)] is some(shape)
    and shape.holds_text
    and shape.guide.edge is :left
    and shape.fits_text(extent)
}

fn Grid.names_in(self, line: Line, may_run_on: Bool) -> Names {
  placed = @by_position(line)
  split = @split_at_ends(line, may_run_on) else return placed

  // Headings that are well apart may each have a word in the middle that ends with its figures.
  cuts_each = every column, name in split {
    placed[column] is some(whole) and name is some(part) and part.end < whole.end
  }

  if cuts_each { placed } else { split }
}

// Returns a line's headings, if it has a word that ends where each of several columns does. A line
// that runs on from the labels without a gap is usually a title or a note.
fn Grid.split_at_ends(self, line: Line, may_run_on: Bool) -> Names? {
  if @figures.size < 2 or @is_sentence(line) { return none }
  tokens = line.tokens
  var names = Names(), done = 0
  for figure in @figures {
    right = figure.extent.right
    last = done + try tokens[done..].find_min_by(token => (token.extent.right - right).abs())
    if not @leeway.is_same(tokens[last].extent.right, right) { return none }

    var start = last
    while start > done and tokens[start].follows_space { start -= 1 }
    opening = tokens[start].extent
    if @starts_text(opening) or (start == 0 and opening.left < right - 2.0 * @width) {
      if done == 0 and not (may_run_on and @ends_with_table(line)) { return none }
      while start < last and tokens[start].middle() < right - @width { start += 1 }
    }

    names.push(Stretch(tokens, start, last + 1))
    done = last + 1
  }

  names
}

// True if most of a line's words start with a small letter, and it has over one for each column.
fn Grid.is_sentence(self, line: Line) -> Bool {
  small = line.tokens.count(
    token => @words[token.words[0]].text.chars.first() is some(c) and unicode.is_lower(c)
  )
  2 * small > line.tokens.size and small > @figures.size
}

fn Grid.ends_with_table(self, line: Line) -> Bool {
  last = line.tokens[line.tokens.size - 1].extent
  @columns.holds_text(@columns.at(last.middle()))
    or last.right <= @figures[@figures.size - 1].extent.right + @leeway.distance
}

// A heading that isn't over any figures goes with those after it, since figures are usually set
// right. It only goes with those before it if they may not be, and that names more columns.
fn Grid.by_position(self, line: Line) -> Names {
  headings = cut_at_gaps(line.tokens).filter(heading => not @starts_text(heading.extent))
  before = List.filled_by(
    @figures.size,
    column => @over(headings, column) else @just_before(line, headings, column),
  )
  if @figures.any(figure => figure.is_ragged) { return before }
  after = List.filled_by(
    @figures.size,
    column => @over(headings, column) else @just_after(headings, column),
  )
  if count_named(after) > count_named(before) { after } else { before }
}

// Returns the only heading that's over a column's figures, unless it's over another's too.
fn Grid.over(self, headings: [Stretch], column: Int) -> Stretch? {
  [only] =
    headings.filter(heading => heading.extent.overlaps(@figures[column].extent)) else return none
  if @is_over_other(only, column) { none } else { only }
}

fn Grid.is_over_other(self, heading: Stretch, column: Int) -> Bool {
  any other, figure in @figures { other != column and figure.extent.overlaps(heading.extent) }
}

fn Grid.just_before(self, line: Line, headings: [Stretch], column: Int) -> Stretch? {
  own = @figures[column].extent
  heading = try headings.last_where(each => each.extent.left < own.right)
  if heading.extent.overlaps(own) { return none }
  if @figures.get(column - 1) is some(previous) {
    return if heading.extent.left >= previous.extent.right { heading } else { none }
  }

  // It could be the labels' own heading, which may be centered or follow an account number.
  is_like_next = @figures.size > 1
    and (heading.extent.left >= own.right - @width or @just_before(line, headings, 1) is not none)
  follows_text = line.tokens[..heading.start].any(token => token.kind is :text)
  if is_like_next or follows_text { heading } else { none }
}

fn Grid.just_after(self, headings: [Stretch], column: Int) -> Stretch? {
  own = @figures[column].extent
  heading = try headings.first_where(each => each.extent.right > own.left)
  is_past_next = @figures.get(column + 1) is some(next) and heading.extent.right > next.extent.left
  if heading.extent.overlaps(own) or is_past_next { none } else { heading }
}

// Returns the heading of a line that's set like a column's name, just above or below it.
fn Grid.stacked(self, line: Line, names: Names, column: Int) -> Stretch? {
  name = try names[column]
  cut_at_gaps(line.tokens).first_where(heading => {
    Edge.all.any(edge => @leeway.is_same(heading.extent.at(edge), name.extent.at(edge)))
      and names.count(other => other is some(each) and each.extent.overlaps(heading.extent)) == 1
      and not (@is_over_other(heading, column) or @starts_text(heading.extent))
  })
}
