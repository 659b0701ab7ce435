// The columns that a set of dividers makes, and how each one's contents usually lie.
import ./geometry { Extent, Guide, indent, median, slack, usual_guide }
import ./lines { Document, Phrase }

// The letter heights that a figure's parenthesis or footnote star may hang out by.
const overhang = 0.7

// The letter heights that are usually left clear before a column.
const padding = 2.0

// How some cells lie.
pub data Shape { holds_text: Bool, guide: Guide, leftmost: F64, middle: F64, letter_height: F64 }

pub fn Shape.of(phrases: [Phrase], letter_height: F64) -> Shape? {
  extents = phrases.map(phrase => phrase.extent)
  holds_text = 2 * phrases.count(phrase => phrase.is_figure) < phrases.size
  Shape {
    holds_text,
    guide: try usual_guide(extents, not holds_text, slack * letter_height),
    leftmost: try extents.map(extent => extent.left).min_by(left => left),
    middle: try median(extents.map(extent => extent.middle())),
    letter_height,
  }
}

pub fn Shape.fits_exactly(self, extent: Extent) -> Bool {
  @guide.distance(extent) <= slack * @letter_height
}

pub fn Shape.fits_figure(self, extent: Extent) -> Bool {
  @guide.distance(extent) <= overhang * @letter_height
}

// Labels are indented, and a heading is often centered over figures that aren't.
pub fn Shape.fits_text(self, extent: Extent) -> Bool {
  if @holds_text and @guide.edge is :left {
    return @guide.distance(extent) <= indent * @letter_height
  }

  @fits_exactly(extent) or (extent.middle() - @middle).abs() <= slack * @letter_height
}

// There's one more shape than there are dividers. It's none if no line of figures uses the column.
pub type Columns { pub readonly dividers: List<F64>, pub readonly shapes: List<Shape?> }

// The dividers go from left to right.
pub fn Columns.new(document: Document, dividers: [F64]) -> Columns {
  var contents = List.filled(dividers.size + 1, List<Phrase>())
  for line in document.lines {
    if not line.has_figures { continue }
    for phrase in line.phrases() {
      if phrase.is_doubtful { continue }  // It's judged by the shape, so it has no say in it.
      contents[column_at(dividers, phrase.extent.middle())].push(phrase)
    }
  }

  Columns { dividers, shapes: contents.map(phrases => Shape.of(phrases, document.letter_height)) }
}

fn column_at(dividers: [F64], position: F64) -> Size {
  dividers.partition_point(divider => divider <= position)
}

pub fn Columns.at(self, position: F64) -> Size { column_at(@dividers, position) }

// Returns how far right a line of text could run in this column before it had to wrap. That's not
// known of the last column.
pub fn Columns.wrap_limit(self, column: Int) -> F64? {
  divider = try @dividers.get(column)
  next = @shapes[column + 1] else return divider
  max(divider, next.leftmost - padding * next.letter_height)
}

pub fn Columns.holds_text(self, column: Int) -> Bool { @shapes[column]?.holds_text == true }
