// Slides each page sideways to match the others, since a bound book's margins alternate and a
// scanner's wander. One set of dividers then serves every page.
import ./geometry { indent, slack }
import ./lines { Document, Line }

// A position that `count` of a page's labels start at, or that as many of its figures and column
// headings end at.
type Edge { at: F64, count: Int }
type Outline { page: Int, starts: List<Edge>, ends: List<Edge> }

pub fn even_out(edit document: Document) {
  tolerance = slack * document.letter_height
  outlines = document.lines.chunks_by(line => line.page).map(page => outline_of(page, tolerance))
  fullest = outlines.max_by(outline => outline.ends.sum(edge => edge.count)) else return
  shifts = Map.of(outlines, outline => {
    (outline.page, best_shift(outline, fullest, document.letter_height))
  })

  for edit line in document.lines { slide(edit line, shifts) }
  for edit running in document.running_lines { slide(edit running.line, shifts) }
}

// A page that has only running lines has no shift.
fn slide(edit line: Line, shifts: Map<Int, F64>) {
  shift = shifts.get(line.page) else return
  for edit token in line.tokens {
    token.extent.left += shift
    token.extent.right += shift
  }
}

fn outline_of(page: [Line], tolerance: F64) -> Outline {
  var starts = List<F64>(), ends = List<F64>()
  for line in page {
    if not (line.has_figures or line.is_headings()) { continue }

    // An account number may come before an item's label, but not before a total's.
    label = line.tokens.first_where(token => token.kind is :text) else line.tokens[0]
    starts.push(label.extent.left)
    if line.has_figures {
      amounts = line.tokens.filter(token => token.kind is :amount | :bare_number)
      ends.extend(amounts.map(amount => amount.extent.right))
    } else {
      ends.extend(line.phrases()[1..].map(heading => heading.extent.right))
    }
  }

  Outline { page: page[0].page, starts: group(starts, tolerance), ends: group(ends, tolerance) }
}

fn group(positions: [F64], tolerance: F64) -> List<Edge> {
  var edges = List<Edge>()
  for position in positions.sorted_by(each => each) {
    if edit edges.last() is some(edge) and position - edge.at <= tolerance {
      edge.count += 1
    } else {
      edges.push(Edge { at: position, count: 1 })
    }
  }

  edges
}

// Returns the shift that matches the most figures, and then the most labels. A page only moves if
// that matches its labels too, but for an indent, or a blank column could pull the next one into
// its place.
fn best_shift(page: Outline, model: Outline, letter_height: F64) -> F64 {
  tolerance = slack * letter_height
  by_labels = shifts_between(page.starts, model.starts)
  by_figures = shifts_between(page.ends, model.ends).filter(shift => {
    (page.starts[0].at + shift - model.starts[0].at).abs() <= indent * letter_height
  })

  var shifts: List<F64> = [0.0]
  for shift in by_labels + by_figures {
    if matched(page.ends, model.ends, shift, tolerance) > 0 { shifts.push(shift) }
  }

  best = shifts.min_by(shift => {
    figures = matched(page.ends, model.ends, shift, tolerance)
    (-figures, -matched(page.starts, model.starts, shift, tolerance), shift.abs())
  })

  best else panic("there's always the shift of 0")
}

fn shifts_between(edges: [Edge], targets: [Edge]) -> List<F64> {
  edges.flat_map(edge => targets.map(target => target.at - edge.at))
}

// Counts the labels or figures that a shift would bring to one of the targets.
fn matched(edges: [Edge], targets: [Edge], shift: F64, tolerance: F64) -> Int {
  edges.sum(edge => {
    first = targets.partition_point(target => target.at < edge.at + shift - tolerance)
    is_near = targets.get(first) is some(target) and target.at <= edge.at + shift + tolerance
    if is_near { edge.count } else { 0 }
  })
}
