// Slides each page sideways to match the others, since a bound book's margins alternate and a
// scanner's wander. One set of dividers then serves every page.
import ./lines { Document, Line }

// Edges that are within this many letter heights of each other are the same edge.
const slack = 0.3

// A position that `count` of a page's labels start at, or that as many of its figures end at.
type Edge { at: F64, count: Int }
type Outline { page: Int, starts: List<Edge>, ends: List<Edge> }

pub fn even_out(edit document: Document) {
  tolerance = slack * document.letter_height
  outlines = document.lines.chunks_by(line => line.page).map(page => outline_of(page, tolerance))
  fullest = outlines.max_by(outline => outline.ends.sum(edge => edge.count)) else return
  shifts = Map.of(outlines, outline => (outline.page, best_shift(outline, fullest, tolerance)))

  for edit line in document.lines { slide(edit line, shifts) }
  for edit running in document.running_lines { slide(edit running.line, shifts) }
}

// A page that has only running lines has no shift.
fn slide(edit line: Line, shifts: Map<Int, F64>) {
  shift = shifts.get(line.page) else return
  for edit token in line.tokens {
    token.extent.left += shift
    token.extent.right += shift
  }
}

fn outline_of(page: [Line], tolerance: F64) -> Outline {
  var starts = List<F64>(), ends = List<F64>()
  for line in page {
    if not line.has_figures { continue }
    starts.push(line.tokens[0].extent.left)
    for token in line.tokens {
      if token.kind is :amount | :bare_number { ends.push(token.extent.right) }
    }
  }

  Outline { page: page[0].page, starts: group(starts, tolerance), ends: group(ends, tolerance) }
}

fn group(positions: [F64], tolerance: F64) -> List<Edge> {
  var edges = List<Edge>()
  for position in positions.sorted_by(each => each) {
    if edit edges.last() is some(edge) and position - edge.at <= tolerance {
      edge.count += 1
    } else {
      edges.push(Edge { at: position, count: 1 })
    }
  }

  edges
}

// Each pair of edges votes for the shift that would bring them together. A page only moves if that
// matches both its labels and its figures, or a blank column could pull the next one into its
// place.
fn best_shift(page: Outline, model: Outline, tolerance: F64) -> F64 {
  var shifts: List<F64> = [0.0]
  for edge in page.starts {
    shifts.extend(model.starts.map(target => target.at - edge.at))
  }

  best = shifts.min_by(shift => {
    end_votes = votes(page.ends, model.ends, shift, tolerance)
    start_votes = votes(page.starts, model.starts, shift, tolerance)
    (if end_votes == 0 { 0 } else { -(end_votes + start_votes) }, shift.abs())
  })

  best else panic("there's always the shift of 0")
}

fn votes(edges: [Edge], targets: [Edge], shift: F64, tolerance: F64) -> Int {
  edges.sum(edge => {
    first = targets.partition_point(target => target.at < edge.at + shift - tolerance)
    var count = 0
    for target in targets[first..] {
      if target.at > edge.at + shift + tolerance { break }
      count += target.count
    }

    min(count, edge.count)
  })
}
