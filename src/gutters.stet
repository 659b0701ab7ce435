// Proposes places for dividers. The search decides which of them to keep.
import ./lines { Line }

// Returns the middle of each strip that runs down the pages with clearly less print in it than on
// either side. It needn't be empty, since long labels and headings cross the real ones.
pub fn find(lines: [Line]) -> List<F64> {
  steps = depth_steps(lines)
  var gutters = List<F64>(), depth = 0, peak = 0, lowest: Strip? = none
  for at in 1..steps.size {
    (left, change) = steps[at - 1]
    depth += change
    strip = Strip { left, right: steps[at].0, depth }
    if strip.right == strip.left { continue }

    if lowest is some(gutter) {
      if is_clearly_lower(gutter.depth, depth) {
        gutters.push((gutter.left + gutter.right) / 2.0)
        lowest = none
        peak = depth
      } else if strip.rank() < gutter.rank() {
        lowest = strip
      }
    } else if is_clearly_lower(depth, peak) {
      lowest = strip
    } else {
      peak = max(peak, depth)
    }
  }

  gutters
}

// `depth` is how many phrases cross the strip.
type Strip { left: F64, right: F64, depth: Int }

// The emptiest strip comes first, and then the widest.
fn Strip.rank(self) -> (Int, F64) { (@depth, @left - @right) }

fn is_clearly_lower(depth: Int, peak: Int) -> Bool { depth < peak and 4 * depth <= 3 * peak }

// Returns each position at which a phrase starts or ends, with 1 or -1, from left to right.
fn depth_steps(lines: [Line]) -> List<(F64, Int)> {
  var steps = List<(F64, Int)>()
  for line in lines {
    phrases = line.phrases()
    if phrases.size == 1 and not line.has_figures { continue }  // A title says nothing of columns.
    for phrase in phrases {
      steps.push((phrase.extent.left, 1))
      steps.push((phrase.extent.right, -1))
    }
  }

  steps.sort_by(step => step.0)
  steps
}
