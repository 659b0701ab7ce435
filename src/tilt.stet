// Straightens each page, since a scan is seldom level and everything else takes lines to be.
import ./geometry { median }
import ./words { Bounds, Word }

// A slope is how far a line drops for each unit across. This is a degree, with room for error.
const steepest = 0.02

// These are in letter heights. Two words are level as far as anyone could tell if they're within
// `exact`, and not at all beyond `loose`. A tilt that moves no word by `unseen` is left alone.
const exact = 0.01
const loose = 0.3
const unseen = 0.05

// A page shows its tilt if at least this many words are then level with the one before.
const least_steps = 3

// Every word moves by these slopes, as seen from the middle of its page's print.
type Tilt { line_slope: F64, column_slope: F64, across: F64, down: F64 }

pub fn straighten(words: [Word]) -> List<Word> {
  // Only the words' places change.
  claim result.size == words.size
  claim every at, word in words {
    result[at].text == word.text
      and result[at].page == word.page
      and result[at].is_mark == word.is_mark
      and result[at].is_marked_by_input == word.is_marked_by_input
  }

  tilts = find_tilts(words)
  words.map(word => {
    tilt = tilts.get(word.page) else return copy word
    right = -tilt.column_slope * (word.bounds.middle() - tilt.down)
    down = -tilt.line_slope * (word.bounds.center() - tilt.across)
    word.moved(right, down)
  })
}

// Only the pages that show a tilt have one.
fn find_tilts(words: [Word]) -> Map<Int, Tilt> {
  var pages = Map<Int, List<Bounds>>(), tilts = Map<Int, Tilt>()
  for word in words { pages.get_or_insert(word.page, []).push(word.bounds) }
  for number, page in pages {
    if tilt_of(page) is some(tilt) { tilts[number] = tilt }
  }

  tilts
}

fn tilt_of(page: [Bounds]) -> Tilt? {
  height = try median(page.map(word => word.bottom - word.top))
  (left, right) = range_of(page.map(word => word.center()))
  (top, bottom) = range_of(page.map(word => word.middle()))
  if height == 0.0 or left == right { return none }

  line_slope = try line_slope_of(page, height, width: right - left)
  if line_slope.abs() * max(right - left, bottom - top) < unseen * height { return none }

  // A page that's turned has slanting columns too, but some programs set those upright.
  is_turned = edges_in_line(page, -line_slope, height) >= edges_in_line(page, 0.0, height)
  Tilt {
    line_slope,
    column_slope: if is_turned { -line_slope } else { 0.0 },
    across: (left + right) / 2.0,
    down: (top + bottom) / 2.0,
  }
}

fn range_of(values: [F64]) -> (F64, F64) {
  var low = F64.infinity(), high = -F64.infinity()
  for value in values { (low, high) = (min(low, value), max(high, value)) }
  (low, high)
}

// The way from one word to the next on its line.
type Step { across: F64, down: F64 }

type Fit { slope: F64, score: F64, level_count: Int }

// On a wide page, a figure may be nearer the level of another row's label than its own. So the
// lines are found by several guesses at the slope, and the one that fits best wins.
fn line_slope_of(page: [Bounds], height: F64, width: F64) -> F64? {
  level = Fit(steps_along(page, 0.0, height), 0.0, height)

  // Some guess is within a quarter of a letter's height of the truth, from one side to the other.
  each_way = (2.0 * steepest * width / height).ceil().to_int_clamped(1, 8)
  var fits = List<Fit>()
  for guess in -each_way..=each_way {
    steps = steps_along(page, steepest * F64(guess) / F64(each_way), height)
    slope = usual_slope(steps) else continue
    if slope.abs() <= steepest { fits.push(Fit(steps, slope, height)) }
  }

  // Any slope can be made to fit one step, and a long page gains a little by chance.
  best = try fits.max_by(fit => fit.score)
  by_chance = F64(best.level_count).sqrt()
  if best.level_count < least_steps or best.score - level.score <= closeness(0.0) + by_chance {
    return none
  }

  // Evenly spaced rows may fit nearly as well one row off. The columns' slant then decides, or else
  // the words that would be left over at the top and the bottom.
  upright = edges_in_line(page, 0.0, height)
  fits.retain(fit => best.score - fit.score <= 2.0 * by_chance)
  chosen = fits.max_by(fit => {
    (
      max(edges_in_line(page, -fit.slope, height), upright),
      fit.level_count,
      fit.score,
      -fit.slope.abs(),
    )
  })

  chosen?.slope
}

// Joins the words into lines of this slope, as the old module does for level ones.
fn steps_along(page: [Bounds], slope: F64, height: F64) -> List<Step> {
  var spots =
    page.map(word => (word.middle() - slope * word.center(), word.center(), word.middle()))
  spots.sort_by(spot => spot.0)
  var steps = List<Step>(), start = 0
  for end in 1..=spots.size {
    if end < spots.size and spots[end].0 - spots[start].0 <= height / 2.0 { continue }
    spots[start..end].sort_by(spot => spot.1)
    for at in start + 1..end {
      step = Step { across: spots[at].1 - spots[at - 1].1, down: spots[at].2 - spots[at - 1].2 }
      if step.across > 0.0 { steps.push(step) }
    }

    start = end
  }

  steps
}

// This is the median, with each step counting for its length. So a few raised or lowered words
// have no say, and a level page has a slope of exactly 0.
fn usual_slope(steps: [Step]) -> F64? {
  var remaining = steps.sum(step => step.across) / 2.0
  for (slope, across) in steps
      .map(step => (step.down / step.across, step.across))
      .sorted_by(each => each.0) {
    remaining -= across
    if remaining <= 0.0 { return slope }
  }

  none
}

fn Fit.new(steps: [Step], slope: F64, height: F64) -> Fit {
  scores = steps.map(step => closeness((step.down - slope * step.across).abs() / height))
  Fit { slope, score: scores.sum(), level_count: scores.count(score => score > 0.0) }
}

// Halving an error always earns the same, so this suits both exact positions and a scanner's.
fn closeness(error: F64) -> F64 { max((loose / (exact + error)).ln(), 0.0) }

// Counts the pairs of words that would start or end at the same place, if columns had this slope.
fn edges_in_line(page: [Bounds], slope: F64, height: F64) -> Int {
  close_pairs(page.map(word => word.left - slope * word.middle()), unseen * height)
    + close_pairs(page.map(word => word.right - slope * word.middle()), unseen * height)
}

fn close_pairs(take positions: List<F64>, tolerance: F64) -> Int {
  positions.sort_by(position => position)
  var count = 0, first = 0
  for at, position in positions {
    while position - positions[first] > tolerance { first += 1 }
    count += at - first
  }

  count
}
