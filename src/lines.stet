// The printed lines that the search works on. The old module joins words into lines well enough, so
// they're taken from its rows. Its cells are ignored.
import ./amounts
import ./carried
import ./figure_rows
import ./figures
import ./geometry { Extent, Leeway, median }
import ./tables { Row, Table }
import ./words { Word }

// Gaps of up to this many letter heights are ordinary spaces. A fixed-width font's space is 0.6.
const widest_space = 0.7

pub type TokenKind =
  | text
  | amount       // It's plainly money, as 1,200 is.
  | bare_number  // It could be an amount, or belong to a label or a heading, as 12 could.
  | dash         // It could be a blank, or the minus of the figure after it.
  | other_figure

// A word, with any signs that are printed apart from it and any leader dots after it. `lead` is how
// far its signs reach to its left. A word of a column's heading or of a note is `pinned_at` a
// position in that column.
pub data Token {
  words: List<Int>,
  extent: Extent,
  kind: TokenKind,
  follows_space: Bool,
  lead: F64 = 0.0,
  pinned_at: F64? = none,
}

// This leaves out the signs before a figure, since a blank cell's $ may be columns away.
pub fn Token.middle(self) -> F64 { @extent.middle() + @lead / 2.0 }

pub fn Token.has_mark(self, words: [Word]) -> Bool { @words.any(id => words[id].is_mark) }

// What the sums show a line to be, where that keeps it from wrapping as others do. A note is a
// whole line of text, and text after a row's figures is a remark.
pub type LineKind = plain | carried_sum | unlabeled_total | note

pub data Line {
  page: Int,
  middle: F64,
  tokens: List<Token>,
  has_figures: Bool,  // false for headings, and for lines that are only a label or part of one
  kind: LineKind = :plain,
}

// True of a line of column headings, which has a wide gap and no figures.
pub fn Line.is_headings(self) -> Bool {
  not @has_figures and @tokens[1..].any(token => not token.follows_space)
}

// Makes the tokens `start..end` the whole heading of the column at a position.
pub fn Line.pin(edit self, start: Int, end: Int, position: F64) {
  for edit token in @tokens[start..end] { token.pinned_at = position }
  @tokens[start].follows_space = false
  if end < @tokens.size { @tokens[end].follows_space = false }
}

// Makes a line that ends in an amount plain text, which stays in the column where it starts.
pub fn Line.read_as_note(edit self) {
  start = @tokens.find_where(token => token.kind is :text) else panic("a note has text")
  position = @tokens[start].middle()
  for edit token in @tokens[start..] {
    token.kind = :text
    token.pinned_at = position
  }

  @has_figures = false
  @kind = :note
}

// A running header or footer, and how many of the other lines come before it.
pub data RunningLine { line: Line, lines_before: Int }

// The running lines are kept out of `lines`, so that they have no say in how the rest are read.
pub data Document {
  words: List<Word>,
  lines: List<Line>,
  running_lines: List<RunningLine>,
  letter_height: F64,
  row_spacing: F64,
}

pub fn Document.new(old_table: Table) -> Document {
  words = old_table.words
  height = old_table.letter_height()
  has_commas = tables.has_thousands_commas(words, old_table.rows)
  var lines = List<Line>(), running_lines = List<RunningLine>()
  var above = figure_rows.RowsAbove {}
  for at, row in old_table.rows {
    ids = row.flat_map(cell => copy cell)
    page = words[ids.first() else continue].page
    middle = ids.sum(id => words[id].bounds.top + words[id].bounds.bottom) / F64(2 * ids.size)
    tokens = tokenize(words, ids, height)

    cells = rough_cells(tokens)
    allows_years = figure_rows.allows_years(words, cells, has_commas, above)
    has_figures = any_figure(tokens, token => words[token.words[0]].is_heading_year(allows_years))

    line = Line { page, middle, tokens, has_figures }
    if old_table.running_rows.has(at) {
      running_lines.push(RunningLine { line, lines_before: lines.size })
      continue
    }

    above.add(words, cells, has_figures)
    lines.push(line)
  }

  rough_rows = lines.map(line => rough_cells(line.tokens))
  pairings = carried.find(words, rough_rows, Set(), lines.map(line => line.has_figures))
  for at, pairing in pairings {
    if pairing is :in_pair { lines[at].kind = :carried_sum }
  }

  Document { words, row_spacing: row_spacing(lines), lines, running_lines, letter_height: height }
}

pub fn Document.leeway(self) -> Leeway { Leeway(@letter_height) }

// True of a line of text that ends in one amount, all one space apart. Leader dots are a gap, even
// if they touch the text, and so is a wide space after a $.
pub fn Document.ends_in_amount(self, line: Line) -> Bool {
  [.., before, last] = line.tokens else return false
  if before.kind is not :text or last.kind is not :amount | :bare_number { return false }
  ending = @words[before.words[before.words.size - 1]].text
  line.tokens[1..].all(token => token.follows_space)
    and not (ending.ends_with("..") or ending.ends_with("…"))
    and every at in 1..last.words.size {
      @words[last.words[at]].bounds.left - @words[last.words[at - 1]].bounds.right
        <= widest_space * @letter_height
    }
}

// The tokens `start..end` of a line.
pub data Stretch { start: Int, end: Int, extent: Extent }

pub fn Stretch.new(tokens: [Token], start: Int, end: Int) -> Stretch {
  Stretch { start, end, extent: tokens[start].extent.joined(tokens[end - 1].extent) }
}

// Returns the stretches between a line's wide gaps.
pub fn cut_at_gaps(tokens: [Token]) -> List<Stretch> {
  var stretches = List<Stretch>(), start = 0
  for end in 1..=tokens.size {
    if tokens.get(end)?.follows_space == true { continue }
    stretches.push(Stretch(tokens, start, end))
    start = end
  }

  stretches
}

// The columns aren't known yet, so these stand in for a line's cells. Unlike the old module's, they
// end after leader dots.
fn rough_cells(tokens: [Token]) -> Row {
  cut_at_gaps(tokens).map(stretch => {
    var cell = tables.Cell()
    for token in tokens[stretch.start..stretch.end] { cell.extend(token.words) }
    cell
  })
}

// Returns the usual distance between rows. Two lines of figures are sure to be two rows, so the
// other lines only count if those are never next to each other.
fn row_spacing(lines: [Line]) -> F64 {
  var between_figures = List<F64>(), between_any = List<F64>()
  for at in 1..lines.size {
    upper = lines[at - 1]
    lower = lines[at]
    if upper.page != lower.page { continue }
    between_any.push(lower.middle - upper.middle)
    if upper.has_figures and lower.has_figures { between_figures.push(lower.middle - upper.middle) }
  }

  median(between_figures) else median(between_any) else 0.0
}

fn token_kind(word: Word) -> TokenKind {
  match word.kind {
    :amount(_) => if figures.is_bare_number(word.text) { :bare_number } else { :amount }
    :other_figure => if word.is_sign { :dash } else { :other_figure }
    :currency_sign | :leader | :text => :text
  }
}

fn tokenize(words: [Word], ids: [Int], usual_height: F64) -> List<Token> {
  var tokens = List<Token>()
  for id in ids {
    word = words[id]
    extent = Extent { left: word.bounds.left, right: word.bounds.right }

    var follows_space = false
    if edit tokens.last() is some(last) {
      // A leader adds nothing to its token's extent, so that the gap that it fills is still seen.
      if word.kind is :leader {
        last.words.push(id)
        continue
      }

      height = max(usual_height, word.bounds.bottom - word.bounds.top)
      follows_space = extent.left - last.extent.right <= widest_space * height
      previous = words[last.words[last.words.size - 1]]
      is_opened = opens(previous, word)
      if is_opened or (follows_space and closes(previous, word)) {
        last.words.push(id)
        last.extent = last.extent.joined(extent)
        last.kind = signed_kind(words, last.words)
        if is_opened { last.lead = extent.left - last.extent.left }
        continue
      }
    }

    tokens.push(Token { words: [id], extent, kind: token_kind(word), follows_space })
  }

  tokens
}

// A sign goes with the figure after it, however far off that is. A $ and a ( may come together.
fn opens(sign: Word, next: Word) -> Bool {
  has_parenthesis = sign.text.trim() == "(" or next.text.trim() == "("
  figures.is_opening_sign(sign.text)
    and (next.kind.is_figure() or (has_parenthesis and figures.is_opening_sign(next.text)))
}

fn signed_kind(words: [Word], ids: [Int]) -> TokenKind {
  if amounts.cents_in(words, ids) is not none { return :amount }
  if not ids.any(id => words[id].kind.is_figure()) { return :text }
  if ids.all(id => words[id].is_sign) { :dash } else { :other_figure }
}

// The % in "2027 % Change" starts a heading of its own.
fn closes(figure: Word, sign: Word) -> Bool {
  figure.kind.is_figure()
    and (sign.text.trim() == ")" or (sign.text.trim() == "%" and not figures.is_year(figure.text)))
}

// An account number before the label, a number within it and a lone page number aren't figures.
fn any_figure(tokens: [Token], is_year: fn(Token) -> Bool) -> Bool {
  label_start = tokens.find_where(token => token.kind is :text) else 0
  tokens[label_start..].any(token => match token.kind {
    :text => false
    :amount => true
    :dash | :other_figure => not token.follows_space and not is_year(token)
    :bare_number => not token.follows_space and tokens.size > 1 and not is_year(token)
  })
}

// True of the 12 in "Article 12", which may end a label or be a figure that the label runs up to.
pub fn is_doubtful(tokens: [Token], at: Int) -> Bool {
  tokens[at].kind is :bare_number and tokens[at].follows_space and tokens[at - 1].kind is :text
}

// Returns the first token of the remark that ends a line. That's text which a wide gap sets apart
// from the label's figures, and it may have figures of its own.
pub fn Line.remark_start(self) -> Int? {
  start = try @tokens.find_last_where(token => not token.follows_space)
  label_start = try @tokens[..start].find_where(token => token.kind is :text)
  follows_figure = @tokens[label_start..start].any(token => token.kind is not :text)
  if follows_figure and @tokens[start].kind is :text { start } else { none }
}

// A figure, or a run of text with only spaces in it.
pub data Phrase { extent: Extent, is_figure: Bool, is_doubtful: Bool = false }

pub fn Line.phrases(self) -> List<Phrase> {
  var phrases = List<Phrase>()
  for at, token in @tokens {
    is_figure = token.kind is not :text
    if edit phrases.last() is some(last)
        and token.follows_space
        and not (is_figure or last.is_figure) {
      last.extent = last.extent.joined(token.extent)
    } else {
      phrases.push(Phrase {
        extent: token.extent,
        is_figure,
        is_doubtful: is_doubtful(@tokens, at),
      })
    }
  }

  phrases
}
