// Reads a cell as an amount. Signs that are printed apart count as they would if they touched.
import ./figures
import ./words { Word }

// A cell's words, leaving aside leader dots and signs.
pub spec fn main_words(words: [Word], cell: [Int]) -> [Int] {
  cell.filter(id => words.get(id) is some(word) and word.kind is not :leader and not word.is_sign)
}

pub fn lone_word(words: [Word], cell: [Int]) -> Int? {
  claim result == if main_words(words, cell) is [only] { some(only) } else { none }

  var found: Int? = none
  for id in cell {
    if words[id].kind is :leader or words[id].is_sign { continue }
    if found is not none { return none }
    found = id
  }

  found
}

// Returns a cell's text without its spaces and leader dots.
pub fn run_together(words: [Word], cell: [Int]) -> Text {
  var text = ""
  for id in cell {
    if words[id].kind is not :leader { text.add(words[id].text.trim()) }
  }

  text
}

fn has_signs(words: [Word], cell: [Int]) -> Bool { cell.any(id => words[id].is_sign) }

// A lone $ before digits changes nothing, and it's too common to read the figure again for.
fn may_change_value(words: [Word], cell: [Int]) -> Bool {
  match cell {
    [_] => false
    [sign, figure] if words[sign].kind is :currency_sign =>
      words[figure].text.get(0) is not some('0'..='9')
    else => has_signs(words, cell)
  }
}

pub fn cents_in(words: [Word], cell: [Int]) -> Int? {
  // It's only ever what the cell's text says, so nothing is guessed at.
  claim if main_words(words, cell) is [only] {
    text = if may_change_value(words, cell) { run_together(words, cell) } else { words[only].text }
    result == figures.kind_of(text).cents()
  } else {
    result is none
  }

  figure = try lone_word(words, cell)
  if not may_change_value(words, cell) { return words[figure].kind.cents() }
  figures.kind_of(run_together(words, cell)).cents()
}

// True of the amount 2027, but not of $ 2027.
pub fn could_be_year(words: [Word], amount: [Int]) -> Bool {
  amount.all(id => words[id].kind is :leader or figures.is_year(words[id].text))
}

// The ( of "( 400)" isn't text, though it would be by itself.
pub fn has_text(words: [Word], cell: [Int]) -> Bool {
  cell.any(id => words[id].kind is :text)
    and not (has_signs(words, cell) and figures.kind_of(run_together(words, cell)).is_figure())
}

pub fn has_letter_or_digit(words: [Word], cell: [Int]) -> Bool {
  cell.any(id => figures.has_letter_or_digit(words[id].text))
}
