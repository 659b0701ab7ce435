// A table of words. Its cells hold indexes and not text, so whatever arranges them can't alter a
// word.
import csv
import ./amounts
import ./geometry { median }
import ./words { Word }

// The indexes of a cell's words, in reading order.
pub type Cell = List<Int>

// A row may stop short of the last column.
pub type Row = List<Cell>

pub type Table {
  pub readonly words: List<Word>,
  pub readonly rows: List<Row>,
  pub readonly running_words: Set<Int> = Set(),  // those of the running headers and footers
  pub readonly running_rows: Set<Int> = Set(),
}
  claim has_each_word_once(placed_words(@rows), @words.size)

  // The rows that are left out of the sums hold all the running words, and no others.
  claim every at, row in @rows {
    every cell in row {
      every id in cell { @running_rows.has(at) == @running_words.has(id) }
    }
  }

fn placed_words(rows: [Row]) -> List<Int> {
  claim every id: Int {
    result.count(each => each == id)
      == rows.sum(row => row.sum(cell => cell.count(each => each == id)))
  }

  rows.flat_map(row => row.flat_map(cell => copy cell))
}

spec fn has_each_word_once(placed: [Int], word_count: Int) -> Bool {
  (every id in placed { 0 <= id < word_count })
    and every id in 0..word_count { placed.count(each => each == id) == 1 }
}

// Returns none if the rows lose a word, repeat one or name one that doesn't exist.
pub fn Table.checked(words: [Word], rows: [Row]) -> Table? {
  claim (result is not none) == has_each_word_once(placed_words(rows), words.size)
  claim if result is some(made) { identical(made.words, words) and made.rows == rows }
  claim if result is some(made) {
    made.running_words.is_empty() and made.running_rows.is_empty()
  }

  if not is_each_once(placed_words(rows), words.size) { return none }
  Table { words, rows }
}

fn is_each_once(placed: [Int], word_count: Size) -> Bool {
  claim result == has_each_word_once(placed, word_count)

  var counts = List.filled(word_count, 0)
  for at, id in placed {
    invariant every word in 0..word_count {
      counts[word] == placed[..at].count(each => each == word)
    }

    if not 0 <= id < word_count { return false }
    counts[id] += 1
  }

  counts.all(count => count == 1)
}

// Returns none if a row has both running words and others.
pub fn Table.with_running_words(take self, running_words: Set<Int>) -> Table? {
  claim (result is none) == @rows.any(row => is_mixed(row, running_words))
  claim if result is some(made) {
    identical(made.words, @words)
      and made.rows == @rows
      and identical(made.running_words, running_words)
  }

  var running_rows = Set<Int>()
  for at, row in @rows {
    if not row.any(cell => cell.any(id => running_words.has(id))) { continue }
    if not row.all(cell => cell.all(id => running_words.has(id))) { return none }
    running_rows.add(at)
  }

  Table { ..self, running_words, running_rows }
}

spec fn is_mixed(row: Row, ids: Set<Int>) -> Bool {
  row.any(cell => cell.any(id => ids.has(id))) and row.any(cell => cell.any(id => not ids.has(id)))
}

// Every distance is judged against this, so the input's unit doesn't matter. Running lines have no
// say in it, since they're often set in another size.
pub fn Table.letter_height(self) -> F64 {
  var heights = List<F64>()
  for at, row in @rows {
    if @running_rows.has(at) { continue }
    for cell in row {
      for id in cell {
        heights.push(@words[id].bounds.bottom - @words[id].bounds.top)
      }
    }
  }

  median(heights) else 0.0
}

pub fn column_count(rows: [Row]) -> Size { rows.map(row => row.size).max() else 0 }

// Only a row's figures count, since a title, a note or a remark may print amounts in another way.
pub fn has_thousands_commas(words: [Word], rows: [Row]) -> Bool {
  rows.any(
    row => row.count(cell => not cell.is_empty()) > 1 and row.any(cell => {
      cell.any(id => words[id].kind is :amount(_) and words[id].text.has(','))
        and holds_only_figures(words, cell)
    })
  )
}

// The old module may leave several figures in one cell.
fn holds_only_figures(words: [Word], cell: [Int]) -> Bool {
  if amounts.lone_word(words, cell) is none { return not amounts.has_text(words, cell) }
  amounts.cents_in(words, cell) is not none
}

pub fn text_of(words: [Word], cell: [Int]) -> Text { cell.map(id => words[id].text).join(" ") }

// Returns the text of every cell, with short rows filled out by blanks.
pub fn Table.texts(self) -> List<List<Text>> {
  claim result.size == @rows.size
  claim every at, row in @rows {
    result[at].size >= row.size and every column, text in result[at] {
      text == if column < row.size { row[column].map(id => @words[id].text).join(" ") } else { "" }
    }
  }

  width = column_count(@rows)
  @rows.map(row => row.map(cell => text_of(@words, cell)) + List.filled(width - row.size, Text("")))
}

pub fn Table.to_csv(self) -> Text {
  claim result == csv_lines(@texts())

  csv_text(@texts())
}

pub fn csv_text(texts: [List<Text>]) -> Text {
  claim result == csv_lines(texts)

  // The writer for people would put a ' before some words, which changes their text.
  var writer = csv.Writer.for_programs(',', line_ending: :lf)
  for at, row in texts {
    invariant writer.pending_text() == csv_lines(texts[..at])

    writer.write_row(row)
  }

  writer.take_text()
}

// The csv library proves that such a line reads back as the same cells.
spec fn csv_lines(rows: [List<Text>]) -> [u8] {
  rows.flat_map(row => csv.format_row(row, row.size, ',') + ['\n'])
}
