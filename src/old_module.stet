// Calls the old Python module, legacy/gap_table.py, through the glue in old_module.py.
import glue
import ./running
import ./tables { Row, Table }
import ./words { Bounds, Word }

// Python is told where each word is, but not what it says, so it can't change any text.
pub data WordBox { page: Int, bounds: Bounds }

pub port OldModule {
  // Returns a row for each line, in reading order. Its cells hold indexes into `boxes`.
  extract_table(boxes: [WordBox]) readonly -> List<List<List<Int>>> fails glue.LibraryError
}

pub data MisplacedWords {}

// Returns the table that the old module finds. Nothing is known of Python's answer until it's
// checked. `left_out` has the words of the pages that aren't picked. They only help to find the
// running lines, since a page's number would otherwise be added if that page were picked alone.
pub fn old_table(words: [Word], left_out: [Word] = []) -> Table {
  claim if succeeds { identical(result.words, words) }

  // Its running words are those of the running lines in the module's first answer.
  claim if succeeds {
    any running.find(lines, _) returned found {
      identical(lines.words, words) and are_words_of(result.running_words, lines.rows, found)
    }
  }

  first_answer = table_of_lines(words)

  // Each of the other pages is read by itself, as it may be set in another size.
  other_pages = left_out.group_by(word => word.page).map((_, page) => table_of_lines(page))
  running_rows = running.find(first_answer, other_pages)
  if running_rows.is_empty() { return first_answer }

  // The module measures gaps by the words' usual height, so it's asked again without these lines.
  running_lines = running_rows.map(row => copy first_answer.rows[row])
  running_ids = words_of(first_answer.rows, running_rows)
  other_ids = List.filled_by(words.size, id => id).filter(id => not running_ids.has(id))
  var rows = extract(words, other_ids) + running_lines
  rows.retain(row => row.any(cell => not cell.is_empty()))
  rows.sort_by(row => position(words, row))

  made = Table.checked(words, rows) else fail MisplacedWords {}
  made.with_running_words(running_ids) else panic("the running lines have rows of their own")
}

fn table_of_lines(words: [Word]) -> Table {
  rows = extract(words, List.filled_by(words.size, id => id))
  Table.checked(words, rows) else fail MisplacedWords {}
}

spec fn are_words_of(ids: Set<Int>, rows: [Row], chosen: Set<Int>) -> Bool {
  every id: Int {
    ids.has(id) == any at, row in rows { chosen.has(at) and row.any(cell => cell.has(id)) }
  }
}

fn words_of(rows: [Row], chosen: Set<Int>) -> Set<Int> {
  claim are_words_of(result, rows, chosen)

  var ids = Set<Int>()
  for at, row in rows {
    if not chosen.has(at) { continue }
    for cell in row { ids.extend(cell) }
  }

  ids
}

// Returns the rows that the module makes of just the words that `ids` names.
fn extract(words: [Word], ids: [Int]) -> List<Row> {
  boxes = ids.map(id => WordBox { page: words[id].page, bounds: words[id].bounds })
  var rows = OldModule.extract_table(boxes)
  for edit row in rows {
    for edit cell in row {
      for edit id in cell { id = ids.get(id) else fail MisplacedWords {} }
    }
  }

  rows
}

// Returns a row's page, and how far down it the row is.
fn position(words: [Word], row: Row) -> (Int, F64) {
  word = words[row.flat_map(cell => copy cell)[0]]
  (word.page, word.bounds.middle())
}
