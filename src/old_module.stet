// Calls the old Python module, legacy/gap_table.py, through the glue in old_module.py.
import glue
import ./running
import ./tables { Table }
import ./words { Bounds, Word }

// Python is told where each word is, but not what it says, so it can't change any text.
pub data Place { page: Int, bounds: Bounds }

pub port OldModule {
  // Returns a row for each line, in reading order. Its cells hold indexes into `places`.
  extract_table(places: [Place]) readonly -> List<List<List<Int>>> fails glue.LibraryError
}

pub data MisplacedWords {}

// Returns the table that the old module finds. Nothing is known of Python's answer until it's
// checked.
pub fn old_table(words: [Word]) -> Table {
  claim if succeeds { identical(result.words, words) }

  rows = OldModule.extract_table(words.map(word => Place { page: word.page, bounds: word.bounds }))
  var made = Table.checked(words, rows) else fail MisplacedWords {}
  made.running_rows = running.find(made)
  made
}
