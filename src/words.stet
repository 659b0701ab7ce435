// The words of a budget and where they were printed.
import csv
import ./figures { Kind }

// A rectangle on a page, in any unit. `top` and `bottom` are measured down the page.
pub data Bounds { left: F64, top: F64, right: F64, bottom: F64 }

pub type Word {
  pub readonly text: Text,
  pub readonly page: Int,
  pub readonly bounds: Bounds,
  pub readonly kind: Kind,
}
  // A word counts for what its text says, and nothing else.
  claim @kind == figures.kind_of(@text)

pub fn Word.new(text: Str, page: Int, bounds: Bounds) -> Word {
  Word { text, page, bounds, kind: figures.kind_of(text) }
}

// The range keeps out infinities and NaN, and keeps sums of positions finite.
type Position = F64 where -1e9 <= it <= 1e9, "must be a number between -1e9 and 1e9"

// A row of the input. The names are those that pdfplumber gives to a word's parts.
data InputRow {
  page: Int = 1,
  x0: Position,
  top: Position,
  x1: Position,
  bottom: Position,
  text: Text,
} where x0 <= x1 and top <= bottom, "x0 must be at most x1, and top at most bottom"

InputRow is csv.Csv

// Reads a CSV file that has a row for each word, in any order.
pub fn read(input: Str) -> List<Word> {
  rows = csv.decode<InputRow>(input, ',', csv.RecordOptions { allow_missing: ["page"] })
  rows.map(row => {
    Word(row.text, row.page, Bounds {
      left: row.x0,
      top: row.top,
      right: row.x1,
      bottom: row.bottom,
    })
  })
}
