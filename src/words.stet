// The words of a budget and where they were printed.
import csv
import ./figures { Kind }
import ./pages { Pick }

// A rectangle on a page, in any unit. `top` and `bottom` are measured down the page.
pub data Bounds { left: F64, top: F64, right: F64, bottom: F64 }

pub fn Bounds.middle(self) -> F64 { (@top + @bottom) / 2.0 }

pub fn Bounds.center(self) -> F64 { (@left + @right) / 2.0 }

pub type Word {
  pub readonly text: Text,
  pub readonly page: Int,
  pub readonly bounds: Bounds,
  pub readonly kind: Kind,
  pub readonly is_sign: Bool,  // whether it's only signs, such as -$
  pub readonly is_mark: Bool,  // whether it marks its row as one of subtotals
  pub readonly is_marked_by_input: Bool = false,
}
  // A word counts for what its text says, and nothing else.
  claim @kind == figures.kind_of(@text) and @is_sign == figures.is_sign(@text)

pub fn Word.new(text: Str, page: Int, bounds: Bounds, is_mark: Bool = false) -> Word {
  claim result.text == text

  Word { text, page, bounds, kind: figures.kind_of(text), is_sign: figures.is_sign(text), is_mark }
}

pub fn Word.moved(self, right: F64, down: F64) -> Word {
  bounds = Bounds {
    left: @bounds.left + right,
    top: @bounds.top + down,
    right: @bounds.right + right,
    bottom: @bounds.bottom + down,
  }

  Word { ..self, bounds }
}

// 2026-27 is always part of a heading, but a bare 2027 may be an amount.
pub fn Word.is_heading_year(self, allows_bare: Bool) -> Bool {
  (allows_bare and figures.is_year(@text)) or figures.is_fiscal_year(@text)
}

// The range keeps out infinities and NaN, and keeps sums of positions finite.
type Position = F64 where -1e9 <= it <= 1e9, "must be a number between -1e9 and 1e9"

// A row of the input. The names are those that pdfplumber gives to a word's parts.
data InputRow {
  page: Int = 1,
  x0: Position,
  top: Position,
  x1: Position,
  bottom: Position,
  text: Text,
  subtotal: Bool?,
} where x0 <= x1 and top <= bottom, "x0 must be at most x1, and top at most bottom"

InputRow is csv.Csv

const optional_columns: [Str] = ["page", "subtotal"]

pub data MisnamedColumn { found: Text, wanted: Text }

MisnamedColumn is Shown {
  fn text(self) -> Text { "rename the column \"{@found}\" to \"{@wanted}\"" }
}

// If such a column were ignored like any other, the pages or the marks would be lost unnoticed.
fn refuse_misnamed(names: [Text], wanted: Str) {
  if names.has(wanted) { return }
  found = names.first_where(name => name.lower_ascii().contains(wanted)) else return
  fail MisnamedColumn { found, wanted }
}

const printed_marks: List<Text> = [
  "total", "totals", "subtotal", "subtotals", "sub-total", "sub-totals",
]

pub fn is_printed_mark(text: Str) -> Bool {
  printed_marks.has(figures.without_ending(text.trim(), ":*").lower_ascii())
}

// Reads a CSV file that has a row for each word, in any order. If its column "subtotal" marks no
// word on a picked page, the words that say "Total" are the marks. Every page's words are returned.
pub fn read(input: Str, pick: Pick = pages.every_page) -> List<Word> {
  claim if succeeds {
    any csv.decode<InputRow>(source) returned decoded {
      source == input
        and result.size == decoded.size
        and every at, row in decoded { is_word_of(result[at], row, decoded, pick) }
    }
  }

  names = csv.named_reader(input, ',').names
  for wanted in optional_columns { refuse_misnamed(names, wanted) }

  rows = csv.decode<InputRow>(input, ',', csv.RecordOptions { allow_missing: optional_columns })
  has_own_marks = rows.any(row => row.subtotal == true and pick.has(row.page))
  rows.map(row => {
    bounds = Bounds { left: row.x0, top: row.top, right: row.x1, bottom: row.bottom }
    is_mark = if has_own_marks { row.subtotal == true } else { is_printed_mark(row.text) }
    Word { ..Word(row.text, row.page, bounds, is_mark), is_marked_by_input: row.subtotal == true }
  })
}

spec fn is_word_of(word: Word, row: InputRow, all_rows: [InputRow], pick: Pick) -> Bool {
  has_own_marks = any other in all_rows { other.subtotal == true and pick.has(other.page) }
  is_marked = if has_own_marks { row.subtotal == true } else { is_printed_mark(row.text) }
  word.text == row.text
    and word.page == row.page
    and identical(word.bounds, Bounds {
      left: row.x0,
      top: row.top,
      right: row.x1,
      bottom: row.bottom,
    })
    and word.is_mark == is_marked
    and word.is_marked_by_input == (row.subtotal == true)
}
