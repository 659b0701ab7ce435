// Lets a test draw a budget as text in a fixed-width font, and see a table as text.
import csv
import ./lines { Document }
import ./old_module
import ./search
import ./subtotals { Subtotal }
import ./tables { Table }
import ./words { Word }

// Returns the program's input for a picture. A letter is 6 wide and 10 high, and lines are 14
// apart. A line that's just "~" starts a new page, and one that ends in "^" is set closer to the
// last.
pub fn input_for(picture: Str) -> Text {
  var writer = csv.Writer.for_programs(','), page = 1, top = 0
  writer.write_row(["page", "x0", "top", "x1", "bottom", "text"])
  for line in picture.lines() {
    top += if line.ends_with("^") { 11 } else { 14 }
    if line == "~" {
      page += 1
      top = 0
      continue
    }

    var left = 0
    for word in line.trim_suffix("^").split(' ') {
      right = left + 6 * word.char_count()
      if not word.is_empty() {
        writer.write_row(["{page}", "{left}", "{top}", "{right}", "{top + 10}", word])
      }

      left = right + 6
    }
  }

  writer.take_text()
}

// Returns the input for a picture, with a column "subtotal" that says true for the marked words.
pub fn marked_input(picture: Str, is_marked: fn(Word) -> Bool, unmarked: Str = "") -> Text {
  lines = input_for(picture).lines().map(line => Text(line))
  var input = "{lines[0]},subtotal\n"
  for at, word in words_in(picture) {
    input.add("{lines[at + 1]},{if is_marked(word) { "true" } else { unmarked }}\n")
  }

  input
}

// A scanner turns a page. Some programs then set each column upright, and leave its lines sloping.
pub type Skew = turned | sheared

// Returns the input for a picture whose pages are each tilted by their own `degrees`, clockwise.
pub fn tilted_input(picture: Str, degrees: [F64], skew: Skew) -> Text {
  var writer = csv.Writer.for_programs(',')
  writer.write_row(["page", "x0", "top", "x1", "bottom", "text"])
  for word in words_in(picture) {
    words.Bounds { left, top, right, bottom } = word.bounds
    angle = degrees[word.page - 1].to_radians()
    (across, down) = ((left + right) / 2.0 - 306.0, (top + bottom) / 2.0 - 396.0)
    (dx, dy) = match skew {
      :turned => (
        across * (angle.cos() - 1.0) - down * angle.sin(),
        across * angle.sin() + down * (angle.cos() - 1.0),
      )
      :sheared => (0.0, left * angle.sin())
    }

    edges = [left + dx, top + dy, right + dx, bottom + dy].map(edge => edge.to_fixed(2))
    writer.write_row([Text("{word.page}")] + edges + [word.text])
  }

  writer.take_text()
}

pub fn words_in(picture: Str) -> List<Word> { words.read(input_for(picture)) }

// Returns the words, with those that say `text` moved.
pub fn moved(all_words: [Word], text: Str, right: F64, down: F64 = 0.0) -> List<Word> {
  all_words.map(word => if word.text == text { word.moved(right, down) } else { copy word })
}

// Puts the figures in place of the # that ends a line. They start after `width` letters, and a
// label that's longer takes up some of the spaces before them.
pub fn with_figures(lines: Str, width: Int, figures: Str) -> Text {
  lines.lines()
    .map(line => {
      label = line.strip_suffix("#") else return Text(line)
      "{label.pad_end(width)}{figures[max(label.size - width, 0)..]}"
    })
    .join("\n")
}

// Returns a line for each row, with a | between cells.
pub fn drawn(result: Table) -> Text { result.texts().map(row => row.join("|")).join("\n") }

// The opposite of `drawn`, for tests in which positions don't matter. "~" starts a new page.
pub fn table_of(drawing: Str) -> Table {
  var rows = List<tables.Row>(), count = 0
  for line in drawing.lines().filter(line => line != "~") {
    rows.push(line.split('|').map(cell => {
      ids = List.filled_by(cell.words().count(), at => count + at)
      count += ids.size
      ids
    }))
  }

  Table.checked(words_in(drawing.replace("|", " ")), rows) else panic("each word is there once")
}

// The same, where the words with these indexes are those of running lines.
pub fn table_with_running(drawing: Str, running_words: [Int]) -> Table {
  table_of(drawing).with_running_words(Set.of(running_words)) else panic("whole rows are running")
}

pub fn old_table_in(picture: Str) -> Table { old_module.old_table(words_in(picture)) }

pub fn document_in(picture: Str) -> Document { Document(old_table_in(picture)) }

pub fn new_table_for(all_words: [Word]) -> Table {
  search.rebuild(old_module.old_table(all_words)).new_table
}

pub fn rebuilt(picture: Str) -> Text { drawn(new_table_for(words_in(picture))) }

// Rebuilds some lines between others that are a row each, and returns just their own rows.
pub fn rebuilt_between(above: Str, lines: Str, below: Str = "") -> Text {
  rows = rebuilt([above, lines, below].filter(part => not part.is_empty()).join("\n")).lines()
  rows[row_count(above)..rows.size - row_count(below)].join("\n")
}

fn row_count(picture: Str) -> Size { picture.lines().count(line => line != "~") }

pub fn subtotals_in(made: Table) -> List<Subtotal> {
  subtotals.check(made.words, made.rows, made.running_rows)
}
