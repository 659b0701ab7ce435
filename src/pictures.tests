// Lets a test draw a budget as text in a fixed-width font, and see a table as text.
import csv
import ./lines { Document }
import ./old_module
import ./search
import ./tables { Table }
import ./words

// Returns the program's input for a picture. A letter is 6 wide and 10 high, and lines are 14
// apart. A line that's just "~" starts a new page, and one that ends in "^" is set closer to the
// last.
pub fn input_for(picture: Str) -> Text {
  var writer = csv.Writer.for_programs(','), page = 1, top = 0
  writer.write_row(["page", "x0", "top", "x1", "bottom", "text"])
  for line in picture.lines() {
    top += if line.ends_with("^") { 11 } else { 14 }
    if line == "~" {
      page += 1
      top = 0
      continue
    }

    var left = 0
    for word in line.trim_suffix("^").split(' ') {
      right = left + 6 * word.char_count()
      if not word.is_empty() {
        writer.write_row(["{page}", "{left}", "{top}", "{right}", "{top + 10}", word])
      }

      left = right + 6
    }
  }

  writer.take_text()
}

// A scanner turns a page. Some programs then set each column upright, and leave its lines sloping.
pub type Skew = turned | sheared

// Returns the input for a picture whose pages are each tilted by their own `degrees`, clockwise.
pub fn tilted_input(picture: Str, degrees: [F64], skew: Skew) -> Text {
  var writer = csv.Writer.for_programs(',')
  writer.write_row(["page", "x0", "top", "x1", "bottom", "text"])
  for word in words_in(picture) {
    words.Bounds { left, top, right, bottom } = word.bounds
    angle = degrees[word.page - 1].to_radians()
    (across, down) = ((left + right) / 2.0 - 306.0, (top + bottom) / 2.0 - 396.0)
    (dx, dy) = match skew {
      :turned => (
        across * (angle.cos() - 1.0) - down * angle.sin(),
        across * angle.sin() + down * (angle.cos() - 1.0),
      )
      :sheared => (0.0, left * angle.sin())
    }

    edges = [left + dx, top + dy, right + dx, bottom + dy].map(edge => edge.to_fixed(2))
    writer.write_row([Text("{word.page}")] + edges + [word.text])
  }

  writer.take_text()
}

pub fn words_in(picture: Str) -> List<words.Word> { words.read(input_for(picture)) }

// Returns a line for each row, with a | between cells.
pub fn drawn(result: Table) -> Text { result.texts().map(row => row.join("|")).join("\n") }

// The opposite of `drawn`, for tests in which positions don't matter. "~" starts a new page.
pub fn table_of(drawing: Str) -> Table {
  var rows = List<tables.Row>(), count = 0
  for line in drawing.lines().filter(line => line != "~") {
    rows.push(line.split('|').map(cell => {
      ids = List.filled_by(cell.words().count(), at => count + at)
      count += ids.size
      ids
    }))
  }

  Table.checked(words_in(drawing.replace("|", " ")), rows) else panic("each word is there once")
}

pub fn document_in(picture: Str) -> Document { Document(old_module.old_table(words_in(picture))) }

pub fn rebuilt(picture: Str) -> Text {
  drawn(search.rebuild(old_module.old_table(words_in(picture))).new_table)
}
