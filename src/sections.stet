// Names the totals that cover each item.
import ./amounts { has_text }
import ./cleaning
import ./figures { has_letter_or_digit, is_dash }
import ./geometry { Leeway }
import ./outline { Entry }
import ./row_parts
import ./tables { Row, Table }
import ./unread
import ./words { Word, is_printed_mark }

// A heading above an item. `count` is 1 for the last of them, and `left` is where its name starts.
type Heading { name: Text, item: Int, count: Int, page: Int, left: F64 }

// `above` has each item's headings, from the last upward. Other rows have none.
type Headings { kept: read Table, entries: [Entry], above: List<List<Heading>>, leeway: Leeway }

// Returns the name of each total that has an item under it, by the total's row.
pub fn name_totals(kept: Table, entries: [Entry]) -> Map<Int, Text> {
  // No name is blank, or just a ruled line.
  claim every total, name in result { has_letter_or_digit(name) or name == "row {total + 1}" }

  headings = Headings(kept, entries)
  var names = Map<Int, Text>()
  for total, heading in headings.by_total() {
    own = own_name(kept.words, kept.rows[total], headings.leeway)
    names[total] = if has_letter_or_digit(own) {
      own
    } else if heading is some(found) and has_letter_or_digit(found.name) {
      found.name
    } else {
      "row {total + 1}"
    }
  }

  names
}

fn Headings.new(kept: Table, entries: [Entry]) -> Headings {
  leeway = Leeway(kept.letter_height())
  var above = List.filled(entries.size, List<Heading>())
  var rows = List<Int>()  // those of the headings since the last item or total
  for row, entry in entries {
    if entry.role is :heading | :numbered_heading { rows.push(row) }
    if entry.role is :item {
      above[row] = List.filled_by(rows.size, at => {
        cells = kept.rows[rows[rows.size - 1 - at]]
        Heading(kept.words, cells, leeway, item: row, count: at + 1)
      })
    }

    if entry.role is :item | :total { rows.clear() }
  }

  Headings { kept, entries, above, leeway }
}

fn Heading.new(words: [Word], row: Row, leeway: Leeway, item: Int, count: Int) -> Heading {
  cell = row.first_where(each => has_text(words, each)) else panic("a heading has text")
  label = without_ruled_lines(words, cell, leeway)

  // A number may share the name's cell.
  start = words[label.first_where(id => words[id].kind is :text) else cell[0]]
  name = cleaning.without_leaders(words, label)
  Heading { name, item, count, page: start.page, left: start.bounds.left }
}

// Returns the heading, if any, that goes with each total that has an item under it.
fn Headings.by_total(self) -> Map<Int, Heading?> {
  claim every total, found in result {
    if found is some(heading) { not @has_rival(heading, total) }
  }

  var matched = Map<Int, Heading?>()
  for row, entry in @entries {
    if entry.role is not :item { continue }

    // The totals that aren't matched yet start at this item. Each uses up a heading, needed or not.
    var next = entry.covered_by, unused = @above[row][..]
    while next is some(total) and not matched.has(total) {
      while unused.first() is some(heading) and @has_rival(heading, total) { unused = unused[1..] }
      matched[total] = unused.first()
      if not unused.is_empty() { unused = unused[1..] }
      next = @entries[total].covered_by
    }
  }

  matched
}

// A rival shows that the heading is over just a part of the total. One on another page doesn't,
// since a page may repeat its department's heading, and have another margin.
fn Headings.has_rival(self, heading: Heading, total: Int) -> Bool {
  any item in heading.item + 1..total {
    @above[item].any(rival => {
      rival.page == heading.page
        and rival.count >= heading.count
        and not @leeway.is_right_of(rival.left, heading.left)
    })
      and row_parts.page_of(@kept.words, @kept.rows[item]) == heading.page
      and totals_over(@entries, item).has(total)
  }
}

// Returns the rows of the totals that cover a row, directly or through others, outermost first.
pub fn totals_over(entries: [Entry], row: Int) -> List<Int> {
  var totals = List<Int>(), next = entries[row].covered_by
  while next is some(total) {
    totals.push(total)
    next = entries[total].covered_by
  }

  totals.reversed()
}

// The search may take a ruled line for more of a wrapped label. This keeps just the printed lines
// that have a letter or a digit.
fn without_ruled_lines(words: [Word], cell: [Int], leeway: Leeway) -> List<Int> {
  worded = cell.filter(id => has_letter_or_digit(words[id].text))
  cell.filter(id => {
    middle = words[id].bounds.middle()
    worded.any(other => leeway.is_same(words[other].bounds.middle(), middle))
  })
}

// Each of these could be said of any section.
const generic_names: List<Text> = ["department", "dept", "division", "fund", "program", "section"]

// It's empty if a total has no label, or one that only says "Total" or "Department Total".
fn own_name(words: [Word], row: Row, leeway: Leeway) -> Text {
  column = label_column(words, row) else return ""
  label = cleaning.without_leaders(words, without_ruled_lines(words, row[column], leeway))
  var name = label.words().list()
  if is_grand_total(name) { return name.join(" ") }
  if name.last() is some(last) and is_printed_mark(last) {
    _ = name.pop()
    if name.last() is some(before) and is_dash(before) { _ = name.pop() }
  }

  if name.first() is some(first) and is_printed_mark(first) {
    _ = name.remove(0)
    if name.first() is some(after) and links_to_mark(after) { _ = name.remove(0) }
  }

  left = name.join(" ")
  if generic_names.has(left.trim_suffix(".").lower_ascii()) { "" } else { left }
}

fn links_to_mark(next: Str) -> Bool { is_dash(next) or next.lower_ascii() is "for" | "of" }

// The label is in the mark's column. If the input marks a figure, it's the row's first text.
fn label_column(words: [Word], row: Row) -> Int? {
  mark = try row_parts.mark_column(words, row)
  is_figure = not has_text(words, row[mark]) or unread.is_misread(words, row[mark])
  if is_figure { row_parts.first_text(words, row) } else { mark }
}

fn is_grand_total(label: [Str]) -> Bool {
  [first, second] = label else return false
  first.lower_ascii() == "grand" and second.lower_ascii().starts_with("total")
}
