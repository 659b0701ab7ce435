import random
import ./pictures { moved, table_of, table_with_running }
import ./words { Bounds }

// Returns each item's sections, with a / between them.
fn sections_in(drawing: Str) -> List<Text> {
  made = table_of(drawing)
  entries = outline.of(made)
  names = name_totals(made, entries)
  List
    .filled_by(entries.size, row => row)
    .filter(row => entries[row].role is :item)
    .map(row => totals_over(entries, row).map(total => names[total]).join("/"))
}

fn name_for(label: Str) -> Text { sections_in("|Pay|1\n{label}|1")[0] }

test "a total's name is its label, less leader dots and a printed mark at either end" {
  label = each("Total Police", "Police Total", "SUB-TOTAL: Police ...", "Police Totals....")
  expect name_for("{each("", "50", "A-50")}|{label}") == "Police"
  expect name_for("|Share of the total levy") == "Share of the total levy"
  expect name_for("|Total Grand Lodge") == "Grand Lodge"
}

// The ways to word a total. Its mark goes at the #, and what it's the total of at the @.
const wordings: List<Text> = [
  "# @", "@ #", "# for @", "# of @", "# - @", "# – @", "@ - #", "@ — #", "@ -- #", "# - @ - #",
]

test "however a total is worded, it's named for its department" {
  kinds: List<Text> = ["Department", "Dept", "Division", "Fund", "Program", "Section"]
  names: List<Text> = [
    "Clerk",
    "General Fund",
    "Department of Health",
    "Fund for Roads",
    "Fire - Rescue",
  ]
  mark = each("Total", "Subtotal:")
  for wording in wordings {
    for subject in names + kinds + kinds.map(kind => "{kind}.") + [Text("")] {
      plain = wording.replace("#", mark).replace("@", subject)
      name = if names.has(subject) { subject } else { "Police" }
      expect sections_in("Police\nPay|1\n{plain} ....|1") == [name]
      expect sections_in("Police\nPay|1\n{plain}|1".upper_ascii()) == [name.upper_ascii()]
    }
  }
}

test "just one word goes with a mark, and only a dash if it comes first" {
  expect name_for("|Total for the Clerk") == "the Clerk"
  expect name_for("|Total - for Clerk") == "for Clerk"
  expect name_for("|Amount voted for Total") == "Amount voted for"
  expect name_for("|Total Forestry") == "Forestry"
  expect name_for("|Of which total pay -") == "Of which total pay -"
}

test "Grand Total stays whole" {
  label = each("Grand Total", "GRAND TOTAL", "grand totals:")
  expect name_for("|{label} ....") == label
}

test "a total with no name and no heading is named by its row" {
  expect name_for(each("|Total", "50|Subtotal: ....")) == "row 2"
  expect sections_in("Pay|1|1\n|1|{each("1", "1O")}") == ["row 2"]
}

test "if the input marks a figure, the label is the row's first text" {
  bounds = Bounds { left: 0.0, top: 0.0, right: 1.0, bottom: 1.0 }
  row = ["50", "Police", each("100", "1OO"), "Note"]
  marked = List.filled_by(4, at => Word(row[at], 1, bounds, is_mark: at == 2))
  expect own_name(marked, [[0], [1], [2], [3]], Leeway(letter_height: 1.0)) == "Police"
}

test "the innermost total goes with the last heading, whether or not it needs one" {
  expect sections_in("Ashby\nSafety\nPolice\nPay|1\nTotal|1\nTotal|1") == ["Safety/Police"]
  expect sections_in("Safety\nPolice\nPay|1\nTotal Patrol|1\nTotal|1") == ["Safety/Patrol"]
  expect sections_in("Police\nPay|1\nTotal|1\nTotal|1") == ["row 4/Police"]
}

test "a heading may be numbered, and rows that aren't headings are passed over" {
  expect sections_in("210|Police ....\nCode|Item|Cost\n||7\n51|Pay|1\n|Total|1") == ["Police"]
}

test "the headings above an earlier item or total aren't used" {
  earlier = each("Fees|5", "Total|0", "Total|5O")
  expect sections_in("Clerk\n{earlier}\nItem|Cost\nPay|1\nTotal|1").last() == "row 5"
}

test "a running line isn't a heading" {
  made = table_with_running("Police\nPage 7\nPay|1\nTotal|1", [1, 2])
  expect name_totals(made, outline.of(made)).values() == ["Police"]
}

test "dashes on the line of a mark or a number aren't a name either" {
  expect sections_in("Police\nPay|1\nTotal -------|1") == ["Police"]
  expect sections_in("210|-------\n|Pay|1\n|Total|1") == ["row 3"]
}

test "a heading that has a rival is passed over, whether or not the total needs a name" {
  items = "Police\nPay|1\nFire\nPay|2"
  expect sections_in("Safety\n{items}\nTotal|3") == ["Safety", "Safety"]
  expect sections_in("Ashby\nSafety\n{items}\nTotal Pay|3\nTotal|3") == ["Ashby/Pay", "Ashby/Pay"]
}

test "a heading starts after any number, even one in its own cell" {
  expect sections_in("9 Police\nPay|1\n  Fire\nPay|2\nTotal|3") == ["row 5", "row 5"]
  expect sections_in("Police\nPay|1\n9 Cars\nPay|2\nTotal|3") == ["Police", "Police"]
}

test "a rival may start half a letter's height further right, but no more" {
  (right, name) = each((-20.0, "row 5"), (5.0, "row 5"), (5.1, "Police"))
  drawn = table_of("Police\nPay|1\nFire\nPay|2\nTotal|3")
  made = Table.checked(moved(drawn.words, "Fire", right), drawn.rows)
    else panic("each word is there once")
  expect name_totals(made, outline.of(made)).values() == [name]
}

test "a heading above an item that the total doesn't cover is no rival" {
  expect sections_in("Police\nPay|1,000|1\nFire\nPay|2000|2,O00\nTotal|1,000|1") == ["Police", ""]
}

// A drawn budget's rows, and for each item, the headings that it's really under.
type Town { rows: List<Text> = [], true_headings: List<List<Text>> = [] }

// Adds a heading with two items, or with groups of its own, and maybe a bare total. Returns the
// sum. Each item is a different power of two, so no sum is a coincidence.
fn Town.add_group(edit self, edit rng: random.Rng, around: [Text], indent: Size) -> Int {
  headings = (copy around) + [Text("H{@rows.size}")]
  @rows.push("{" ".repeat(indent * around.size)}H{@rows.size}")
  var sum = 0
  for _ in 0..rng.between(1, 3) {
    if headings.size < 3 {
      sum += @add_group(edit rng, headings, indent)
    } else {
      amount = 1 << @true_headings.size
      @rows.push("Pay|${amount}")
      @true_headings.push(headings)
      sum += amount
    }
  }

  if rng.chance(0.5) { @rows.push("Total|${sum}") }
  sum
}

test "whichever groups have totals, no item is in a group that it isn't under" (seed: u64) {
  var rng = random.new(seed), town = Town {}
  _ = town.add_group(edit rng, [], indent: each(0, 2))
  for at, listed in sections_in(town.rows.join("\n")) {
    expect listed.split('/').all(name => name.is_empty() or town.true_headings[at].has(name))
  }
}

// A row of a budget in no particular order. A heading's name starts `indent` letters in.
data Drawn { pattern: Text, page: Int, indent: Size = 0 }

const heading_patterns: List<Text> = ["H@", "210|H@", "7|H@"]

const other_patterns: List<Text> = [
  "Pay|1", "Pay|2", "Pay|3", "Total|3", "Total|6", "Total T@|3", "Item|Cost",
]

fn Drawn.text(self, row: Int) -> Text {
  text = @pattern.replace("@", "{row}")
  if heading_patterns.has(@pattern) { text.pad_start(4 + @indent + "H{row}".size) } else { text }
}

// This is README.md's rule for which heading names a total, written out plainly.
fn modeled_names(rows: [Drawn], entries: [Entry]) -> Map<Int, Text> {
  all_rows = List.filled_by(rows.size, row => row)
  above = all_rows.map(item => {
    start = entries[..item].find_last_where(entry => entry.role is :item | :total) else -1
    all_rows[start + 1..item].filter(row => heading_patterns.has(rows[row].pattern)).reversed()
  })

  var names = Map<Int, Text>(), used = List.filled(rows.size, 0)
  for total in all_rows {
    items =
      all_rows.filter(row => entries[row].role is :item and totals_over(entries, row).has(total))
    first = items.first() else continue
    names[total] = "row {total + 1}"
    while above[first].get(used[first]) is some(heading) {
      used[first] += 1
      is_passed_over = items[1..].any(item => any at, rival in above[item] {
        rows[heading].page == rows[rival].page
          and rows[rival].page == rows[item].page
          and at + 1 >= used[first]
          and rows[rival].indent <= rows[heading].indent
      })

      if is_passed_over { continue }
      names[total] = "H{heading}"
      break
    }

    if rows[total].pattern.has('@') { names[total] = "T{total}" }
  }

  names
}

test "each total has the name that a plain model gives it" (seed: u64) {
  var rng = random.new(seed), rows = List<Drawn>(), drawing = "", page = 1
  for row in 0..60 {
    if rng.chance(0.1) {
      page += 1
      drawing.add("~\n")
    }

    patterns = if rng.chance(0.55) { heading_patterns[..] } else { other_patterns[..] }
    rows.push(Drawn { pattern: patterns[rng.below(patterns.size)], page, indent: rng.below(3) })
    drawing.add("{rows[row].text(row)}\n")
  }

  made = table_of(drawing)
  entries = outline.of(made)
  expect name_totals(made, entries) == modeled_names(rows, entries)
}

// Where a ruled line may be beside a label, and be in its cell.
type Ruling = plain | above | below

// Returns a label's words, and those of a ruled line that the search took for more of it.
fn ruled_cell(label: Str, ruling: Ruling, stroke: Str) -> Text {
  match ruling {
    :plain => label
    :above => "{stroke}\n{label}"
    :below => "{label}\n{stroke}"
  }
}

test "a ruled line that's wrapped into a label is no part of its name" (
  at_heading: Ruling,
  at_total: Ruling,
) {
  stroke = each("-----", "= = =", "-", "***")
  (label, name) = each(("Total", "Parks & Pools"), ("Total Parks & Rec", "Parks & Rec"))
  cells = [ruled_cell("Parks & Pools", at_heading, stroke), ruled_cell(label, at_total, stroke)]
  rows = table_of("{cells[0].replace("\n", " ")}\nPay|1\n{cells[1].replace("\n", " ")}|1").rows
  made = Table.checked(pictures.words_in("{cells[0]}\nPay 1\n{cells[1]} 1"), rows)
    else panic("each word is there once")
  expect name_totals(made, outline.of(made)).values() == [name]
}
