import ./pictures { drawn, marked_input, new_table_for, rebuilt, rebuilt_between, with_figures }
import ./words

// The ways to print an item. Its figures go at the #.
table Item      | lines: Str {
  plain         | "  Fuel#"
  full_line     | "  Snow and Ice Removal on Town#\n  Roads"
  runs_on       | "  Dues, fees and#\n  Subscriptions"
  set_close     | "  Vehicle#\n  Repairs^"
  figures_below | "  Radios\n#"
  no_figures    | "  Grants"
  ends_midway   | "  Grants for"
}

type Items = List<Item> where it.size <= 3
data Department { items: Items, has_heading: Bool }
type Departments = List<Department> where 1 <= it.size <= 4
type YearCount = Int where 1 <= it <= 3
data Budget { departments: Departments, years: YearCount }

fn Budget.lines(self, pattern: Str, amount: Int) -> Text {
  figures = List.filled_by(@years, year => (amount * (year + 1)).with_commas().pad_start(14))
  with_figures(pattern, 26, figures.join(""))
}

// Each item is a different power of two, so no sum is a coincidence.
fn Budget.picture(self, total_label: Str) -> Text {
  var lines = List<Text>(), amount = 100, grand_total = 0
  for department in @departments {
    if department.has_heading { lines.push("POLICE:") }
    var sum = 0
    for item in [Item.plain] + department.items {
      lines.push(@lines(item.lines, amount))
      if item.lines.has('#') {
        sum += amount
        amount *= 2
      }
    }

    lines.push(@lines("{total_label}#", sum))
    grand_total += sum
  }

  (lines + [Text("  Reserve"), @lines("{total_label}#", grand_total)]).join("\n")
}

test "whatever is above totals, the table is the same whether or not they have labels" (
  budget: Budget,
) {
  expect rebuilt(budget.picture(total_label: ""))
    == rebuilt(budget.picture("Total")).replace("Total", "")
}

// Returns the rows that some lines make below two items, which add up to 3,000.
fn rows_below(lines: Str) -> Text {
  rebuilt_between("Pay                       1,000\nGas                       2,000", lines)
}

const their_sum = "                          3,000"

test "figures that don't add up still take the line above for their label" {
  expect rows_below("Radios\n                          3,001") == "Radios|3,001"
}

test "a total's own label still joins the figures below it, even if it wraps" {
  label = each("Total Fire", "Fire Total", "Total Fire and\nRescue", "Total\nFire Department")
  expect rows_below("{label}\n{their_sum}") == "{label.replace("\n", " ")}|3,000"
}

test "a total with no label doesn't take the line below it" {
  expect rows_below("Grants\n{their_sum}\n{each("Library^", "Total Wages")}")
    .starts_with("Grants|\n|3,000\n")
}

test "figures with no label take the line above, even if they add up, once the input marks a word" {
  picture = "Pay       1,000\nGas       2,000\nGrants\n          3,000\nAll       6,000"
  input = marked_input(picture, word => word.text == "All", unmarked: "false")
  expect drawn(new_table_for(words.read(input))) == "Pay|1,000\nGas|2,000\nGrants|3,000\nAll|6,000"
}

test "the labels don't lose their column to part a total with no label from the line above" {
  expect rebuilt("""
    Fuel                          100   200
    Snow and Ice Removal on Town  200   400
    Roads
                                  300   600
    Reserve
                                  300   600
    """)
    == "Fuel|100|200\nSnow and Ice Removal on Town Roads|200|400\n|300|600\nReserve||\n|300|600"
}

test "a remark that says total isn't the label of the figures below it" {
  expect rebuilt("""
    Pay                 1,000   New contract
    Gas                 2,000   Prices rose
    Grants                      None in total
                        3,000
    """)
    .ends_with("Grants||None in total\n|3,000|")
}

// A line that ends in an amount, one space after its text. The amount ends at the letter `end`.
type End = Int where 32 <= it <= 64
data Sentence { end: End, above_item: ItemNumber }
type ItemNumber = Int where 0 <= it <= 3
type Sentences = List<Sentence> where it.size <= 3
data Noted { notes: Sentences, has_long_item: Bool, has_total_label: Bool }
type NotedDepartments = List<Noted> where 1 <= it.size <= 3

fn ending_in(amount: Str, end: Int) -> Text {
  "  {"Includes grants".pad_end(end - amount.size - 3, 's')} {amount}"
}

// Returns the lines of a budget with two columns of figures, each with its true row. Each amount is
// a different power of two, so no sum is a coincidence.
fn noted_budget(departments: [Noted]) -> List<(Text, Text)> {
  var lines = List<(Text, Text)>(), amount = 1000
  for department in departments {
    lines.push(("POLICE:", "POLICE:||"))
    var first = 0, second = 0
    for item in 0..=3 {
      for note in department.notes.filter(each => each.above_item == item) {
        line = ending_in("${amount.with_commas()}", note.end)
        lines.push((line, "{line.trim()}||"))
        amount *= 2
      }

      printed = amount.with_commas()
      if item == 1 and department.has_long_item {
        label = "Dispatch".pad_end(51 - printed.size, 'h')
        lines.push(("  {label} {printed}", "{label}||{printed}"))
        second += amount
      } else if item < 3 {
        lines.push(
          ("{"  Fuel".pad_end(26)}{printed.pad_start(14).repeat(2)}", "Fuel|{printed}|{printed}")
        )
        first += amount
        second += amount
      }

      amount *= 2
    }

    label = if department.has_total_label { "Total" } else { "" }
    lines.push(
      (
        "{label.pad_end(26)}{first.with_commas().pad_start(14)}{second.with_commas().pad_start(14)}",
        "{label}|{first.with_commas()}|{second.with_commas()}",
      )
    )
  }

  lines
}

test "wherever notes end, they keep their amounts, and items keep theirs in their columns" (
  departments: NotedDepartments,
) {
  lines = noted_budget(departments)
  expect rebuilt(lines.map(line => line.0).join("\n")) == lines.map(line => line.1).join("\n")
}

// Returns the rows that some lines make between two items, which add up to 3,000 and 30,000.
fn rows_between(lines: Str, total: Str = "3,000     30,000") -> Text {
  rebuilt_between(
    "Pay                       1,000     10,000",
    lines,
    "Gas                       2,000     20,000\nTotal                     {total}",
  )
}

test "a note's amount may be bare, negative or have its sign apart" {
  note = each(
    "Includes state grants of up 300",
    "Includes a state cut of (1,300)",
    "Includes state grants of $ 1,300",
  )
  expect rows_between(note) == "{note}||"
}

const grants_note = "Includes state grants of $1,300"
const as_item = "Includes state grants of|$1,300|"

test "a line's last amount is added if the total needs it, or is wrong without it in any column" {
  expect rows_between(
    grants_note,
    total: each("4,300     30,000", "3,001     30,000", "3,000     30,001"),
  ) == as_item
}

test "a total's blank only settles a note if nothing else is in that column" {
  expect rows_between(grants_note, total: "          30,000") == as_item
  blank = each(" ", "-")
  expect rebuilt("""
    Pay                       1,000     10,000
    Total                     1,000     10,000
    Books                                7,000
    {grants_note}
    Total                         {blank}      7,000
    """)
      .lines()[3]
    == "{grants_note}||"
}

test "a line with a gap, leader dots, a 0 or two amounts is an item, whatever the total" {
  (line, row) = each(
    ("Includes state grants     1,300", "Includes state grants|1,300|"),
    ("Includes state grants.... 1,300", "Includes state grants....|1,300|"),
    ("Includes state grants $   1,300", "Includes state grants|$ 1,300|"),
    ("Includes state grants of say $0", "Includes state grants of say|$0|"),
    ("Includes state grants of $1,300 $1,400,000", "Includes state grants of|$1,300|$1,400,000"),
  )
  expect rows_between(line) == row
}

test "a misprinted subtotal isn't hidden as a note" {
  expect rows_between("Total Salaries and Wages $1,300") == "Total Salaries and Wages|$1,300|"
}

test "a note is a row of its own, unless the wording runs on" {
  expect rows_between("Winter Highway Plowing\n{grants_note}\nPending^")
    == "Winter Highway Plowing||\n{grants_note}||\nPending||"
  expect rows_between("Paid by the town, and\n{grants_note}\nfor radios")
    == "Paid by the town, and {grants_note} for radios||"
}

test "of a note and an item with the same amount, the one that reads like a note is left out" {
  (item, item_row) = ("Regional Dispatch Charges 1,300", "Regional Dispatch Charges|1,300|")
  total = "4,300     30,000"
  expect rows_between("{grants_note}\n{item}", total) == "{grants_note}||\n{item_row}"
  expect rows_between("{item}\n{grants_note}", total) == "{item_row}\n{grants_note}||"
}

test "a total may have more notes than could be tried in every choice" {
  many =
    List.filled_by(40, at => "Includes state grants of ${(1000 + at * at * 5 + at).with_commas()}")
  expect rows_between(many.join("\n")) == many.map(each => "{each}||").join("\n")
}

test "a note and the line above a total with no label are settled together" {
  expect rows_below("{grants_note}\nGrants\n{their_sum}") == "{grants_note}|\nGrants|\n|3,000"
}

test "a note's comma doesn't turn an item into a year, in a budget that prints none" {
  expect rebuilt("""
    Pay                        4000
    {grants_note}
    Gas                        2000
    Total                      6000
    """)
    == "Pay|4000\n{grants_note}|\nGas|2000\nTotal|6000"
}

test "a note at the top of a section isn't hidden from its total by the note below it" {
  sentences: Sentences = [Sentence { end: 32, above_item: 0 }, Sentence { end: 36, above_item: 0 }]
  lines = noted_budget([
    Noted { notes: sentences, has_long_item: false, has_total_label: each(false, true) },
  ])
  expect rebuilt(lines.map(line => line.0).join("\n")) == lines.map(line => line.1).join("\n")
}
