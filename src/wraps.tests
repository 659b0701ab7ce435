import ./pictures { drawn, moved, new_table_for, rebuilt, rebuilt_between, with_figures, words_in }
import ./words { Word }

const plain_rows = """
  Pay                        10
  Gas                        10
  Oil                        10
  """

fn rows_for(lines: Str) -> Text { rebuilt_between(plain_rows, lines) }

test "a wrapped label joins its figures, whether they're on its first line or its last" {
  expect rows_for("Snow and\nIce                        20") == "Snow and Ice|20"
  expect rows_for("Snow                       20\nremoval") == "Snow removal|20"
  expect rows_for("Snow                       20\nRemoval^") == "Snow Removal|20"
  expect rows_for("Winter Highway Plowing\n  Contract                 20")
    == "Winter Highway Plowing Contract|20"
}

test "figures may be between the lines of their label" {
  expect rows_for("Snow\n                           20^\nRemoval^") == "Snow Removal|20"
}

test "a section's heading is a row of its own" {
  heading = each("Fire", "FIRE AND RESCUE SERVICES", "Fire and Rescue Services:")
  expect rows_for("{heading}\nHose                       20") == "{heading}|\nHose|20"
}

test "a line between two rows of figures joins just the likelier one" {
  expect rows_for("Snow                       20\nplows and^\nTrucks                     30")
    == "Snow plows and|20\nTrucks|30"
  expect rows_for("Snow                       20\nPlows and^\ntrucks                     30")
    == "Snow|20\nPlows and trucks|30"
}

test "a row doesn't wrap over a blank line or on to another page" {
  expect rows_for("Snow and\n{each("", "~")}\nice                        20") == "Snow and|\nice|20"
}

test "an account number doesn't keep a label from wrapping" {
  expect rebuilt("5110  Pay        10\n5120  Snow and\n      ice        20\n5130  Gas        30")
    == "5110|Pay|10\n5120|Snow and ice|20\n5130|Gas|30"
}

test "column headings wrap, but a spanning heading keeps its own row" {
  expect rebuilt("""
                General Fund
                2026     2027
    Account   Actual   Budget
    Pay        1,000    2,000
    Gas           10       20
    """)
    == "|General Fund|\nAccount|2026 Actual|2027 Budget\nPay|1,000|2,000\nGas|10|20"
}

test "rows that have words in place of figures stay apart" {
  expect rebuilt("Pay    100\nGas    100\nOil    TBD\nHose   TBD")
    == "Pay|100\nGas|100\nOil|TBD\nHose|TBD"
}

test "a long heading doesn't join a row that starts with its account number" {
  expect rebuilt(
    "5110  Pay           10\n      Town Clerk\n5120  Wages         20\n5130  Gas           30"
  ) == "5110|Pay|10\n|Town Clerk|\n5120|Wages|20\n5130|Gas|30"
}

test "a total goes on if the next line is set closer or further right" {
  total = "Total Public Works         30"
  expect rows_for("{total}\n{each("Department^", " Department")}")
    == "Total Public Works Department|30"
  expect rows_for("{total}\nDepartment") == "Total Public Works|30\nDepartment|"
}

// Says whether "Department" joins the total above it once it's moved. Rows are 14 apart.
fn joins_when_moved(right: F64, up: F64) -> Bool {
  picture = "Pay                        10\nTotal Public Works         10\nDepartment"
  new_table_for(moved(words_in(picture), "Department", right, down: -up)).rows.size == 2
}

test "a line joins a total at under nine tenths of the distance, or over half a letter to the right" {
  expect joins_when_moved(right: 0.0, up: 1.5) and joins_when_moved(right: 5.1, up: 0.0)
  expect not joins_when_moved(right: 4.9, up: 1.3)
}

test "a total goes on if its label ends midway" {
  ending =
    each(" and", " &", " OF", " for", " the", " to", " or", " in", " on", " at", ",", "-", "/")
  label = "Total Parks{ending}"
  expect rows_for("{label.pad_end(27)}30\nPools") == "{label} Pools|30"
}

test "a total goes on if the next line starts midway" {
  rest = each("and pools", "(Net)", "& Pools")
  expect rows_for("Total Parks                30\n{rest}") == "Total Parks {rest}|30"
}

test "a line is further right than a total if it's right of the label's first line" {
  expect rows_for("Public Works and\n  Parks Total Wage         30\n  Expenditures")
    == "Public Works and Parks Total Wage Expenditures|30"
}

test "a wrapped item may start just below a total" {
  expect rows_for(
    "Total Public Works         30\nWinter Highway Plowing\nContract                   20"
  ) == "Total Public Works|30\nWinter Highway Plowing Contract|20"
}

test "a total of dashes doesn't take the next heading" {
  expect rows_for("Total Public Works          -\nExpenditures")
    == "Total Public Works|-\nExpenditures|"
}

test "a row that isn't a total still wraps when its line is full" {
  remark = each("", "   in total")
  expect rows_for("Winter Road Works          30{remark}\nDepartment")
    .starts_with("Winter Road Works Department|30")
}

test "a total that the input marks doesn't take the next heading, whichever word is marked" {
  all_words = words_in("Pay            10\nGas            20\nAll Revenue    30\nExpenditures")
  marked = each("All", "Revenue", "30")
  made = new_table_for(
    all_words.map(word => Word(word.text, word.page, word.bounds, is_mark: word.text == marked))
  )
  expect drawn(made) == "Pay|10\nGas|20\nAll Revenue|30\nExpenditures|"
}

// The ways to print a total. Its figures go at the #, and `label` is how it should be read.
table PrintedTotal | lines: Str                                | label: Str {
  short            | "Total#"                                  | "Total"
  long             | "Total Public Works#"                     | "Total Public Works"
  mark_last        | "Public Works Subtotal#"                  | "Public Works Subtotal"
  figures_first    | "Total Parks and#\nRecreation Programs"   | "Total Parks and Recreation Programs"
  figures_last     | "Total Parks and\nRecreation Programs#"   | "Total Parks and Recreation Programs"
  hanging          | "Total Public Works#\n  and Utility Fund" | "Total Public Works and Utility Fund"
  set_close        | "Total Public#\nWorks Department^"        | "Total Public Works Department"
  mark_below       | "Parks and#\nRecreation Total^"           | "Parks and Recreation Total"
  joined_by_sums   | "Total\nHighway Department#"              | "Total Highway Department"
}

table Heading | text: Str {
  short       | "Fire"
  long        | "Expenditures"
  capitals    | "EDUCATION"
  colon       | "Expenditures:"
  marked      | "Total Appropriations"
}

data Section { total: PrintedTotal, heading: Heading, is_total_indented: Bool }
type Sections = List<Section> where 1 <= it.size <= 4
type LabelWidth = Int where 25 <= it <= 40

data Budget { sections: Sections, width: LabelWidth, has_account_numbers: Bool }

fn Budget.line(self, pattern: Str, figures: Str = "") -> Text {
  margin = if not @has_account_numbers {
    ""
  } else if pattern.has('#') {
    "5110  "
  } else {
    "      "
  }

  "{margin}{with_figures(pattern, @width, figures)}"
}

test "a heading that's set like any row is never part of the total above it" (budget: Budget) {
  var picture = List<Text>()
  for section in budget.sections {
    for item in ["Pay#", "Gas#", "Oil#"] { picture.push(budget.line(item, "100   1,000")) }
    indent = if section.is_total_indented { "  " } else { "" }
    for line in section.total.lines.lines() {
      picture.push(budget.line("{indent}{line}", "300   3,000"))
    }

    picture.push(budget.line(section.heading.text))
  }

  totals = rebuilt(picture.join("\n")).lines().filter(row => row.ends_with("|3,000"))
  expect totals.map(row => Text(row.trim_prefix("5110|")))
    == budget.sections.map(section => "{section.total.label}|300|3,000")
}

test "column headings with fiscal years wrap like any others" {
  expect rebuilt(
    "         2025-26   2026-27\nAccount   Actual    Budget\nPay        1,000     2,000"
  ) == "Account|2025-26 Actual|2026-27 Budget\nPay|1,000|2,000"
}

table Department | name: Str {
  short          | "Fire"
  two_words      | "Police Department"
  full           | "Town Clerk Elections"
  with_number    | "Engine Company 2"
  marked         | "Total Compensation"
}

// What comes before a heading, in the section above. Any figures go at the #.
table Above      | lines: Str {
  nothing        | ""
  total          | "Total#\n"
  indented_total | "  Total#\n"
  full_item      | "Moderator Stipend#\n"
}

data Indented { above: Above, department: Department, is_set_close: Bool }
type IndentedSections = List<Indented> where 1 <= it.size <= 4
type Indent = Int where 1 <= it <= 4
type NarrowWidth = Int where 22 <= it <= 30

test "a heading above indented items is never joined to the first" (
  sections: IndentedSections,
  indent: Indent,
  width: NarrowWidth,
  has_account_numbers: Bool,
) {
  var picture = List<Text>()
  margin = if has_account_numbers { "5110  " } else { "" }
  for section in sections {
    for line in section.above.lines.lines() {
      picture.push("{margin}{with_figures(line, width, "2,000")}")
    }

    picture.push("{margin}{section.department.name}")
    for item in ["Salaries", "Expenses", "Fuel"] {
      ending = if section.is_set_close and item == "Salaries" { "^" } else { "" }
      picture.push("{margin}{"{" ".repeat(indent)}{item}".pad_end(width)}1,000{ending}")
    }
  }

  rows = rebuilt(picture.join("\n")).lines().map(row => Text(row.trim_prefix("5110|")))
  firsts = List.filled_by(rows.size, at => at).filter(at => rows[at] == "Salaries|1,000")
  expect firsts.size == sections.size
  for at, section in sections {
    // A heading that's level with a full item above it looks just like the rest of that item.
    (name, found) = (section.department.name, rows[firsts[at] - 1])
    is_taken = section.above is :full_item and found == "Moderator Stipend {name}|2,000"
    expect found == "{name}|" or is_taken
  }
}

const indented_items = "  Hose                     20\n  Axes                     30"

test "a line above indented items still joins the first if the wording runs on" {
  upper = each("Fire and", "Fire,", "Fire-", "Fire/")
  expect rows_for("{upper}\n{indented_items}") == "{upper} Hose|20\nAxes|30"
}

test "a line above indented items still joins the first if that starts midway" {
  lower = each("hose", "(Net)", "& Hose")
  expect rows_for("Fire\n  {lower.pad_end(25)}20\n  Axes                     30")
    == "Fire {lower}|20\nAxes|30"
}

test "a heading that's parted from its first item doesn't go to the row above instead" {
  expect rows_for("Town Moderator Stipend     10\nFire Rescue Department\n{indented_items}")
    == "Town Moderator Stipend|10\nFire Rescue Department|\nHose|20\nAxes|30"
}

test "a line above indented items may still end the row above it" {
  expect rows_for("Snow Plowing, Salt and     10\nIce Removal Contracts\n{indented_items}")
    == "Snow Plowing, Salt and Ice Removal Contracts|10\nHose|20\nAxes|30"
}

test "both indented items have to be on the heading's page, running lines aside" {
  (first, second) = ("  Hose                     20", "  Axes                     30")
  expect rows_for("Fire Rescue Department\n{first}\n~\n{second}")
    == "Fire Rescue Department Hose|20\nAxes|30"
  expect rows_for("Fire Rescue Department\n{first}\n7\n{second}\n~\n8")
    == "Fire Rescue Department|\nHose|20\n7|\nAxes|30\n8|"
}

// Says whether a heading keeps its row once its two items are moved right. Letters are 10 high.
fn is_kept_when_moved(first: F64, second: F64) -> Bool {
  picture = "Fire Department\nHose              20\nAxes              30"
  new_table_for(moved(moved(words_in(picture), "Hose", first), "Axes", second)).rows.size == 3
}

test "indented items are within half a letter of each other, and over that from their heading" {
  expect is_kept_when_moved(5.1, 5.1) and is_kept_when_moved(12.0, each(7.0, 17.0))
  expect not is_kept_when_moved(5.0, 5.0) and not is_kept_when_moved(12.0, each(6.9, 17.1))
  expect not is_kept_when_moved(8.0, 4.0) and not is_kept_when_moved(4.0, 8.0)
}
