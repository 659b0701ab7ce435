// Compares the rows that each subtotal covers with a plain model of the rules in README.md and
// NOTES.md.
import random
import ./pictures { subtotals_in, table_of }
import ./subtotals

// A row's amounts in thousands, with none for a blank. They're small, so that sums often tie.
type Amounts = List<Int?>

table YearHeading | drawing: Str {
  plain           | "|Account|2026|2027"
  numbered        | "210|Police|2026|2027"
  coded           | "01-210|Police||2027"
  fiscal          | "|Police|2025-26|2026/27|2027–2028"
  numbered_fiscal | "210|Police|1999-00|2026-2027"
  mixed           | "|Police|2026|2026-27|Change"
}

type Entry =
  | heading
  | numbered_heading
  | years(YearHeading)
  | page_number
  | running_line
  | dashes
  | item(Amounts)
  | total(Amounts)
  | unlabeled(Amounts)
  | alone(Amounts)          // one figure, with nothing else in its row
  | running_alone(Amounts)  // the same, in a running line

const amount_columns = 3

fn Entry.amount(self, column: Int) -> Int? {
  if self is :item(amounts)
      | :total(amounts)
      | :unlabeled(amounts)
      | :alone(amounts)
      | :running_alone(amounts) {
    amounts[column]
  } else {
    none
  }
}

fn Entry.drawing(self) -> Text {
  amounts = List.filled_by(amount_columns, column => {
    @amount(column).map(amount => (1000 * amount).with_commas()) else ""
  })

  match self {
    :heading => "|Police"
    :numbered_heading => "210|Police"
    :years(heading) => heading.drawing
    :page_number => "||7"
    :running_line => "|Total Budget|7"
    :dashes => "51|Unused|-|-"
    :item(_) => "52|Pay|{amounts.join("|")}"
    :total(_) => "50|Total|{amounts.join("|")}"
    :unlabeled(_) => "||{amounts.join("|")}|4.5%"
    :alone(_) | :running_alone(_) => "||{amounts.join("|")}"
  }
}

fn Entry.is_running(self) -> Bool { self is :running_line | :running_alone(_) }

// Returns what the program checks. The last row makes it a budget that prints commas.
fn checked(entries: [Entry]) -> List<subtotals.Subtotal> {
  made = table_of("{entries.map(entry => "{entry.drawing()}\n").join("")}Fees|$1,000")
  running_rows = rows_up_to(entries.size).filter(row => entries[row].is_running())
  subtotals.check(made.words, made.rows, Set.of(running_rows))
}

fn rows_up_to(end: Size) -> List<Int> { List.filled_by(end, row => row) }

fn may_start_at(entries: [Entry], row: Int) -> Bool {
  above = entries[..row].last_where(entry => not entry.is_running()) else return true
  entries[row] is :total(_) | :numbered_heading
    or above is :heading | :years(_) | :page_number | :total(_)
}

fn subtotals_over(entries: [Entry], row: Int, parts: [Int]) -> List<subtotals.Subtotal> {
  rows_up_to(amount_columns).filter_map(column => subtotals.Subtotal {
    row,
    column: column + 2,
    printed: 100_000 * try entries[row].amount(column),
    parts,
    sum: 100_000 * parts.sum(part => entries[part].amount(column) else 0),
  })
}

fn modeled(drawn: [Entry]) -> List<subtotals.Subtotal> {
  var expected = List<subtotals.Subtotal>(), entries = copy drawn
  for row, entry in drawn {
    if entry is not :total(_) | :unlabeled(_) | :alone(_) { continue }
    open = rows_up_to(row).filter(above => {
      entries[above] is :numbered_heading | :dashes | :item(_) | :total(_)
        and not expected.any(earlier => earlier.parts.has(above))
    })

    choices = open
      .filter(start => may_start_at(entries, start))
      .map(start => open.filter(above => above >= start))
    best = choices.min_by(parts => {
      wrong = subtotals_over(entries, row, parts).filter(each => each.sum != each.printed)
      is_past_section = entries[parts[parts.size - 1]] is not :total(_)
        and parts.any(part => entries[part] is :total(_))
      distance = wrong.sum(each => max(each.sum - each.printed, each.printed - each.sum))
      (wrong.size, is_past_section, distance, parts.size)
    })

    found = subtotals_over(entries, row, best else [])
    if entry is :unlabeled(amounts) | :alone(amounts) {
      otherwise: Entry = if entry is :alone(_) { :page_number } else { :item(amounts) }
      entries[row] = if found.all(each => each.adds_up()) { :total(amounts) } else { otherwise }
    }

    if entries[row] is :total(_) { expected += found }
  }

  expected
}

fn draw_amounts(edit rng: random.Rng) -> Amounts {
  filled = rng.below(amount_columns)
  List.filled_by(amount_columns, column => {
    if column == filled or rng.chance(0.6) { some(rng.between(-1, 4)) } else { none }
  })
}

fn draw_one_amount(edit rng: random.Rng) -> Amounts {
  var amounts: Amounts = List.filled(amount_columns, none)
  amounts[rng.below(amount_columns)] = rng.between(-1, 4)
  amounts
}

fn draw_years(edit rng: random.Rng) -> Entry {
  :years(YearHeading.all[rng.below(YearHeading.all.size)])
}

fn draw_entry(edit rng: random.Rng) -> Entry {
  match rng.below(22) {
    0 => :heading
    1 => :numbered_heading
    2 => draw_years(edit rng)
    3 => :page_number
    4 => :running_line
    5 => :dashes
    6..=10 => :item(draw_amounts(edit rng))
    11..=14 => :unlabeled(draw_amounts(edit rng))
    15..=17 => :alone(draw_one_amount(edit rng))
    18 => :running_alone(draw_one_amount(edit rng))
    else => :total(draw_amounts(edit rng))
  }
}

test "each subtotal covers the rows that a plain model says" (seed: u64) {
  var rng = random.new(seed)
  for size in 1..=24 {
    entries = List.filled_by(size, _ => draw_entry(edit rng))
    expect checked(entries) == modeled(entries)
  }
}

test "no amount in a title or a remark changes a subtotal, with commas or without" (seed: u64) {
  var rng = random.new(seed)
  comma = each(",", "")
  lines = List.filled_by(12, _ => draw_entry(edit rng).drawing().replace(",", comma))
  remarked =
    lines.map(line => if line.starts_with("52|") { "{line}|Up by $5,000" } else { "{line}" })
  expect subtotals_in(table_of("Levy of $1,200,000\n{remarked.join("\n")}\n$5,000"))
    == subtotals_in(table_of("Levy\n{lines.join("\n")}"))
}

// Adds a section, which may hold others, and returns the row of its total. `truth` gets the rows
// that each total really covers. Each item is a different power of two, so no sum is a coincidence.
fn add_section(
  edit rng: random.Rng,
  edit entries: List<Entry>,
  edit truth: List<List<Int>>,
  depth: Int,
) -> Int {
  entries.push(if rng.chance(0.5) { :heading } else { draw_years(edit rng) })
  var parts = List<Int>()
  for _ in 0..rng.between(1, 3) {
    if rng.chance(0.2) { entries.push(:running_line) }
    if depth > 0 and rng.chance(0.6) {
      parts.push(add_section(edit rng, edit entries, edit truth, depth - 1))
    } else {
      parts.push(entries.size)
      entries.push(:item([1 << entries.count(entry => entry is :item(_)), none, none]))
    }
  }

  sums: Amounts = [parts.sum(part => entries[part].amount(0) else 0), none, none]
  forms: List<Entry> = [:total(sums), :total(sums), :unlabeled(sums), :alone(sums)]
  entries.push(forms[rng.below(forms.size)])
  truth.push(parts)
  entries.size - 1
}

test "a budget with no misprint adds up, however its totals nest" (seed: u64) {
  var rng = random.new(seed), entries = List<Entry>(), truth = List<List<Int>>()
  _ = add_section(edit rng, edit entries, edit truth, depth: 2)
  found = checked(entries)
  expect found.map(subtotal => copy subtotal.parts) == truth
  expect found.all(subtotal => subtotal.adds_up())
}
