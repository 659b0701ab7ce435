import random
import ./items
import ./pictures { rebuilt, subtotals_in, table_of }
import ./survey

// Returns the list without its rows' and pages' numbers, and each subtotal with its sum.
fn outcome(drawing: Str) -> (List<Text>, List<(Int, i128)>) {
  made = table_of(drawing)
  listed = items.to_csv(made).lines().map(line => line.split(',').list()[2..].join(","))
  checked = subtotals_in(made)
  (listed, checked.map(subtotal => (subtotal.printed, subtotal.sum)))
}

// The ways to word a row of a pair. Its verb goes at the #.
const wordings: List<Text> = [
  "|# forward", "|Balance # FORWARD", "|# Forward:", "|# forward.....", "|# forward : . . .",
  "99|# forward",
]

// What may come between the two rows, with the page break.
const page_breaks: List<Text> = [
  "~",
  "|||7\n~",
  "~\n|Account|2026|2027",
  "~\n|Police (continued)",
  "~\n210|Police",
  "||_____|_____\n~",
  "~\n~",
]

fn draw_pair(edit rng: random.Rng) -> Text {
  figures =
    "{(1000 * rng.between(-1, 9)).with_commas()}|{["", "-", "2,000", "2,O00"][rng.below(4)]}"
  first = wordings[rng.below(wordings.size)].replace("#", "Carried")
  second = wordings[rng.below(wordings.size)].replace("#", "brought")
  "{first}|{figures}\n{page_breaks[rng.below(page_breaks.size)]}\n{second}|{figures}"
}

// The amounts are small, so that a total often equals just some of its items.
fn draw_rows(edit rng: random.Rng) -> List<Text> {
  var rows: List<Text> = ["|Account|FY26|FY27"], sum = 0
  for row in 0..12 {
    amount = 1000 * rng.between(-1, 3)
    if row == 0 or rng.chance(0.7) {
      rows.push("|Pay {row}|{amount.with_commas()}|1,000")
      sum += amount
    } else {
      printed = if rng.chance(0.7) { sum } else { amount }
      rows.push("|Total T{row}|{printed.with_commas()}")
      sum = 0
    }
  }

  rows
}

test "wherever sums are carried over, the list and the subtotals are as they'd be on one page" (
  seed: u64,
) {
  var rng = random.new(seed)
  plain = draw_rows(edit rng)
  var broken = copy plain
  for _ in 0..rng.between(1, 4) {
    broken.insert(rng.between(2, broken.size), draw_pair(edit rng))
  }

  expect outcome(broken.join("\n")) == outcome(plain.join("\n"))
}

test "rows that say forward but aren't a pair are read as they would be with other words" {
  drawing = each(
    "Carried forward|1,000\nBrought forward|1,000",
    "Carried forward|1,000\n~\nBrought forward|1,001",
    "Carried forward|1,000|5\n~\nBrought forward|1,000",
    "Carried forward|1,000\n~\nBrought forward||1,000",
    "Carried forward|1,000\n~\nGas|5\nBrought forward|1,000",
    "Carried forward|1,000\nGas|-\n~\nBrought forward|1,000",
    "Brought forward|1,000\n~\nCarried forward|1,000",
    "Carried forward|1,000\n~\nCarried forward|1,000",
    "Miscarried forward|1,000\n~\nBrought forward|1,000",
    "Carried forward to 2027|1,000\n~\nBrought forward|1,000",
    "Carried forward 2026|1,000\n~\nBrought forward 2026|1,000",
    "Carried forward ... 2,000|1,000\n~\nBrought forward ... 3,000|1,000",
    "Gas|1,000|carried forward\n~\nOil|1,000|brought forward",
    "Total carried forward|1,000\n~\nBrought forward|1,000",
    "Carried forward|1,000\n~\nTotal brought forward|1,000",
  )
  budget = "Pay|1,000\n{drawing}\nHose|1\nTotal All|1,001"
  (listed, sums) = outcome(budget.replace("forward", "onward"))
  expect outcome(budget) == (listed.map(line => line.replace("onward", "forward")), sums)
}

test "a pair's amounts may look like years, in a budget without commas" {
  expect outcome(
    "Pay|5|5\nGas|1945|1995\nCarried forward|1950|2000\n~\nBrought forward|1950|2000\nOil|1|1\nTotal Fire|1951|2001"
  ) == outcome("Pay|5|5\nGas|1945|1995\nOil|1|1\nTotal Fire|1951|2001")
}

test "running lines may come between a pair" {
  made = table_of("Carried forward|1\nAshby|7\n~\nAshby|8\nBrought forward|1")
  expect survey.of(made.words, made.rows, Set.of([1, 2])).pairings
    == [:in_pair, :between, :between, :in_pair]
}

test "a pair doesn't name the columns or a section, or part a heading from its items" {
  (listed, _) = outcome("Fire\nCarried forward|0\n~\nBrought forward|0\nPay|1\nTotal|1")
  expect listed == ["check,section 1,column 1,column 2", "ok,Fire,Pay,1"]
}

test "an item whose only figure is misread belongs to the total on the next page" {
  (listed, _) =
    outcome("Gas|1O\nCarried forward|10\n~\nItem|Cost\nBrought forward|10\nPay|1\nTotal Fire|11")
  expect listed[1..] == ["unread,Fire,Gas,1O", "mismatch,Fire,Pay,1"]
}

test "neither row of a pair takes the line below it into its label" {
  (gap, below) = (each(" ", "   "), each("Expenditures", "(continued)"))
  rows = rebuilt("""
    Pay            {gap}1,000
    Carried forward{gap}1,000
    {below}
    ~
    Brought forward{gap}1,000
    {below}

    Gas            {gap}2,000
    """)
  expect rows
    == "Pay|1,000\nCarried forward|1,000\n{below}|\nBrought forward|1,000\n{below}|\nGas|2,000"
}

test "the old table has the pair too, even if a figure is in its label's cell" {
  (listed, _) = outcome("Carried forward ... 2,000|1,000\n~\nBrought forward ... $ 2,000|1,000")
  expect listed[1..].is_empty()
}
