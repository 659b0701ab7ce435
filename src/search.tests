import ./comparison
import ./pictures { drawn, new_table_for, rebuilt, subtotals_in, with_figures, words_in }
import ./words { Bounds, Word }

test "long labels, blank cells and a spanning heading" {
  expect rebuilt("""
                         Fiscal Year 2027
    Account           Requested   Approved
    Pay                  10,000      9,000
    Street lights and lamps            500
    Snow and ice work  $  2,000
    Total              $ 12,000      9,500
    """)
    == """
      |Fiscal Year 2027|
      Account|Requested|Approved
      Pay|10,000|9,000
      Street lights and lamps||500
      Snow and ice work|$ 2,000|
      Total|$ 12,000|9,500
      """
}

test "a column is found even if no wide gap shows it" {
  expect rebuilt("Pay 1,000 2,000\nGas 3,000 4,000") == "Pay|1,000|2,000\nGas|3,000|4,000"
  expect rebuilt("5110  Pay 1,000\n5120  Gas 2,000") == "5110|Pay|1,000\n5120|Gas|2,000"
  expect rebuilt("Fire  Pay 1,000\nPark  Gas 2,000") == "Fire|Pay|1,000\nPark|Gas|2,000"
}

test "leader dots stay with their label" {
  expect rebuilt("Pay ........ 1,000\nHose .......... 20")
    == "Pay ........|1,000\nHose ..........|20"
}

test "gutters that only happen to run through labels aren't dividers" {
  expect rebuilt("Article 12 roads    100\nArticle 13 parks    200")
    == "Article 12 roads|100\nArticle 13 parks|200"
  expect rebuilt("Pay             1\nGas             2\n       Total    3")
    == "Pay|1\nGas|2\nTotal|3"
}

test "account numbers and remarks have their own columns" {
  expect rebuilt("5110  Pay    100  Up by $5,000\n5120  Hose    20\n      Total  120")
    == "5110|Pay|100|Up by $5,000\n5120|Hose|20|\n|Total|120|"
}

test "amounts in remarks aren't a column, even if they happen to line up" {
  expect rebuilt("Pay    100  Up by $5,000\nHose    20  Up by $2,000\nGas     30  New contract")
    == "Pay|100|Up by $5,000\nHose|20|Up by $2,000\nGas|30|New contract"
}

test "text between two columns of figures doesn't take in the figure that it runs up to" {
  expect rebuilt("""
    Pay    100  General     1,000
    Hose    20  Water       2,000
    Gas     30  Sewer Funds 3,000
    Oil     40  Cemetery Fund 4,000
    """)
    == "Pay|100|General|1,000\nHose|20|Water|2,000\nGas|30|Sewer Funds|3,000\nOil|40|Cemetery Fund|4,000"
}

test "subtotals that are set out to the right join the column that they add up" {
  expect rebuilt("Pay      1\nGas      2\nTotal         3\nHose     4\nTotal         4")
    == "Pay|1\nGas|2\nTotal|3\nHose|4\nTotal|4"
}

test "a figure isn't moved to another column to make a total work" {
  expect rebuilt("Pay     1    1\nGas     2\nTotal   1    3") == "Pay|1|1\nGas|2|\nTotal|1|3"
}

test "no words make no table" { expect rebuilt("") == "" }

table Sample | text: Str {
  label      | "Pay"
  lower_case | "and"
  mark       | "Total"
  amount     | "1,000"
  number     | "2"
  year       | "2027"
  dash       | "-"
  sign       | "$"
  leader     | "..."
  blank      | ""
}

data Scattered { sample: Sample, page: Bool, left: u8, top: u8, width: u8, height: u8 }

test "however words are scattered or piled up, each is written once" (scattered: List<Scattered>) {
  all_words = scattered.map(each => {
    (left, top) = (F64(each.left), F64(each.top % 64))
    right = left + F64(each.width % 32)
    bounds = Bounds { left, top, right, bottom: top + F64(each.height % 16) }
    Word(each.sample.text, if each.page { 1 } else { 2 }, bounds, is_mark: each.sample is :mark)
  })

  written = new_table_for(all_words).texts().flat_map(row => copy row).join(" ")
  for sample in Sample.all.filter(sample => sample is not :blank) {
    expect written.words().list().count(word => word == sample.text)
      == scattered.count(each => each.sample == sample)
  }
}

table Remark | text: Str {
  blank      | ""
  short      | "New contract"
  amount     | "Up by $5,000"
  article    | "See Article 12"
  line       | "Moved from line 5240"
  percent    | "Includes 2.5% raise"
  long       | "Two vehicles in total"
}

type Remarks = List<Remark> where 1 <= it.size <= 14

test "however the remarks' words line up, each remark is one cell" (remarks: Remarks) {
  rows = rebuilt(remarks.map(remark => "Pay    1,000    2,000    {remark.text}").join("\n"))
  expect rows.lines().map(row => Text(row.trim_suffix("|")))
    == remarks.map(remark => Text("Pay|1,000|2,000|{remark.text}".trim_suffix("|")))
}

// The ways to print a negative with its signs apart. Its digits go at the #.
table Negative  | pattern: Str {
  minus_dollar  | "-$ # "
  dash_dollar   | "–$  # "
  opening       | "( #)"
  both          | "( # )"
  dollar_inside | "($ #)"
  dollar_first  | "$ ( # )"
  hyphen        | "- # "
  en_dash       | "– # "
  dollar_hyphen | "$ - # "
}

table Magnitude | text: Str | dollars: Int {
  small         | "400"     | 400
  large         | "1,400"   | 1400
  like_a_year   | "2000"    | 2000
}

type Refunds = List<(Negative, Magnitude)> where 1 <= it.size <= 5

test "negatives keep their signs and add up, however the signs are set" (
  refunds: Refunds,
  total: Negative,
) {
  sum = refunds.sum(((_, size)) => size.dollars)
  cells = refunds.map(((form, size)) => form.pattern.replace("#", size.text))
    + [total.pattern.replace("#", sum.with_commas())]
  labels = List.filled(refunds.size, Text("Refund")) + [Text("Total")]
  picture = List.filled_by(cells.size, at => "{labels[at].pad_end(10)}{cells[at].pad_start(14)}")

  made = new_table_for(words_in(picture.join("\n")))
  expect made.texts().map(row => row[1..].join("|"))
    == cells.map(cell => cell.words().list().join(" "))
  expect comparison.satisfied(made) == 1
}

// The ways to print a page's column headings, if it has any.
table PageTop | lines: Str {
  nothing     | ""
  labeled     | "Item                     Actual   Budget\n"
  unlabeled   | "                         Actual   Budget\n"
  years       | "Item                       2026     2027\n"
  one_year    | "Fiscal Year                         2027\n"
  below_title | "Town of Ashby\nFiscal Year                2027     2027\n"
}

// The ways to print an item. Its figures go at the #.
table Item      | lines: Str                | label: Str {
  plain         | "Moderator#"              | "Moderator"
  dotted        | "Moderator ............#" | "Moderator ............"
  figures_last  | "Moderator and\nclerk#"   | "Moderator and clerk"
  figures_first | "Moderator#\nand clerk"   | "Moderator and clerk"
}

type LikeAYear = Int where 1900 <= it <= 2099

fn in_both_columns(pattern: Str, amount: Int) -> Text {
  with_figures(pattern, 22, "{amount}".pad_start(9).repeat(2))
}

test "an amount that looks like a year is read as any other amount is" (
  amount: LikeAYear,
  first_top: PageTop,
  second_top: PageTop,
  item: Item,
  is_misprinted: Bool,
) {
  // With nothing above it, an item can't be told from a heading, so another one comes first.
  first_item = if first_top is :nothing { "{in_both_columns("Pay#", 0)}\n" } else { "" }
  printed = if is_misprinted { 3999 - amount } else { amount }
  picture = """
    {first_top.lines}{first_item}{in_both_columns(item.lines, amount)}
    ~
    {second_top.lines}{in_both_columns("Total#", printed)}
    """

  made = new_table_for(words_in(picture))
  expect drawn(made).lines().has("{item.label}|{amount}|{amount}")
  expect subtotals_in(made).map(subtotal => (subtotal.printed, subtotal.sum))
    == List.filled(2, (100 * printed, i128(100 * amount)))
}
