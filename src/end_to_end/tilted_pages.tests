// Pages that were scanned at a slant.
import server/scenarios { run_command }
import ../main { all_output, with_tool }
import ../pictures { Skew, input_for, tilted_input, with_figures }

const wide_page = """
  Account                                                   FY2026          FY2027
  Police
    Salaries                                                40,000          41,000
    Overtime                                                 6,000           7,000
    Fuel                                                     2,000           2,500
  Total Police                                              48,000          50,500
  Fire
    Salaries                                                30,000          31,000
    Hose                                                     1,000           1,200
  Total Fire                                                31,000          32,200
  """

test "a tilted page keeps each year's figures with their labels" with scenarios {
  with_tool(() => {
    input = tilted_input(wide_page, [each(0.7, -0.7)], Skew.sheared)
    result = run_command("- --out table --items -", input: input)
    expect result.stderr.ends_with("Kept the new table.\n")
    expect result.stdout == """
      row,page,check,section 1,Account,FY2026,FY2027
      3,1,ok,Police,Salaries,40000,41000
      4,1,ok,Police,Overtime,6000,7000
      5,1,ok,Police,Fuel,2000,2500
      8,1,ok,Fire,Salaries,30000,31000
      9,1,ok,Fire,Hose,1000,1200

      """
  })
}

test "each page has its own tilt" with scenarios {
  with_tool(() => {
    picture = """
      {wide_page}
      ~
      Account                                                   FY2026          FY2027
      Highway
        Salaries                                                25,000          26,000
        Paving                                                                  60,000
        Road Salt                                                9,000           9,500
      Total Highway                                             34,000          95,500
      Library
        Salaries                                                20,000          21,000
        Books                                                    4,000           4,400
      Total Library                                             24,000          25,400
      Grand Total                                              137,000         203,600
      """
    result = run_command("-", input: tilted_input(picture, [-0.9, 0.45], Skew.turned))
    expect result.stderr.ends_with("Kept the new table.\n")
    expect result.stdout == """
      Account,FY2026,FY2027
      Police,,
      Salaries,"40,000","41,000"
      Overtime,"6,000","7,000"
      Fuel,"2,000","2,500"
      Total Police,"48,000","50,500"
      Fire,,
      Salaries,"30,000","31,000"
      Hose,"1,000","1,200"
      Total Fire,"31,000","32,200"
      Account,FY2026,FY2027
      Highway,,
      Salaries,"25,000","26,000"
      Paving,,"60,000"
      Road Salt,"9,000","9,500"
      Total Highway,"34,000","95,500"
      Library,,
      Salaries,"20,000","21,000"
      Books,"4,000","4,400"
      Total Library,"24,000","25,400"
      Grand Total,"137,000","203,600"

      """
  })
}

// The ways to print an item. Its figures go at the #.
table PrintedItem | lines: Str {
  short           | "  Fuel#"
  two_words       | "  Road Salt#"
  figures_first   | "  Snow and ice#\n  removal^"
  figures_last    | "  Dues, fees and\n  Subscriptions#"
  no_figures      | "  Grants"
}

type Hundredths = Int where -100 <= it <= 100  // of a degree
type Items = List<PrintedItem> where it.size <= 12
data ScannedPage { items: Items, tilt: Hundredths, has_title: Bool }
type ScannedPages = List<ScannedPage> where 1 <= it.size <= 3
type LabelWidth = Int where 18 <= it <= 110
type YearCount = Int where 1 <= it <= 3

data Scan { pages: ScannedPages, label_width: LabelWidth, years: YearCount, skew: Skew }

fn Scan.lines(self, pattern: Str, cell: fn(Int) -> Text) -> Text {
  cells = List.filled_by(@years, year => cell(year).pad_start(12))
  with_figures(pattern, @label_width, cells.join(""))
}

fn Scan.picture(self, page: ScannedPage) -> Text {
  var lines: List<Text> = if page.has_title { ["Town of Ashby"] } else { [] }
  lines.push(@lines("Account#", year => "FY{2025 + year}"))
  lines.push("Public Works")
  var sum = 0
  for at, item in [PrintedItem.short] + page.items {
    amount = 700 * (at + 1)
    lines.push(@lines(item.lines, year => (amount * (year + 1)).with_commas()))
    if item.lines.has('#') { sum += amount }
  }

  lines.push(@lines("Total Public Works#", year => (sum * (year + 1)).with_commas()))
  lines.join("\n")
}

test "pages that are tilted by up to a degree give the same table and list as straight ones" (
  scan: Scan,
) with scenarios {
  with_tool(() => {
    picture = scan.pages.map(page => scan.picture(page)).join("\n~\n")
    degrees = scan.pages.map(page => F64(page.tilt) / 100.0)
    (straight, straight_table) = all_output("", input_for(picture))
    (tilted, tilted_table) = all_output("", tilted_input(picture, degrees, scan.skew))
    expect tilted_table == straight_table and tilted.stdout == straight.stdout
  })
}
