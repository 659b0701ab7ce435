// The option --pages.
import csv
import server/scenarios { read_file, run_command, write_file }
import ../main { all_output, header, refusal, with_tool }
import ../pictures { input_for, marked_input }

const town_report = """
  Report of the Select Board
  The board met often this year and thanks all who served.
  ~
  Account             FY2026    FY2027
  Police
    Salaries          40,000    42,000
    Fuel               5,000     6,000
  Total Police        45,000    48,000
  Highway
    Paving            20,000    25,000
  ~
  Account             FY2026    FY2027
    Salt               3,000     4,000
    Sand               1,000     1,500
  Total Highway       24,000    30,500
  ~
  Fund    Opened   Principal   Income   Spent   Balance
  Poor      1884       9,000      300     100     9,200
  School    1902       4,000      150      50     4,100
  ~
  Account             FY2026    FY2027
  Library
    Books              7,000     7,500
    Heat               2,500     2,600
  Total Library        9,500    10,100
  """

const police_and_highway = """
  Account,FY2026,FY2027
  Police,,
  Salaries,"40,000","42,000"
  Fuel,"5,000","6,000"
  Total Police,"45,000","48,000"
  Highway,,
  Paving,"20,000","25,000"
  Account,FY2026,FY2027
  Salt,"3,000","4,000"
  Sand,"1,000","1,500"
  Total Highway,"24,000","30,500"

  """

test "the help gives --pages" with scenarios {
  with_tool(() => { expect run_command("--help").stdout.contains("--pages LIST") })
}

test "--pages leaves out a report's prose and its other tables" with scenarios {
  with_tool(() => {
    result = run_command("- --pages 2-3", input: input_for(town_report))
    expect result.exit_code == 0 and result.stdout == police_and_highway
    expect result.stderr.ends_with("4\n\nKept the new table.\n")
  })
}

test "the pages come once each, in their usual order" with scenarios {
  with_tool(() => {
    library = """
      Account,FY2026,FY2027
      Library,,
      Books,"7,000","7,500"
      Heat,"2,500","2,600"
      Total Library,"9,500","10,100"

      """
    result = run_command("- --pages 5-999999999999,3,2-3", input: input_for(town_report))
    expect result.exit_code == 0 and result.stdout == police_and_highway + library
    expect result.stderr.ends_with("6\n\nKept the new table.\n")
  })
}

test "rows are numbered from 1, pages keep their numbers, and an empty one is skipped"
    with scenarios {
  with_tool(() => {
    result = run_command("- --pages 5,6 --out table --items -", input: input_for(town_report))
    expect result.exit_code == 0
    expect result.stdout == """
      row,page,check,section 1,Account,FY2026,FY2027
      3,5,ok,Library,Books,7000,7500
      4,5,ok,Library,Heat,2500,2600

      """
  })
}

test "a total doesn't add up if some of its items were left out" with scenarios {
  with_tool(() => {
    result = run_command("- --pages 3", input: input_for(town_report))
    expect result.exit_code == 0
    expect result.stdout == """
      Account,FY2026,FY2027
      Salt,"3,000","4,000"
      Sand,"1,000","1,500"
      Total Highway,"24,000","30,500"

      """
    expect result.stderr.lines()[8..] == [
      `Row 4 (page 3, "Total Highway"), column 2: printed 24,000, but rows 2 to 3 add up to 4,000.`,
      `Row 4 (page 3, "Total Highway"), column 3: printed 30,500, but rows 2 to 3 add up to 5,500.`,
    ]
  })
}

test "a total with no label is taken for an item if some of its items were left out"
    with scenarios {
  with_tool(() => {
    write_file("in", input_for("Pay     10   20\n~\nGas      1    2\n        11   22"))
    expect run_command("in --pages 1-2 --out table --items -").stdout.lines()[1..]
      == ["1,1,ok,row 3,Pay,10,20", "2,2,ok,row 3,Gas,1,2"]
    expect run_command("in --pages 2 --out table --items -").stdout.lines()[1..]
      == ["1,2,no total,Gas,1,2", "2,2,no total,,11,22"]
  })
}

fn with_marked_totals(picture: Str, marked_pages: [Int]) -> Text {
  marked_input(picture, word => word.text == "Total" and marked_pages.has(word.page))
}

test "the input's marks only replace the printed ones if one is on a picked page" with scenarios {
  with_tool(() => {
    input = with_marked_totals(town_report, marked_pages: [5])
    result = run_command("- --pages 2 --out table --items -", input: input)
    expect result.exit_code == 0
    expect result.stdout == """
      row,page,check,section 1,Account,FY2026,FY2027
      3,2,ok,Police,Salaries,40000,42000
      4,2,ok,Police,Fuel,5000,6000
      7,2,no total,,Paving,20000,25000

      """

    // Unmarked, Total Police is an item like any other, so the heading below may be joined to it.
    expect run_command("- --pages 2,5 --out table --items -", input: input).stdout == """
      row,page,check,section 1,Account,FY2026,FY2027
      3,2,no total,,Salaries,40000,42000
      4,2,no total,,Fuel,5000,6000
      5,2,no total,,Total Police Highway,45000,48000
      6,2,no total,,Paving,20000,25000
      9,5,ok,Library,Books,7000,7500
      10,5,ok,Library,Heat,2500,2600

      """
  })
}

const numbered_report = """
  Town of Ashby                      41
  Account             Actual     Budget
    Salaries         400,000    410,000
  Total Police       400,000    410,000
  ~
  Town of Ashby                      42
    Salaries         300,000    310,000
    Hose              40,000     42,000
  Total Fire         340,000    352,042
  """

test "a page that's picked alone doesn't have its running page number added or listed"
    with scenarios {
  with_tool(() => {
    result = run_command("- --pages 2 --out table --items -", input: input_for(numbered_report))
    expect result.stderr.lines().last()
      == `Row 4 (page 2, "Total Fire"), column 3: printed 352,042, but rows 2 to 3 add up to 352,000.`
    expect result.stdout.lines()[1..]
      == ["2,2,mismatch,Fire,Salaries,300000,310000", "3,2,mismatch,Fire,Hose,40000,42000"]
    expect read_file("table") == """
      Town of Ashby,,42
      Salaries,"300,000","310,000"
      Hose,"40,000","42,000"
      Total Fire,"340,000","352,042"

      """
  })
}

test "a page that's picked alone doesn't have its running page number taken for a total"
    with scenarios {
  with_tool(() => {
    input = input_for("Pay     3\nGas     4\n        7\n~\nPay     1\n        8")
    expect run_command("- --pages 1 --out table --items -", input: input).stdout.lines()[1..]
      == ["1,1,no total,Pay,3", "2,1,no total,Gas,4"]
  })
}

test "nothing is written for a bad list, for no words, or for a bad record on any page"
    with scenarios {
  with_tool(() => {
    write_file("in", input_for(town_report))
    command = "in{each("", " --out table --items list")}"
    expect run_command("{command} --pages 3-2") == refusal("--pages has a range that runs backward")
    expect run_command("{command} --pages{each(" 2,,3", "=", "=-3")}")
      == refusal("--pages has to be page numbers and ranges with commas between them, as in 3-5,8")
    expect run_command("{command} --pages 7-9") == refusal("there are no words on those pages")

    write_file("in", "{header}1,0,0,24,10,Fire\n2,9,0,1,10,Police\n")
    expect run_command("{command} --pages {each(1, 3)}")
      == refusal("can't read the words: x0 must be at most x1, and top at most bottom, on line 3")
    expect read_file("table") is none and read_file("list") is none
  })
}

test "an input with no words is only refused with --pages" with scenarios {
  with_tool(() => {
    expect run_command("-", input: header).exit_code == 0
    expect run_command("- --pages 1", input: header) == refusal("there are no words on those pages")
  })
}

test "an input with no page column is all page 1, and no page is lost without --pages"
    with scenarios {
  with_tool(() => {
    expect run_command("- --pages 1", input: "x0,top,x1,bottom,text\n0,0,24,10,Fire\n").stdout
      == "Fire\n"
    expect run_command("-", input: "{header}0,0,0,24,10,Fire\n-1,0,0,18,10,Pay\n").stdout
      == "Pay\nFire\n"
  })
}

// No two of these differ by just a whole number, so none of them is ever a running line.
table ReportLine | text: Str {
  prose          | "The board met often and thanks all who served."
  other_table    | "Poor   1884   9,000   300"
  years          | "Account               2026       2027"
  heading        | "Police"
  item           | "  Pay                  100        200"
  with_commas    | "  Hose               1,000      2,000"
  misread        | "  Gas                  1O0        200"
  total          | "Total                  100        200"
  unlabeled      | "                       100        200"
}

type ReportLines = List<ReportLine> where it.size <= 6
data ReportPage { lines: ReportLines, is_picked: Bool, is_marked: Bool }
type Report = List<ReportPage> where 1 <= it.size <= 4

fn numbers_where(drawn: Report, test_page: fn(ReportPage) -> Bool) -> List<Int> {
  List.filled_by(drawn.size, at => at + 1).filter(number => test_page(drawn[number - 1]))
}

// Returns the input for some of a report's pages, which keep their numbers.
fn input_of(drawn: Report, is_kept: fn(ReportPage) -> Bool) -> Text {
  pictures = drawn.map(page => {
    if is_kept(page) { page.lines.map(line => line.text).join("\n") } else { "" }
  })

  with_marked_totals(pictures.join("\n~\n"), numbers_where(drawn, page => page.is_marked))
}

test "picking pages is like cutting the file by hand, and writes just their words" (drawn: Report)
    with scenarios {
  with_tool(() => {
    list = ([9] + numbers_where(drawn, page => page.is_picked)).map(page => "{page}").join(",")
    (result, written) = all_output(" --pages {list}", input_of(drawn, _ => true))
    lines = drawn.filter(page => page.is_picked).flat_map(page => copy page.lines)
    if lines.is_empty() {
      expect result == refusal("there are no words on those pages") and written is none
      return
    }

    expect (result, written) == all_output("", input_of(drawn, page => page.is_picked))
    cells = csv.rows(written else panic("the table was saved"), ',').flat_map(row => copy row)
    expect cells.join(" ").words().list().sorted()
      == lines.map(line => line.text).join(" ").words().list().sorted()
  })
}

test "picking every page is like leaving the option out" (drawn: Report) with scenarios {
  with_tool(() => {
    input = input_of(drawn, _ => true) + "5,0,0,18,10,End,\n"
    expect all_output(" --pages 4-9,1-3", input) == all_output("", input)
  })
}
