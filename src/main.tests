// These tests run the real main on a simulated machine.
import csv
import server/scenarios { CommandResult, check_all_or_nothing, read_file, run_command, write_file }
import ./old_module { OldModule }
import ./pictures { Skew, input_for, marked_input, tilted_input, with_figures }

const header = "page,x0,top,x1,bottom,text\n"

fn with_tool(scene: fn()) {
  scenarios.run(main, autostart: false, files: [("in", "{header}1,0,0,24,10,Fire\n")], scene)
}

fn refusal(message: Str) -> CommandResult {
  CommandResult { exit_code: 2, stderr: "budget-table: {message}\n" }
}

test "the words come from a file or from standard input" with scenarios {
  with_tool(() => {
    expect run_command("in").stdout == "Fire\n"
    expect run_command("-", input: "{header}1,0,0,36,10,Police\n").stdout == "Police\n"
  })
}

test "input that can't be read is refused" with scenarios {
  with_tool(() => {
    expect run_command("x") == refusal("\"x\": no such file or folder")
    expect run_command("-", input: [0xff]) == refusal("the words aren't in UTF-8")
    expect run_command("-", input: "{header}1,9,0,1,10,Fire\n")
      == refusal("can't read the words: x0 must be at most x1, and top at most bottom, on line 2")
  })
}

test "--out saves the table, but never over the words" with scenarios {
  with_tool(() => {
    expect run_command("in --out table").stdout == ""
    expect read_file("table") == "Fire\n"
    expect run_command("in --out ./in") == refusal("--out would overwrite the words")
    expect run_command("in --out nowhere/table").exit_code == 3
  })
}

test "if the old module fails or loses a word, the saved table is left as it was" with scenarios {
  with_tool(() => {
    write_file("table", "Police\n")
    OldModule.extract_table.answer_next([])
    expect run_command("in --out table") == CommandResult {
      exit_code: 1,
      stderr: "budget-table: the old module didn't put each word in exactly one cell\n",
    }

    OldModule.extract_table.answer_next(glue.LibraryError { message: "no lines" })
    expect run_command("in --out table")
      == CommandResult { exit_code: 1, stderr: "budget-table: the old module failed: no lines\n" }
    expect read_file("table") == "Police\n"
  })
}

test "whatever fails, the saved table is whole or not there" with scenarios {
  with_tool(() => check_all_or_nothing("in --out table"))
}

test "a subtotal that doesn't add up is written as printed, and reported" with scenarios {
  with_tool(() => {
    result = run_command("-", input: input_for("Pay     1\nHose    2\nTotal   4"))
    expect result.exit_code == 0 and result.stdout == "Pay,1\nHose,2\nTotal,4\n"
    expect result.stderr.ends_with("column 2: printed 4, but rows 1 to 2 add up to 3.\n")
  })
}

test "a marked figure is checked, even if it has no label or could be a year" with scenarios {
  with_tool(() => {
    label = each("", "2,0,0,18,10,All,\n")
    input = """
      page,x0,top,x1,bottom,text,subtotal
      1,0,0,18,10,Pay,
      1,60,0,84,10,1000,
      1,0,14,18,24,Gas,
      1,60,14,84,24,1100,
      {label}2,60,0,84,10,2000,true
      """
    expect run_command("-", input: input).stderr
      .ends_with("column 2: printed 2,000, but rows 1 to 2 add up to 2,100.\n")
  })
}

test "the new table is written, and compared with the old" with scenarios {
  with_tool(() => {
    input = input_for("Pay     10   20\nGas     10   20\nHose          5\nTotal   20   45")
    expect run_command("-", input: input) == CommandResult {
      stdout: "Pay,10,20\nGas,10,20\nHose,,5\nTotal,20,45\n",
      stderr: """
                               Old table  New table
        Rows                           4          4
        Columns                        3          3
        Cells that line up      10 of 11   11 of 11
        Subtotals found                2          2
        Subtotals that add up          0          2

        Kept the new table.

        """,
    }
  })
}

test "the old table is kept if more of its subtotals add up" with scenarios {
  with_tool(() => {
    // The total is set so far out that its figures are under the wrong columns.
    input = input_for("Pay     10   20\nGas     10   20\nHose    10   20\nTotal        30   60")
    result = run_command("-", input: input)
    expect result.stdout == "Pay,10,20\nGas,10,20\nHose,10,20\nTotal,30,60\n"
    expect result.stderr.ends_with(
      "Kept the old table, because fewer subtotals add up in the new one.\n"
    )
  })
}

test "the new table is kept if as many of its subtotals add up" with scenarios {
  with_tool(() => {
    result = run_command("-", input: input_for("Pay     10   20\nTotal   10   20\nHose          5"))
    expect result.stdout == "Pay,10,20\nTotal,10,20\nHose,,5\n"
    expect result.stderr.ends_with("2          2\n\nKept the new table.\n")
  })
}

test "a row that a subtotal settled is reported" with scenarios {
  with_tool(() => {
    input = input_for(
      "Pay          10   1\nFire station 12   1\nGas          10   1\nTotal        20   3"
    )
    result = run_command("-", input: input)
    expect result.stdout == "Pay,10,1\nFire station 12,,1\nGas,10,1\nTotal,20,3\n"
    expect result.stderr.lines().last()
      == `Row 2 (page 1, "Fire station 12"): read this way because a subtotal then adds up.`
  })
}

test "a settled row's number counts the running lines above it" with scenarios {
  with_tool(() => {
    input = input_for(
      "Ashby  7\nPay          10   1\n~\nAshby  8\nFire station 12   1\nGas          10   1\nTotal        20   3"
    )
    expect run_command("-", input: input).stderr.lines().last()
      == `Row 4 (page 2, "Fire station 12"): read this way because a subtotal then adds up.`
  })
}

test "a running footer's page number isn't added, and doesn't join rows" with scenarios {
  with_tool(() => {
    input = input_for("""
      Account             Actual     Budget
      Police
        Salaries         400,000    410,000
        Expenses          50,000     52,000

      Town of Ashby                       7
      ~
      Account             Actual     Budget
        Fuel              10,000     12,000
      Total Police       460,000    474,000



      Town of Ashby                       8
      """)
    result = run_command("-", input: input)
    expect result.exit_code == 0
    expect result.stdout == """
      Account,Actual,Budget
      Police,,
      Salaries,"400,000","410,000"
      Expenses,"50,000","52,000"
      Town of Ashby,,7
      Account,Actual,Budget
      Fuel,"10,000","12,000"
      Total Police,"460,000","474,000"
      Town of Ashby,,8

      """
    expect result.stderr.contains("Subtotals that add up          2          2")
  })
}

test "a running line that says Total isn't counted or reported as a subtotal" with scenarios {
  with_tool(() => {
    input =
      input_for("Pay            10\nTotal Budget    7\n~\nTotal          10\nTotal Budget    8")
    expect run_command("-", input: input).stderr.lines()[4..] == [
      "Subtotals found                1          1",
      "Subtotals that add up          1          1",
      "",
      "Kept the new table.",
    ]
  })
}

test "a running header's page number doesn't hide a misprint" with scenarios {
  with_tool(() => {
    input = input_for("""
      Town of Ashby                      41

      Account             Actual     Budget
      Police
        Salaries         400,000    410,000
        Expenses          50,000     52,000
      ~
      Town of Ashby                      42

      Account             Actual     Budget
        Fuel              10,000     12,000
      Total Police       460,000    474,042
      """)
    result = run_command("-", input: input)
    expect result.exit_code == 0
    expect result.stdout == """
      Town of Ashby,,41
      Account,Actual,Budget
      Police,,
      Salaries,"400,000","410,000"
      Expenses,"50,000","52,000"
      Town of Ashby,,42
      Account,Actual,Budget
      Fuel,"10,000","12,000"
      Total Police,"460,000","474,042"

      """
    expect result.stderr.contains("printed 474,042, but rows 4 to 8 add up to 474,000.")
  })
}

test "a small amount at the foot of a page is added" with scenarios {
  with_tool(() => {
    input = input_for("""
      Account             Actual     Budget
      Police
        Salaries         400,000    410,000
        Expenses          50,000     52,000
        Postage                           1
      ~
      Account             Actual     Budget
        Fuel              10,000     12,000
      Total Police       460,000    474,001
      """)
    result = run_command("-", input: input)
    expect result.exit_code == 0
    expect result.stdout == """
      Account,Actual,Budget
      Police,,
      Salaries,"400,000","410,000"
      Expenses,"50,000","52,000"
      Postage,,1
      Account,Actual,Budget
      Fuel,"10,000","12,000"
      Total Police,"460,000","474,001"

      """
    expect result.stderr.contains("Subtotals that add up          0          2")
  })
}

test "a heading isn't joined to the total above it" with scenarios {
  with_tool(() => {
    input = input_for("""
      Revenue                       2026        2027
      Property taxes           1,000,000   1,100,000
      State aid                  200,000     210,000
      Total Revenue            1,200,000   1,310,000
      Expenditures
      Schools                    700,000     750,000
      Town                       450,000     500,000
      Total Expenditures       1,150,000   1,250,000
      """)
    result = run_command("-", input: input)
    expect result.exit_code == 0
    expect result.stdout == """
      Revenue,2026,2027
      Property taxes,"1,000,000","1,100,000"
      State aid,"200,000","210,000"
      Total Revenue,"1,200,000","1,310,000"
      Expenditures,,
      Schools,"700,000","750,000"
      Town,"450,000","500,000"
      Total Expenditures,"1,150,000","1,250,000"

      """
    expect result.stderr.contains("Subtotals that add up          4          4")
  })
}

test "nor is a short heading, below a total that fills its column" with scenarios {
  with_tool(() => {
    input = input_for("""
      Account             Actual     Budget
      Police
        Salaries         400,000    410,000
        Expenses          50,000     52,000
      Total Police       450,000    462,000
      Fire
        Salaries         300,000    310,000
        Expenses          40,000     42,000
      Total Fire         340,000    352,000
      Total Safety       790,000    814,000
      """)
    result = run_command("-", input: input)
    expect result.exit_code == 0
    expect result.stdout == """
      Account,Actual,Budget
      Police,,
      Salaries,"400,000","410,000"
      Expenses,"50,000","52,000"
      Total Police,"450,000","462,000"
      Fire,,
      Salaries,"300,000","310,000"
      Expenses,"40,000","42,000"
      Total Fire,"340,000","352,000"
      Total Safety,"790,000","814,000"

      """
    expect result.stderr.contains("Subtotals that add up          6          6")
  })
}

test "a total whose wording runs on still wraps" with scenarios {
  with_tool(() => {
    input = input_for("""
      Account               Actual     Budget
      Parks
        Salaries            80,000     82,000
        Expenses            15,000     16,000
      Total Parks and       95,000     98,000
      Recreation
      Library
        Salaries            60,000     61,000
        Books                9,000      9,500
      Total Library         69,000     70,500
      """)
    result = run_command("-", input: input)
    expect result.exit_code == 0
    expect result.stdout == """
      Account,Actual,Budget
      Parks,,
      Salaries,"80,000","82,000"
      Expenses,"15,000","16,000"
      Total Parks and Recreation,"95,000","98,000"
      Library,,
      Salaries,"60,000","61,000"
      Books,"9,000","9,500"
      Total Library,"69,000","70,500"

      """
    expect result.stderr.contains("Subtotals that add up          4          4")
  })
}

test "a page column under another name is refused" with scenarios {
  with_tool(() => {
    input = """
      page_number,x0,top,x1,bottom,text
      1,0,0,24,10,Item
      1,126,0,162,10,Budget
      1,0,14,48,24,Salaries
      1,126,14,162,24,"41,000"
      2,0,0,48,10,Expenses
      2,132,0,162,10,"5,200"
      2,0,14,30,24,Total
      2,126,14,162,24,"46,200"
      """
    expect run_command(each("-", "- --out table"), input: input)
      == refusal("can't read the words: rename the column \"page_number\" to \"page\"")
    expect read_file("table") is none
  })
}

test "a negative counts with an en dash, or with its signs printed apart" with scenarios {
  with_tool(() => {
    input = input_for("""
      Item                    FY25        FY26        FY27
      Police
        Salaries           400,000     410,000     425,000
        Expenses            50,000      52,000      54,500
        Refunds               –400      -$ 400      ( 400)
      Total Police         449,600     461,600     479,100
      """)
    result = run_command("-", input: input)
    expect result.exit_code == 0
    expect result.stdout == """
      Item,FY25,FY26,FY27
      Police,,,
      Salaries,"400,000","410,000","425,000"
      Expenses,"50,000","52,000","54,500"
      Refunds,–400,-$ 400,( 400)
      Total Police,"449,600","461,600","479,100"

      """
    expect result.stderr.ends_with("add up          3          3\n\nKept the new table.\n")
  })
}

test "a misread item is named, after the total that it spoils" with scenarios {
  with_tool(() => {
    input = input_for("""
      Item                    FY26        FY27
      Police
        Salaries           410,000     425,000
        Expenses             2,O00      54,500
        Fuel                 8,000       9,000
      Total Police         420,000     488,500
      """)
    result = run_command("-", input: input)
    expect result.exit_code == 0
    expect result.stdout == """
      Item,FY26,FY27
      Police,,
      Salaries,"410,000","425,000"
      Expenses,"2,O00","54,500"
      Fuel,"8,000","9,000"
      Total Police,"420,000","488,500"

      """
    expect result.stderr.lines()[7..] == [
      "Kept the new table.",
      `Row 6 (page 1, "Total Police"), column 2: printed 420,000, but rows 3 to 5 add up to 418,000.`,
      `Row 4 (page 1, "Expenses"), column 2: can't read "2,O00" as an amount.`,
    ]
  })
}

test "a misread total is named, but a heading or a percentage isn't" with scenarios {
  with_tool(() => {
    input = input_for("""
      Item                    FY26     2027 Budget     Change
      Police
        Salaries           410,000         425,000       3.7%
        Expenses            52,000          54,500       4.8%
      Total Police         462,OOO         479.500       3.8%
      """)
    result = run_command("-", input: input)
    expect result.exit_code == 0
    expect result.stdout == """
      Item,FY26,2027 Budget,Change
      Police,,,
      Salaries,"410,000","425,000",3.7%
      Expenses,"52,000","54,500",4.8%
      Total Police,"462,OOO",479.500,3.8%

      """
    expect result.stderr.lines()[7..] == [
      "Kept the new table.",
      `Row 5 (page 1, "Total Police"), column 2: can't read "462,OOO" as an amount.`,
      `Row 5 (page 1, "Total Police"), column 3: can't read "479.500" as an amount.`,
    ]
  })
}

test "a department's heading isn't joined to its first item" with scenarios {
  with_tool(() => {
    input = input_for("""
      Item                          FY26           FY27
      Police Department
        Salaries                 410,000        425,000
        Expenses                  52,000         54,500
        Total                    462,000        479,500

      Fire Department
        Salaries                 310,000        325,000
        Expenses                  42,000         44,500
        Total                    352,000        369,500
      """)
    result = run_command("-", input: input)
    expect result.exit_code == 0
    expect result.stdout == """
      Item,FY26,FY27
      Police Department,,
      Salaries,"410,000","425,000"
      Expenses,"52,000","54,500"
      Total,"462,000","479,500"
      Fire Department,,
      Salaries,"310,000","325,000"
      Expenses,"42,000","44,500"
      Total,"352,000","369,500"

      """
    expect result.stderr.contains("Subtotals that add up          4          4")
  })
}

test "a label with a hanging indent still wraps" with scenarios {
  with_tool(() => {
    input = input_for("""
      Item                            FY26        FY27
      Salaries                     410,000     425,000
      Regional Dispatch Center
        Assessment                  30,000      31,000
      Expenses                      52,000      54,500
      Total                        492,000     510,500
      """)
    result = run_command("-", input: input)
    expect result.exit_code == 0
    expect result.stdout == """
      Item,FY26,FY27
      Salaries,"410,000","425,000"
      Regional Dispatch Center Assessment,"30,000","31,000"
      Expenses,"52,000","54,500"
      Total,"492,000","510,500"

      """
    expect result.stderr.contains("Subtotals that add up          2          2")
  })
}

test "an item of 2000 below the column headings is added" with scenarios {
  with_tool(() => {
    input = input_for("""
      Item                 Budget
      Moderator              2000
      Salaries               4100
      Expenses                520
      Total                  6620
      """)
    result = run_command("-", input: input)
    expect result.exit_code == 0
    expect result.stdout == "Item,Budget\nModerator,2000\nSalaries,4100\nExpenses,520\nTotal,6620\n"
    expect result.stderr.ends_with("add up          1          1\n\nKept the new table.\n")
  })
}

test "a total of 2000 at the top of a page is checked, but a year there isn't added"
    with scenarios {
  with_tool(() => {
    input = input_for("""
      Fiscal Year            2027
      Salaries               1500
      Expenses                400
      ~
      Total                  2000
      """)
    result = run_command("-", input: input)
    expect result.exit_code == 0
    expect result.stdout == "Fiscal Year,2027\nSalaries,1500\nExpenses,400\nTotal,2000\n"
    expect result.stderr.lines().last()
      == `Row 4 (page 2, "Total"), column 2: printed 2,000, but rows 2 to 3 add up to 1,900.`
  })
}

test "a total with no label isn't added twice" with scenarios {
  with_tool(() => {
    input = input_for("""
      Item                        FY26        FY27
      Police
        Salaries               420,000     436,000
        Expenses                54,000      55,000
                               474,000     491,000
      Fire
        Salaries               215,000     221,000
        Expenses                32,000      33,000
                               247,000     254,000
      Total Public Safety      721,000     745,000
      """)
    result = run_command("-", input: input)
    expect result.exit_code == 0
    expect result.stdout == """
      Item,FY26,FY27
      Police,,
      Salaries,"420,000","436,000"
      Expenses,"54,000","55,000"
      ,"474,000","491,000"
      Fire,,
      Salaries,"215,000","221,000"
      Expenses,"32,000","33,000"
      ,"247,000","254,000"
      Total Public Safety,"721,000","745,000"

      """
    expect result.stderr.contains("Subtotals that add up          1          6")
  })
}

test "it's found in both tables, unless the input marks a word" with scenarios {
  with_tool(() => {
    (mark, count) = each(("", 2), ("false", 2), ("true", 0))
    input = """
      x0,top,x1,bottom,text,subtotal
      0,0,24,10,Fire,{mark}
      0,14,18,24,4.5%,
      60,14,72,24,10,
      120,14,132,24,20,
      0,28,18,38,4.5%,
      60,28,72,38,10,
      120,28,132,38,20,
      """
    expect run_command("-", input: input).stderr
      .contains("Subtotals that add up          {count}          {count}")
  })
}

// Runs the command for a list of items, and expects the same table and report as without one.
fn run_for_items(picture: Str) -> CommandResult {
  plain = run_command("-", input: input_for(picture))
  result = run_command("- --out table --items -", input: input_for(picture))
  expect result.exit_code == 0 and result.stderr == plain.stderr
  expect read_file("table") == plain.stdout
  result
}

test "the items are listed with their sections, across pages" with scenarios {
  with_tool(() => {
    result = run_for_items("""
                                          FY2026      FY2027
      Account  Description                Budget    Proposed    Change
               PUBLIC SAFETY
                 Police
      5110         Salaries            $ 420,000   $ 436,000      3.8%
      5130         Overtime               35,000      36,000      2.9%

      Town of Ashby                                             Page 1
      ~
                                          FY2026      FY2027
      Account  Description                Budget    Proposed    Change
      5290         Grant offset          (4,000)     (5,000)
                 Total Police            451,000     467,000      3.5%
                 Fire
      5110         Salaries              215,000     221,000      2.8%
      5200         Expenses                    -      33,000
                 Fire Total              215,000     245,000     18.1%
               Total Public Safety       666,000     721,000      8.3%
      0900     Reserve Fund               20,000      20,000      0.0%
               GRAND TOTAL               686,000     741,000      8.0%

      Town of Ashby                                             Page 2
      """)
    expect result.stdout == """
      row,page,check,section 1,section 2,section 3,Account,Description,FY2026 Budget,FY2027 Proposed,Change
      4,1,ok,GRAND TOTAL,Public Safety,Police,5110,Salaries,420000,436000,3.8%
      5,1,ok,GRAND TOTAL,Public Safety,Police,5130,Overtime,35000,36000,2.9%
      8,2,ok,GRAND TOTAL,Public Safety,Police,5290,Grant offset,-4000,-5000,
      11,2,mismatch,GRAND TOTAL,Public Safety,Fire,5110,Salaries,215000,221000,2.8%
      12,2,mismatch,GRAND TOTAL,Public Safety,Fire,5200,Expenses,,33000,
      15,2,ok,GRAND TOTAL,,,0900,Reserve Fund,20000,20000,0.0%

      """
    expect result.stderr.contains(
      `Row 13 (page 2, "Fire Total"), column 4: printed 245,000, but rows 11 to 12 add up to 254,000.`
    )
  })
}

test "totals that only say Total are named by their headings, or their rows" with scenarios {
  with_tool(() => {
    result = run_for_items("""
      Item                        FY26        FY27
      Culture
        Library
          Salaries              60,000      61,000
          Books                  9,000       9,500
        Subtotal                69,000      70,500
        Parks
          Salaries              80,000      82,000
          Mowing                15,000      16,000
        Subtotal                95,000      98,000
      Total                    164,000     168,500
          Interest               7,000       6,000
          Principal             30,000      30,000
      Total                     37,000      36,000
      Reserve Fund              20,000      25,000
      """)
    expect result.stdout == """
      row,page,check,section 1,section 2,Item,FY26,FY27
      4,1,ok,Culture,Library,Salaries,60000,61000
      5,1,ok,Culture,Library,Books,9000,9500
      8,1,ok,Culture,Parks,Salaries,80000,82000
      9,1,ok,Culture,Parks,Mowing,15000,16000
      12,1,ok,row 14,,Interest,7000,6000
      13,1,ok,row 14,,Principal,30000,30000
      15,1,no total,,,Reserve Fund,20000,25000

      """
    expect result.stderr.contains("Kept the new table.")
  })
}

test "a row with no label is listed only if it isn't a total" with scenarios {
  with_tool(() => {
    result = run_for_items("""
      Item                        FY26        FY27
      Police
        Salaries               420,000     436,000
        Expenses                54,000      55,000
                               474,000     491,000
      Fire
        Salaries               215,000     221,000
        Expenses                32,000      33,000
                                 1,000       1,500
      Total Fire               248,000     255,500
      Total Public Safety      722,000     746,500
      """)
    expect result.stdout == """
      row,page,check,section 1,section 2,Item,FY26,FY27
      3,1,ok,Public Safety,Police,Salaries,420000,436000
      4,1,ok,Public Safety,Police,Expenses,54000,55000
      7,1,ok,Public Safety,Fire,Salaries,215000,221000
      8,1,ok,Public Safety,Fire,Expenses,32000,33000
      9,1,ok,Public Safety,Fire,,1000,1500

      """
    expect result.stderr.contains("Kept the new table.")
  })
}

test "the first department's name doesn't go to the whole town's total" with scenarios {
  with_tool(() => {
    result = run_for_items("""
                Operating Budget
      Item                   FY2026     FY2027
      Moderator
        Salary                  500        500
      Selectmen
        Salaries              6,000      6,000
        Expenses              2,500      2,700
        Total                 8,500      8,700
      Clerk
        Salary               41,000     42,000
        Elections             3,000      9,000
        Total                44,000     51,000
      Total                  53,000     60,200
      """)
    expect result.stdout == """
      row,page,check,section 1,section 2,Item,FY2026,FY2027
      4,1,ok,Operating Budget,,Salary,500,500
      6,1,ok,Operating Budget,Selectmen,Salaries,6000,6000
      7,1,ok,Operating Budget,Selectmen,Expenses,2500,2700
      10,1,ok,Operating Budget,Clerk,Salary,41000,42000
      11,1,ok,Operating Budget,Clerk,Elections,3000,9000

      """
    expect result.stderr.contains("Kept the new table.")
  })
}

test "one total under two departments is named by its row" with scenarios {
  with_tool(() => {
    result = run_for_items("""
      Item                   FY2026     FY2027
      Police
        Salaries             60,000     61,000
        Expenses              2,500      2,700
      Fire
        Salaries             41,000     42,000
        Hoses                 3,000      9,000
      Total                 106,500    114,700
      """)
    expect result.stdout == """
      row,page,check,section 1,Item,FY2026,FY2027
      3,1,ok,row 8,Salaries,60000,61000
      4,1,ok,row 8,Expenses,2500,2700
      6,1,ok,row 8,Salaries,41000,42000
      7,1,ok,row 8,Hoses,3000,9000

      """
    expect result.stderr.contains("Kept the new table.")
  })
}

test "a department keeps its name over its own subheadings" with scenarios {
  with_tool(() => {
    result = run_for_items("""
      Item and its description          FY2026     FY2027
      Police
      Personnel
        Salaries                        60,000     61,000
        Overtime                         4,000      4,500
      Subtotal                          64,000     65,500
      Expenses
        Fuel                             2,500      2,700
        Radios                           1,100      1,200
      Subtotal                           3,600      3,900
      Total                             67,600     69,400
      Fire
      Personnel
        Salaries                        41,000     42,000
        Stipends                         5,000      5,200
      Expenses
        Hoses                            3,000      9,000
        Ladders                            700        800
      Total                             49,700     57,000
      """)
    expect result.stdout == """
      row,page,check,section 1,section 2,Item and its description,FY2026,FY2027
      4,1,ok,Police,Personnel,Salaries,60000,61000
      5,1,ok,Police,Personnel,Overtime,4000,4500
      8,1,ok,Police,Expenses,Fuel,2500,2700
      9,1,ok,Police,Expenses,Radios,1100,1200
      14,1,ok,Fire,,Salaries,41000,42000
      15,1,ok,Fire,,Stipends,5000,5200
      17,1,ok,Fire,,Hoses,3000,9000
      18,1,ok,Fire,,Ladders,700,800

      """
    expect result.stderr.contains("Kept the new table.")
  })
}

test "and over an indented note, or a page break" with scenarios {
  with_tool(() => {
    result = run_for_items("""
      Item and its description          FY2026     FY2027
      Highway
        Salaries                        60,000     61,000
        Overtime                         4,000      4,500
        Winter
          Salt                          12,000     13,000
          Sand                           2,500      2,700
      Page 1
      ~
      Item and its description          FY2026     FY2027
      Highway (continued)
        Paving                          41,000     42,000
        Signs                            3,000      9,000
      Total                            122,500    132,200
      Page 2
      """)
    expect result.stdout == """
      row,page,check,section 1,Item and its description,FY2026,FY2027
      3,1,ok,Highway,Salaries,60000,61000
      4,1,ok,Highway,Overtime,4000,4500
      6,1,ok,Highway,Salt,12000,13000
      7,1,ok,Highway,Sand,2500,2700
      11,2,ok,Highway,Paving,41000,42000
      12,2,ok,Highway,Signs,3000,9000

      """
    expect result.stderr.contains("Kept the new table.")
  })
}

test "ruled lines and rows of dashes don't name columns or sections" with scenarios {
  with_tool(() => {
    result = run_for_items("""
      Item                   FY2026     FY2027        %
      -----------------     -------    -------    -----
      Selectmen
      -------------------------------------------------
        Stipends                  -          -        -
        Salaries              6,000      6,000     0.0%
        Expenses              2,500      2,700     8.0%
      Total                   8,500      8,700     2.4%
      """)
    expect result.stdout == """
      row,page,check,section 1,Item,FY2026,FY2027,%
      6,1,ok,Selectmen,Salaries,6000,6000,0.0%
      7,1,ok,Selectmen,Expenses,2500,2700,8.0%

      """
    expect result.stderr.contains("Kept the new table.")
  })
}

test "nor does a ruled line that the table has in a heading's or a total's cell" with scenarios {
  with_tool(() => {
    result = run_for_items("""
      Item                   FY2026     FY2027
      SELECTMEN
      ---------^

        Salaries              6,000      6,000
        Expenses              2,500      2,700
      Total                   8,500      8,700
      Clerk
        Salary               41,000     42,000
        Elections             3,000      9,000
      ------------------
      TOTAL                  44,000     51,000
      """)
    expect result.stdout == """
      row,page,check,section 1,Item,FY2026,FY2027
      3,1,ok,SELECTMEN,Salaries,6000,6000
      4,1,ok,SELECTMEN,Expenses,2500,2700
      7,1,ok,Clerk,Salary,41000,42000
      8,1,ok,Clerk,Elections,3000,9000

      """
  })
}

test "totals with no label are found in a budget with one column" with scenarios {
  with_tool(() => {
    result = run_for_items("""
      Item               Appropriation
      Selectmen
        Salaries                 6,000
        Expenses                 2,500
                                 8,500
      Clerk
        Salary                  41,000
        Elections                3,000
                                44,000
      Total                     52,500
                                     1
      ~
      Item               Appropriation
      Water
        Wages                   30,000
        Pumps                    7,250
                                37,250
                                     2
      """)
    expect result.stdout == """
      row,page,check,section 1,section 2,Item,Appropriation
      3,1,ok,row 10,Selectmen,Salaries,6000
      4,1,ok,row 10,Selectmen,Expenses,2500
      7,1,ok,row 10,Clerk,Salary,41000
      8,1,ok,row 10,Clerk,Elections,3000
      14,2,ok,Water,,Wages,30000
      15,2,ok,Water,,Pumps,7250

      """
    expect result.stderr.contains("Kept the new table.")
  })
}

test "and in a department that only has figures for one year" with scenarios {
  with_tool(() => {
    result = run_for_items("""
      Item                   FY2026     FY2027
      Capital
        Truck                           40,000
        Plow                             5,000
                                        45,000
      Clerk
        Salary               41,000     42,000
        Elections             3,000      9,000
                             44,000     51,000
      Grand Total            44,000     96,000
                                            17
      """)
    expect result.stdout == """
      row,page,check,section 1,section 2,Item,FY2026,FY2027
      3,1,ok,Grand Total,Capital,Truck,,40000
      4,1,ok,Grand Total,Capital,Plow,,5000
      7,1,ok,Grand Total,Clerk,Salary,41000,42000
      8,1,ok,Grand Total,Clerk,Elections,3000,9000

      """
    expect result.stderr.contains("Kept the new table.")
  })
}

test "a running page number isn't a total, even if it adds up" with scenarios {
  with_tool(() => {
    result = run_for_items("""
      Clerk
        Stamps       3
        Pens         4
                     7
      ~
      Fire
        Hose        20
        Rope        10
                    30
                     8
      """)
    expect result.stdout == """
      row,page,check,section 1,column 1,column 2
      2,1,no total,,Stamps,3
      3,1,no total,,Pens,4
      6,2,ok,Fire,Hose,20
      7,2,ok,Fire,Rope,10

      """
  })
}

test "a name loses the word that joins it to its mark, and is never just Department"
    with scenarios {
  with_tool(() => {
    result = run_for_items("""
      Item                           FY2026     FY2027
      Selectmen
        Salaries                      6,000      6,000
        Expenses                      2,500      2,700
      Total for Selectmen             8,500      8,700
      Town Clerk
        Salary                       41,000     42,000
        Elections                     3,000      9,000
      Total - Clerk                  44,000     51,000
      Fire
        Wages                        30,000     31,000
        Hoses                           700        800
      Department Total               30,700     31,800
      Police
        Wages                        60,000     61,000
        Fuel                          2,100      2,200
      TOTAL DEPT.                    62,100     63,200
      General Fund - Total          145,300    154,700
      """)
    expect result.stdout == """
      row,page,check,section 1,section 2,Item,FY2026,FY2027
      3,1,ok,General Fund,Selectmen,Salaries,6000,6000
      4,1,ok,General Fund,Selectmen,Expenses,2500,2700
      7,1,ok,General Fund,Clerk,Salary,41000,42000
      8,1,ok,General Fund,Clerk,Elections,3000,9000
      11,1,ok,General Fund,Fire,Wages,30000,31000
      12,1,ok,General Fund,Fire,Hoses,700,800
      15,1,ok,General Fund,Police,Wages,60000,61000
      16,1,ok,General Fund,Police,Fuel,2100,2200

      """
    expect result.stderr.contains("Kept the new table.")
  })
}

test "the list's amounts are plain numbers, and an unread one stays as printed" with scenarios {
  with_tool(() => {
    result = run_for_items("""
      Clerk
        Postage ............    $ 1,200.50      $ 1,300.00
        Printing, binding ..        800.25*            n/a
        Refunds ............        100.00-         –50.00
        Total Clerk ........      1,900.75        1,250.00
      Elections
        Poll workers .......      2,O00.00        2,500.00
        Ballots ............        600.00          700.00
        Total Elections ....      2,600.00        3,200.00
      """)
    expect result.stdout == """
      row,page,check,section 1,column 1,column 2,column 3
      2,1,ok,Clerk,Postage,1200.50,1300.00
      3,1,ok,Clerk,"Printing, binding",800.25,n/a
      4,1,ok,Clerk,Refunds,-100.00,-50.00
      7,1,unread,Elections,Poll workers,"2,O00.00",2500.00
      8,1,mismatch,Elections,Ballots,600.00,700.00

      """
    expect result.stderr.contains(`can't read "2,O00.00" as an amount.`)
  })
}

test "the list is of the old table, if that's the one that's kept" with scenarios {
  with_tool(() => {
    result = run_for_items("""
      Pay     10   20
      Gas     10   20
      Hose    10   20
      Total        30   60
      """)
    expect result.stdout == """
      row,page,check,section 1,column 1,column 2,column 3
      1,1,ok,row 4,Pay,10,20
      2,1,ok,row 4,Gas,10,20
      3,1,ok,row 4,Hose,10,20

      """
    expect result.stderr.contains("Kept the old table")
  })
}

test "--items saves the list, wherever the table goes" with scenarios {
  with_tool(() => {
    options = each("", " --out table")
    input = input_for("Pay     1")
    expect run_command("-{options} --items list", input: input)
      == run_command("-{options}", input: input)
    expect read_file("list") == "row,page,check,column 1,column 2\n1,1,no total,Pay,1\n"
  })
}

test "--items is refused if it would share a place with the words or the table" with scenarios {
  with_tool(() => {
    expect run_command("in --items -")
      == refusal("--items - needs --out, or the table would be printed too")
    expect run_command("in --out table --items ./in")
      == refusal("--items would overwrite the words")
    expect run_command("in --out table --items {each("table", "./table")}")
      == refusal("--items would overwrite the table")
    expect read_file("table") is none and read_file("in") == "{header}1,0,0,24,10,Fire\n"
  })
}

test "if the list can't be saved, the table and the report are still written" with scenarios {
  with_tool(() => {
    plain = run_command("in")
    expect run_command("in --items nowhere/list") == CommandResult {
      exit_code: 3,
      stdout: plain.stdout,
      stderr: "{plain.stderr}budget-table: can't write the items: \"nowhere/list\": no such file or folder\n",
    }
  })
}

test "whatever fails, the saved list is whole or not there" with scenarios {
  with_tool(() => check_all_or_nothing("in --items list"))
}

const town_report = """
  Report of the Select Board
  The board met often this year and thanks all who served.
  ~
  Account             FY2026    FY2027
  Police
    Salaries          40,000    42,000
    Fuel               5,000     6,000
  Total Police        45,000    48,000
  Highway
    Paving            20,000    25,000
  ~
  Account             FY2026    FY2027
    Salt               3,000     4,000
    Sand               1,000     1,500
  Total Highway       24,000    30,500
  ~
  Fund    Opened   Principal   Income   Spent   Balance
  Poor      1884       9,000      300     100     9,200
  School    1902       4,000      150      50     4,100
  ~
  Account             FY2026    FY2027
  Library
    Books              7,000     7,500
    Heat               2,500     2,600
  Total Library        9,500    10,100
  """

const police_and_highway = """
  Account,FY2026,FY2027
  Police,,
  Salaries,"40,000","42,000"
  Fuel,"5,000","6,000"
  Total Police,"45,000","48,000"
  Highway,,
  Paving,"20,000","25,000"
  Account,FY2026,FY2027
  Salt,"3,000","4,000"
  Sand,"1,000","1,500"
  Total Highway,"24,000","30,500"

  """

test "--pages leaves out a report's prose and its other tables" with scenarios {
  with_tool(() => {
    result = run_command("- --pages 2-3", input: input_for(town_report))
    expect result.exit_code == 0 and result.stdout == police_and_highway
    expect result.stderr.ends_with("4\n\nKept the new table.\n")
  })
}

test "the pages come once each, in their usual order" with scenarios {
  with_tool(() => {
    library = """
      Account,FY2026,FY2027
      Library,,
      Books,"7,000","7,500"
      Heat,"2,500","2,600"
      Total Library,"9,500","10,100"

      """
    result = run_command("- --pages 5-999999999999,3,2-3", input: input_for(town_report))
    expect result.exit_code == 0 and result.stdout == police_and_highway + library
    expect result.stderr.ends_with("6\n\nKept the new table.\n")
  })
}

test "a total doesn't add up if some of its items were left out" with scenarios {
  with_tool(() => {
    result = run_command("- --pages 3", input: input_for(town_report))
    expect result.exit_code == 0
    expect result.stdout == """
      Account,FY2026,FY2027
      Salt,"3,000","4,000"
      Sand,"1,000","1,500"
      Total Highway,"24,000","30,500"

      """
    expect result.stderr.lines()[8..] == [
      `Row 4 (page 3, "Total Highway"), column 2: printed 24,000, but rows 2 to 3 add up to 4,000.`,
      `Row 4 (page 3, "Total Highway"), column 3: printed 30,500, but rows 2 to 3 add up to 5,500.`,
    ]
  })
}

test "if it has no label, it's then taken for an item" with scenarios {
  with_tool(() => {
    write_file("in", input_for("Pay     10   20\n~\nGas      1    2\n        11   22"))
    expect run_command("in --pages 1-2 --out table --items -").stdout.lines()[1..]
      == ["1,1,ok,row 3,Pay,10,20", "2,2,ok,row 3,Gas,1,2"]
    expect run_command("in --pages 2 --out table --items -").stdout.lines()[1..]
      == ["1,2,no total,Gas,1,2", "2,2,no total,,11,22"]
  })
}

test "rows are numbered from 1, pages keep their numbers, and an empty one is skipped"
    with scenarios {
  with_tool(() => {
    result = run_command("- --pages 5,6 --out table --items -", input: input_for(town_report))
    expect result.exit_code == 0
    expect result.stdout == """
      row,page,check,section 1,Account,FY2026,FY2027
      3,5,ok,Library,Books,7000,7500
      4,5,ok,Library,Heat,2500,2600

      """
  })
}

fn with_marked_totals(picture: Str, marked_pages: [Int]) -> Text {
  marked_input(picture, word => word.text == "Total" and marked_pages.has(word.page))
}

test "the input's marks only replace the printed ones if one is on a picked page" with scenarios {
  with_tool(() => {
    input = with_marked_totals(town_report, marked_pages: [5])
    result = run_command("- --pages 2 --out table --items -", input: input)
    expect result.exit_code == 0
    expect result.stdout == """
      row,page,check,section 1,Account,FY2026,FY2027
      3,2,ok,Police,Salaries,40000,42000
      4,2,ok,Police,Fuel,5000,6000
      7,2,no total,,Paving,20000,25000

      """

    // Unmarked, Total Police is an item like any other, so the heading below may be joined to it.
    expect run_command("- --pages 2,5 --out table --items -", input: input).stdout == """
      row,page,check,section 1,Account,FY2026,FY2027
      3,2,no total,,Salaries,40000,42000
      4,2,no total,,Fuel,5000,6000
      5,2,no total,,Total Police Highway,45000,48000
      6,2,no total,,Paving,20000,25000
      9,5,ok,Library,Books,7000,7500
      10,5,ok,Library,Heat,2500,2600

      """
  })
}

test "nothing is written for a bad list, for no words, or for a bad record on any page"
    with scenarios {
  with_tool(() => {
    write_file("in", input_for(town_report))
    command = "in{each("", " --out table --items list")}"
    expect run_command("{command} --pages 3-2") == refusal("--pages has a range that runs backward")
    expect run_command("{command} --pages{each(" 2,,3", "=", "=-3")}")
      == refusal("--pages has to be page numbers and ranges with commas between them, as in 3-5,8")
    expect run_command("{command} --pages 7-9") == refusal("there are no words on those pages")

    write_file("in", "{header}1,0,0,24,10,Fire\n2,9,0,1,10,Police\n")
    expect run_command("{command} --pages {each(1, 3)}")
      == refusal("can't read the words: x0 must be at most x1, and top at most bottom, on line 3")
    expect read_file("table") is none and read_file("list") is none
  })
}

test "an input with no words is only refused with --pages" with scenarios {
  with_tool(() => {
    expect run_command("-", input: header).exit_code == 0
    expect run_command("- --pages 1", input: header) == refusal("there are no words on those pages")
  })
}

test "an input with no page column is all page 1, and no page is lost without --pages"
    with scenarios {
  with_tool(() => {
    expect run_command("- --pages 1", input: "x0,top,x1,bottom,text\n0,0,24,10,Fire\n").stdout
      == "Fire\n"
    expect run_command("-", input: "{header}0,0,0,24,10,Fire\n-1,0,0,18,10,Pay\n").stdout
      == "Pay\nFire\n"
  })
}

test "the help gives --pages" with scenarios {
  with_tool(() => { expect run_command("--help").stdout.contains("--pages LIST") })
}

// No two of these differ by just a whole number, so none of them is ever a running line.
table ReportLine | text: Str {
  prose          | "The board met often and thanks all who served."
  other_table    | "Poor   1884   9,000   300"
  years          | "Account               2026       2027"
  heading        | "Police"
  item           | "  Pay                  100        200"
  with_commas    | "  Hose               1,000      2,000"
  misread        | "  Gas                  1O0        200"
  total          | "Total                  100        200"
  unlabeled      | "                       100        200"
}

type ReportLines = List<ReportLine> where it.size <= 6
data ReportPage { lines: ReportLines, is_picked: Bool, is_marked: Bool }
type Report = List<ReportPage> where 1 <= it.size <= 4

fn numbers_where(drawn: Report, test_page: fn(ReportPage) -> Bool) -> List<Int> {
  List.filled_by(drawn.size, at => at + 1).filter(number => test_page(drawn[number - 1]))
}

// Returns the input for some of a report's pages, which keep their numbers.
fn input_of(drawn: Report, is_kept: fn(ReportPage) -> Bool) -> Text {
  pictures = drawn.map(page => {
    if is_kept(page) { page.lines.map(line => line.text).join("\n") } else { "" }
  })

  with_marked_totals(pictures.join("\n~\n"), numbers_where(drawn, page => page.is_marked))
}

// Returns the result, which has the list and the report, and then the table.
fn all_output(options: Str, input: Str) -> (CommandResult, Text?) {
  (run_command("- --out table --items -{options}", input: input), read_file("table"))
}

test "picking pages is like cutting the file by hand, and writes just their words" (drawn: Report)
    with scenarios {
  with_tool(() => {
    list = ([9] + numbers_where(drawn, page => page.is_picked)).map(page => "{page}").join(",")
    (result, written) = all_output(" --pages {list}", input_of(drawn, _ => true))
    lines = drawn.filter(page => page.is_picked).flat_map(page => copy page.lines)
    if lines.is_empty() {
      expect result == refusal("there are no words on those pages") and written is none
      return
    }

    expect (result, written) == all_output("", input_of(drawn, page => page.is_picked))
    cells = csv.rows(written else panic("the table was saved"), ',').flat_map(row => copy row)
    expect cells.join(" ").words().list().sorted()
      == lines.map(line => line.text).join(" ").words().list().sorted()
  })
}

test "picking every page is like leaving the option out" (drawn: Report) with scenarios {
  with_tool(() => {
    input = input_of(drawn, _ => true) + "5,0,0,18,10,End,\n"
    expect all_output(" --pages 4-9,1-3", input) == all_output("", input)
  })
}

const numbered_report = """
  Town of Ashby                      41
  Account             Actual     Budget
    Salaries         400,000    410,000
  Total Police       400,000    410,000
  ~
  Town of Ashby                      42
    Salaries         300,000    310,000
    Hose              40,000     42,000
  Total Fire         340,000    352,042
  """

test "a page that's picked alone doesn't have its running page number added or listed"
    with scenarios {
  with_tool(() => {
    result = run_command("- --pages 2 --out table --items -", input: input_for(numbered_report))
    expect result.stderr.lines().last()
      == `Row 4 (page 2, "Total Fire"), column 3: printed 352,042, but rows 2 to 3 add up to 352,000.`
    expect result.stdout.lines()[1..]
      == ["2,2,mismatch,Fire,Salaries,300000,310000", "3,2,mismatch,Fire,Hose,40000,42000"]
    expect read_file("table") == """
      Town of Ashby,,42
      Salaries,"300,000","310,000"
      Hose,"40,000","42,000"
      Total Fire,"340,000","352,042"

      """
  })
}

test "nor is that number taken for a total" with scenarios {
  with_tool(() => {
    input = input_for("Pay     3\nGas     4\n        7\n~\nPay     1\n        8")
    expect run_command("- --pages 1 --out table --items -", input: input).stdout.lines()[1..]
      == ["1,1,no total,Pay,3", "2,1,no total,Gas,4"]
  })
}

test "years that are set left over their figures name those columns" with scenarios {
  with_tool(() => {
    result = run_for_items("""
      Account            2025            2026            2027
      Police
        Salaries              4,000           4,500           4,100
        Fuel                    200             300             250
      Total Police            4,200           4,800           4,350
      """)
    expect result.stderr.contains("Kept the new table.")
    expect result.stdout == """
      row,page,check,section 1,Account,2025,2026,2027
      3,1,ok,Police,Salaries,4000,4500,4100
      4,1,ok,Police,Fuel,200,300,250

      """
  })
}

test "headings that are one space apart are split where the columns end" with scenarios {
  with_tool(() => {
    input = input_for("""
      Account       2025 Actual 2026 Budget 2027 Budget
      Police
        Salaries          4,000       4,500       4,100
        Fuel                200         300         250
      Total Police        4,200       4,800       4,350
      """)
    result = run_command("-", input: input)
    expect result.stderr.contains("Kept the new table.")
    expect result.stdout == """
      Account,2025 Actual,2026 Budget,2027 Budget
      Police,,,
      Salaries,"4,000","4,500","4,100"
      Fuel,200,300,250
      Total Police,"4,200","4,800","4,350"

      """
  })
}

const wide_page = """
  Account                                                   FY2026          FY2027
  Police
    Salaries                                                40,000          41,000
    Overtime                                                 6,000           7,000
    Fuel                                                     2,000           2,500
  Total Police                                              48,000          50,500
  Fire
    Salaries                                                30,000          31,000
    Hose                                                     1,000           1,200
  Total Fire                                                31,000          32,200
  """

test "a tilted page keeps each year's figures with their labels" with scenarios {
  with_tool(() => {
    input = tilted_input(wide_page, [each(0.7, -0.7)], Skew.sheared)
    result = run_command("- --out table --items -", input: input)
    expect result.stderr.ends_with("Kept the new table.\n")
    expect result.stdout == """
      row,page,check,section 1,Account,FY2026,FY2027
      3,1,ok,Police,Salaries,40000,41000
      4,1,ok,Police,Overtime,6000,7000
      5,1,ok,Police,Fuel,2000,2500
      8,1,ok,Fire,Salaries,30000,31000
      9,1,ok,Fire,Hose,1000,1200

      """
  })
}

test "each page has its own tilt" with scenarios {
  with_tool(() => {
    picture = """
      {wide_page}
      ~
      Account                                                   FY2026          FY2027
      Highway
        Salaries                                                25,000          26,000
        Paving                                                                  60,000
        Road Salt                                                9,000           9,500
      Total Highway                                             34,000          95,500
      Library
        Salaries                                                20,000          21,000
        Books                                                    4,000           4,400
      Total Library                                             24,000          25,400
      Grand Total                                              137,000         203,600
      """
    result = run_command("-", input: tilted_input(picture, [-0.9, 0.45], Skew.turned))
    expect result.stderr.ends_with("Kept the new table.\n")
    expect result.stdout == """
      Account,FY2026,FY2027
      Police,,
      Salaries,"40,000","41,000"
      Overtime,"6,000","7,000"
      Fuel,"2,000","2,500"
      Total Police,"48,000","50,500"
      Fire,,
      Salaries,"30,000","31,000"
      Hose,"1,000","1,200"
      Total Fire,"31,000","32,200"
      Account,FY2026,FY2027
      Highway,,
      Salaries,"25,000","26,000"
      Paving,,"60,000"
      Road Salt,"9,000","9,500"
      Total Highway,"34,000","95,500"
      Library,,
      Salaries,"20,000","21,000"
      Books,"4,000","4,400"
      Total Library,"24,000","25,400"
      Grand Total,"137,000","203,600"

      """
  })
}

// The ways to print an item. Its figures go at the #.
table PrintedItem | lines: Str {
  short           | "  Fuel#"
  two_words       | "  Road Salt#"
  figures_first   | "  Snow and ice#\n  removal^"
  figures_last    | "  Dues, fees and\n  Subscriptions#"
  no_figures      | "  Grants"
}

type Hundredths = Int where -100 <= it <= 100  // of a degree
type Items = List<PrintedItem> where it.size <= 12
data ScannedPage { items: Items, tilt: Hundredths, has_title: Bool }
type ScannedPages = List<ScannedPage> where 1 <= it.size <= 3
type LabelWidth = Int where 18 <= it <= 110
type YearCount = Int where 1 <= it <= 3

data Scan { pages: ScannedPages, label_width: LabelWidth, years: YearCount, skew: Skew }

fn Scan.lines(self, pattern: Str, cell: fn(Int) -> Text) -> Text {
  cells = List.filled_by(@years, year => cell(year).pad_start(12))
  with_figures(pattern, @label_width, cells.join(""))
}

fn Scan.picture(self, page: ScannedPage) -> Text {
  var lines: List<Text> = if page.has_title { ["Town of Ashby"] } else { [] }
  lines.push(@lines("Account#", year => "FY{2025 + year}"))
  lines.push("Public Works")
  var sum = 0
  for at, item in [PrintedItem.short] + page.items {
    amount = 700 * (at + 1)
    lines.push(@lines(item.lines, year => (amount * (year + 1)).with_commas()))
    if item.lines.has('#') { sum += amount }
  }

  lines.push(@lines("Total Public Works#", year => (sum * (year + 1)).with_commas()))
  lines.join("\n")
}

test "pages that are tilted by up to a degree give the same table and list as straight ones" (
  scan: Scan,
) with scenarios {
  with_tool(() => {
    picture = scan.pages.map(page => scan.picture(page)).join("\n~\n")
    degrees = scan.pages.map(page => F64(page.tilt) / 100.0)
    (straight, straight_table) = all_output("", input_for(picture))
    (tilted, tilted_table) = all_output("", tilted_input(picture, degrees, scan.skew))
    expect tilted_table == straight_table and tilted.stdout == straight.stdout
  })
}

test "a sum that's carried over a page isn't listed, but a balance that's brought forward is"
    with scenarios {
  with_tool(() => {
    result = run_for_items("""
      Account                        FY2026     FY2027
      Police
        Salaries                     40,000     41,000
        Fuel                          2,000      2,500
      Carried forward                42,000     43,500
      ~
      Account                        FY2026     FY2027
      Brought forward                42,000     43,500
        Radios                        1,000      1,200
      Total Police                   43,000     44,700
      Cemetery
        Balance brought forward       5,000      5,400
        Interest                        400        450
      Total Cemetery                  5,400      5,850
      """)
    expect result.stderr.ends_with("4          4\n\nKept the new table.\n")
    expect result.stdout == """
      row,page,check,section 1,Account,FY2026,FY2027
      3,1,ok,Police,Salaries,40000,41000
      4,1,ok,Police,Fuel,2000,2500
      8,2,ok,Police,Radios,1000,1200
      11,2,ok,Cemetery,Balance brought forward,5000,5400
      12,2,ok,Cemetery,Interest,400,450

      """
  })
}

test "a total with no label doesn't take the line above it for one" with scenarios {
  with_tool(() => {
    result = run_for_items("""
      Account                          FY2026     FY2027
      Highway
        Salaries                       30,000     31,000
        Snow and Ice Removal on Town    1,000      1,500
        Roads
                                       31,000     32,500
      Library
        Salaries                       20,000     21,000
        Books                           4,000      4,400
        Grants
                                       24,000     25,400
      Total General Fund
                                       55,000     57,900
      """)
    expect result.stderr.lines()[7..] == [
      "Kept the new table.",
      `Row 5 (page 1, "31,000"): read this way because a subtotal then adds up.`,
      `Row 10 (page 1, "24,000"): read this way because a subtotal then adds up.`,
    ]
    expect read_file("table") == """
      Account,FY2026,FY2027
      Highway,,
      Salaries,"30,000","31,000"
      Snow and Ice Removal on Town Roads,"1,000","1,500"
      ,"31,000","32,500"
      Library,,
      Salaries,"20,000","21,000"
      Books,"4,000","4,400"
      Grants,,
      ,"24,000","25,400"
      Total General Fund,"55,000","57,900"

      """
    expect result.stdout.lines()[1..] == [
      "3,1,ok,General Fund,Highway,Salaries,30000,31000",
      "4,1,ok,General Fund,Highway,Snow and Ice Removal on Town Roads,1000,1500",
      "7,1,ok,General Fund,Library,Salaries,20000,21000",
      "8,1,ok,General Fund,Library,Books,4000,4400",
    ]
  })
}

test "an amount that ends a note isn't added, so the blank cells stay in place" with scenarios {
  with_tool(() => {
    input = input_for("""
      Account                   FY2026     FY2027
      Police
        Salaries                40,000     41,000
        Includes grants of up to $3,000
        Fuel                     2,000      2,500
      Total Police              42,000     43,500
      Library
        Books                               7,000
      Total Library                         7,000
      """)
    result = run_command("-", input: input)
    expect result.stderr.contains("Kept the new table.")
    expect result.stdout == """
      Account,FY2026,FY2027
      Police,,
      Salaries,"40,000","41,000"
      "Includes grants of up to $3,000",,
      Fuel,"2,000","2,500"
      Total Police,"42,000","43,500"
      Library,,
      Books,,"7,000"
      Total Library,,"7,000"

      """
  })
}

test "nor is it listed, but an item that's set the same way is" with scenarios {
  with_tool(() => {
    result = run_for_items("""
      Account                       FY2026     FY2027
      Police
        Salaries                    40,000     41,000
          The town meeting voted to put in $3,000
        Radios                                  1,200
        Fuel                         2,000      2,500
        Regional Dispatch Center Annual Charge 30,000
      Total Police                  42,000     74,700
      """)
    expect result.stderr.lines()[7..] == [
      "Kept the new table.",
      `Row 4 (page 1, "The town meeting voted to put in $3,000"): read this way because a subtotal then adds up.`,
    ]
    expect result.stdout == """
      row,page,check,section 1,Account,FY2026,FY2027
      3,1,ok,Police,Salaries,40000,41000
      5,1,ok,Police,Radios,,1200
      6,1,ok,Police,Fuel,2000,2500
      7,1,ok,Police,Regional Dispatch Center Annual Charge,,30000

      """
  })
}
