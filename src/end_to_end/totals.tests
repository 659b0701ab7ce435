// Totals that the input marks, and totals with no label.
import server/scenarios { read_file, run_command }
import ../main { all_output, run_for_items, run_for_table, with_tool }
import ../pictures { marked_input }

test "a marked figure is checked, even if it has no label or could be a year" with scenarios {
  with_tool(() => {
    label = each("", "2,0,0,18,10,All,\n")
    input = """
      page,x0,top,x1,bottom,text,subtotal
      1,0,0,18,10,Pay,
      1,60,0,84,10,1000,
      1,0,14,18,24,Gas,
      1,60,14,84,24,1100,
      {label}2,60,0,84,10,2000,true
      """
    expect run_command("-", input: input).stderr
      .ends_with("column 2: printed 2,000, but rows 1 to 2 add up to 2,100.\n")
  })
}

test "once the input marks a word, an item may say total and a total needn't" with scenarios {
  with_tool(() => {
    picture = """
      Account                     FY2026     FY2027
      Revenue
        Property taxes            90,000     95,000
        Share of the total levy    4,000      4,500
      All Revenue                 94,000     99,000
      """
    (result, _) = all_output("", marked_input(picture, word => word.text == "All"))
    expect result.exit_code == 0
    expect result.stderr.contains(
      `Row 5 (page 1, "All Revenue"), column 3: printed 99,000, but rows 3 to 4 add up to 99,500.`
    )
    expect result.stdout == """
      row,page,check,section 1,Account,FY2026,FY2027
      3,1,mismatch,All Revenue,Property taxes,90000,95000
      4,1,mismatch,All Revenue,Share of the total levy,4000,4500

      """
  })
}

test "a total with no label isn't added twice" with scenarios {
  with_tool(() => {
    result = run_for_table("""
      Item                        FY26        FY27
      Police
        Salaries               420,000     436,000
        Expenses                54,000      55,000
                               474,000     491,000
      Fire
        Salaries               215,000     221,000
        Expenses                32,000      33,000
                               247,000     254,000
      Total Public Safety      721,000     745,000
      """)
    expect result.stdout == """
      Item,FY26,FY27
      Police,,
      Salaries,"420,000","436,000"
      Expenses,"54,000","55,000"
      ,"474,000","491,000"
      Fire,,
      Salaries,"215,000","221,000"
      Expenses,"32,000","33,000"
      ,"247,000","254,000"
      Total Public Safety,"721,000","745,000"

      """
    expect result.stderr.contains("Subtotals that add up          1          6")
  })
}

test "a total with no label is found in both tables, unless the input marks a word" with scenarios {
  with_tool(() => {
    (mark, count) = each(("", 2), ("false", 2), ("true", 0))
    input = """
      x0,top,x1,bottom,text,subtotal
      0,0,24,10,Fire,{mark}
      0,14,18,24,4.5%,
      60,14,72,24,10,
      120,14,132,24,20,
      0,28,18,38,4.5%,
      60,28,72,38,10,
      120,28,132,38,20,
      """
    expect run_command("-", input: input).stderr
      .contains("Subtotals that add up          {count}          {count}")
  })
}

test "a row with no label is listed only if it isn't a total" with scenarios {
  with_tool(() => {
    result = run_for_items("""
      Item                        FY26        FY27
      Police
        Salaries               420,000     436,000
        Expenses                54,000      55,000
                               474,000     491,000
      Fire
        Salaries               215,000     221,000
        Expenses                32,000      33,000
                                 1,000       1,500
      Total Fire               248,000     255,500
      Total Public Safety      722,000     746,500
      """)
    expect result.stdout == """
      row,page,check,section 1,section 2,Item,FY26,FY27
      3,1,ok,Public Safety,Police,Salaries,420000,436000
      4,1,ok,Public Safety,Police,Expenses,54000,55000
      7,1,ok,Public Safety,Fire,Salaries,215000,221000
      8,1,ok,Public Safety,Fire,Expenses,32000,33000
      9,1,ok,Public Safety,Fire,,1000,1500

      """
    expect result.stderr.contains("Kept the new table.")
  })
}

test "a total with no label doesn't take the line above it for one" with scenarios {
  with_tool(() => {
    result = run_for_items("""
      Account                          FY2026     FY2027
      Highway
        Salaries                       30,000     31,000
        Snow and Ice Removal on Town    1,000      1,500
        Roads
                                       31,000     32,500
      Library
        Salaries                       20,000     21,000
        Books                           4,000      4,400
        Grants
                                       24,000     25,400
      Total General Fund
                                       55,000     57,900
      """)
    expect result.stderr.lines()[7..] == [
      "Kept the new table.",
      `Row 5 (page 1, "31,000"): read this way because a subtotal then adds up.`,
      `Row 10 (page 1, "24,000"): read this way because a subtotal then adds up.`,
    ]
    expect read_file("table") == """
      Account,FY2026,FY2027
      Highway,,
      Salaries,"30,000","31,000"
      Snow and Ice Removal on Town Roads,"1,000","1,500"
      ,"31,000","32,500"
      Library,,
      Salaries,"20,000","21,000"
      Books,"4,000","4,400"
      Grants,,
      ,"24,000","25,400"
      Total General Fund,"55,000","57,900"

      """
    expect result.stdout.lines()[1..] == [
      "3,1,ok,General Fund,Highway,Salaries,30000,31000",
      "4,1,ok,General Fund,Highway,Snow and Ice Removal on Town Roads,1000,1500",
      "7,1,ok,General Fund,Library,Salaries,20000,21000",
      "8,1,ok,General Fund,Library,Books,4000,4400",
    ]
  })
}

test "totals with no label are found in a budget with one column" with scenarios {
  with_tool(() => {
    result = run_for_items("""
      Item               Appropriation
      Selectmen
        Salaries                 6,000
        Expenses                 2,500
                                 8,500
      Clerk
        Salary                  41,000
        Elections                3,000
                                44,000
      Total                     52,500
                                     1
      ~
      Item               Appropriation
      Water
        Wages                   30,000
        Pumps                    7,250
                                37,250
                                     2
      """)
    expect result.stdout == """
      row,page,check,section 1,section 2,Item,Appropriation
      3,1,ok,row 10,Selectmen,Salaries,6000
      4,1,ok,row 10,Selectmen,Expenses,2500
      7,1,ok,row 10,Clerk,Salary,41000
      8,1,ok,row 10,Clerk,Elections,3000
      14,2,ok,Water,,Wages,30000
      15,2,ok,Water,,Pumps,7250

      """
    expect result.stderr.contains("Kept the new table.")
  })
}

test "totals with no label are found in a department that only has figures for one year"
    with scenarios {
  with_tool(() => {
    result = run_for_items("""
      Item                   FY2026     FY2027
      Capital
        Truck                           40,000
        Plow                             5,000
                                        45,000
      Clerk
        Salary               41,000     42,000
        Elections             3,000      9,000
                             44,000     51,000
      Grand Total            44,000     96,000
                                            17
      """)
    expect result.stdout == """
      row,page,check,section 1,section 2,Item,FY2026,FY2027
      3,1,ok,Grand Total,Capital,Truck,,40000
      4,1,ok,Grand Total,Capital,Plow,,5000
      7,1,ok,Grand Total,Clerk,Salary,41000,42000
      8,1,ok,Grand Total,Clerk,Elections,3000,9000

      """
    expect result.stderr.contains("Kept the new table.")
  })
}
