// Signs, figures that can't be read, and amounts that look like years.
import server/scenarios
import ../main { run_for_table, with_tool }

test "a negative counts with an en dash, or with its signs printed apart" with scenarios {
  with_tool(() => {
    result = run_for_table("""
      Item                    FY25        FY26        FY27
      Police
        Salaries           400,000     410,000     425,000
        Expenses            50,000      52,000      54,500
        Refunds               –400      -$ 400      ( 400)
      Total Police         449,600     461,600     479,100
      """)
    expect result.stdout == """
      Item,FY25,FY26,FY27
      Police,,,
      Salaries,"400,000","410,000","425,000"
      Expenses,"50,000","52,000","54,500"
      Refunds,–400,-$ 400,( 400)
      Total Police,"449,600","461,600","479,100"

      """
    expect result.stderr.ends_with("add up          3          3\n\nKept the new table.\n")
  })
}

test "a misread item is named, after the total that it spoils" with scenarios {
  with_tool(() => {
    result = run_for_table("""
      Item                    FY26        FY27
      Police
        Salaries           410,000     425,000
        Expenses             2,O00      54,500
        Fuel                 8,000       9,000
      Total Police         420,000     488,500
      """)
    expect result.stdout == """
      Item,FY26,FY27
      Police,,
      Salaries,"410,000","425,000"
      Expenses,"2,O00","54,500"
      Fuel,"8,000","9,000"
      Total Police,"420,000","488,500"

      """
    expect result.stderr.lines()[7..] == [
      "Kept the new table.",
      `Row 6 (page 1, "Total Police"), column 2: printed 420,000, but rows 3 to 5 add up to 418,000.`,
      `Row 4 (page 1, "Expenses"), column 2: can't read "2,O00" as an amount.`,
    ]
  })
}

test "a misread total is named, but a heading or a percentage isn't" with scenarios {
  with_tool(() => {
    result = run_for_table("""
      Item                    FY26     2027 Budget     Change
      Police
        Salaries           410,000         425,000       3.7%
        Expenses            52,000          54,500       4.8%
      Total Police         462,OOO         479.500       3.8%
      """)
    expect result.stdout == """
      Item,FY26,2027 Budget,Change
      Police,,,
      Salaries,"410,000","425,000",3.7%
      Expenses,"52,000","54,500",4.8%
      Total Police,"462,OOO",479.500,3.8%

      """
    expect result.stderr.lines()[7..] == [
      "Kept the new table.",
      `Row 5 (page 1, "Total Police"), column 2: can't read "462,OOO" as an amount.`,
      `Row 5 (page 1, "Total Police"), column 3: can't read "479.500" as an amount.`,
    ]
  })
}

test "an item of 2000 below the column headings is added" with scenarios {
  with_tool(() => {
    result = run_for_table("""
      Item                 Budget
      Moderator              2000
      Salaries               4100
      Expenses                520
      Total                  6620
      """)
    expect result.stdout == "Item,Budget\nModerator,2000\nSalaries,4100\nExpenses,520\nTotal,6620\n"
    expect result.stderr.ends_with("add up          1          1\n\nKept the new table.\n")
  })
}

test "a total of 2000 at the top of a page is checked, but a year there isn't added"
    with scenarios {
  with_tool(() => {
    result = run_for_table("""
      Fiscal Year            2027
      Salaries               1500
      Expenses                400
      ~
      Total                  2000
      """)
    expect result.stdout == "Fiscal Year,2027\nSalaries,1500\nExpenses,400\nTotal,2000\n"
    expect result.stderr.lines().last()
      == `Row 4 (page 2, "Total"), column 2: printed 2,000, but rows 2 to 3 add up to 1,900.`
  })
}
