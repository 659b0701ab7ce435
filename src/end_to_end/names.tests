// The names of the list's sections and columns.
import server/scenarios
import ../main { run_for_items, with_tool }

test "totals that only say Total are named by their headings, or their rows" with scenarios {
  with_tool(() => {
    result = run_for_items("""
      Item                        FY26        FY27
      Culture
        Library
          Salaries              60,000      61,000
          Books                  9,000       9,500
        Subtotal                69,000      70,500
        Parks
          Salaries              80,000      82,000
          Mowing                15,000      16,000
        Subtotal                95,000      98,000
      Total                    164,000     168,500
          Interest               7,000       6,000
          Principal             30,000      30,000
      Total                     37,000      36,000
      Reserve Fund              20,000      25,000
      """)
    expect result.stdout == """
      row,page,check,section 1,section 2,Item,FY26,FY27
      4,1,ok,Culture,Library,Salaries,60000,61000
      5,1,ok,Culture,Library,Books,9000,9500
      8,1,ok,Culture,Parks,Salaries,80000,82000
      9,1,ok,Culture,Parks,Mowing,15000,16000
      12,1,ok,row 14,,Interest,7000,6000
      13,1,ok,row 14,,Principal,30000,30000
      15,1,no total,,,Reserve Fund,20000,25000

      """
    expect result.stderr.contains("Kept the new table.")
  })
}

test "a name loses the word that joins it to its mark, and is never just Department"
    with scenarios {
  with_tool(() => {
    result = run_for_items("""
      Item                           FY2026     FY2027
      Selectmen
        Salaries                      6,000      6,000
        Expenses                      2,500      2,700
      Total for Selectmen             8,500      8,700
      Town Clerk
        Salary                       41,000     42,000
        Elections                     3,000      9,000
      Total - Clerk                  44,000     51,000
      Fire
        Wages                        30,000     31,000
        Hoses                           700        800
      Department Total               30,700     31,800
      Police
        Wages                        60,000     61,000
        Fuel                          2,100      2,200
      TOTAL DEPT.                    62,100     63,200
      General Fund - Total          145,300    154,700
      """)
    expect result.stdout == """
      row,page,check,section 1,section 2,Item,FY2026,FY2027
      3,1,ok,General Fund,Selectmen,Salaries,6000,6000
      4,1,ok,General Fund,Selectmen,Expenses,2500,2700
      7,1,ok,General Fund,Clerk,Salary,41000,42000
      8,1,ok,General Fund,Clerk,Elections,3000,9000
      11,1,ok,General Fund,Fire,Wages,30000,31000
      12,1,ok,General Fund,Fire,Hoses,700,800
      15,1,ok,General Fund,Police,Wages,60000,61000
      16,1,ok,General Fund,Police,Fuel,2100,2200

      """
    expect result.stderr.contains("Kept the new table.")
  })
}

test "the first department's name doesn't go to the whole town's total" with scenarios {
  with_tool(() => {
    result = run_for_items("""
                Operating Budget
      Item                   FY2026     FY2027
      Moderator
        Salary                  500        500
      Selectmen
        Salaries              6,000      6,000
        Expenses              2,500      2,700
        Total                 8,500      8,700
      Clerk
        Salary               41,000     42,000
        Elections             3,000      9,000
        Total                44,000     51,000
      Total                  53,000     60,200
      """)
    expect result.stdout == """
      row,page,check,section 1,section 2,Item,FY2026,FY2027
      4,1,ok,Operating Budget,,Salary,500,500
      6,1,ok,Operating Budget,Selectmen,Salaries,6000,6000
      7,1,ok,Operating Budget,Selectmen,Expenses,2500,2700
      10,1,ok,Operating Budget,Clerk,Salary,41000,42000
      11,1,ok,Operating Budget,Clerk,Elections,3000,9000

      """
    expect result.stderr.contains("Kept the new table.")
  })
}

test "one total under two departments is named by its row" with scenarios {
  with_tool(() => {
    result = run_for_items("""
      Item                   FY2026     FY2027
      Police
        Salaries             60,000     61,000
        Expenses              2,500      2,700
      Fire
        Salaries             41,000     42,000
        Hoses                 3,000      9,000
      Total                 106,500    114,700
      """)
    expect result.stdout == """
      row,page,check,section 1,Item,FY2026,FY2027
      3,1,ok,row 8,Salaries,60000,61000
      4,1,ok,row 8,Expenses,2500,2700
      6,1,ok,row 8,Salaries,41000,42000
      7,1,ok,row 8,Hoses,3000,9000

      """
    expect result.stderr.contains("Kept the new table.")
  })
}

test "a department keeps its name over its own subheadings" with scenarios {
  with_tool(() => {
    result = run_for_items("""
      Item and its description          FY2026     FY2027
      Police
      Personnel
        Salaries                        60,000     61,000
        Overtime                         4,000      4,500
      Subtotal                          64,000     65,500
      Expenses
        Fuel                             2,500      2,700
        Radios                           1,100      1,200
      Subtotal                           3,600      3,900
      Total                             67,600     69,400
      Fire
      Personnel
        Salaries                        41,000     42,000
        Stipends                         5,000      5,200
      Expenses
        Hoses                            3,000      9,000
        Ladders                            700        800
      Total                             49,700     57,000
      """)
    expect result.stdout == """
      row,page,check,section 1,section 2,Item and its description,FY2026,FY2027
      4,1,ok,Police,Personnel,Salaries,60000,61000
      5,1,ok,Police,Personnel,Overtime,4000,4500
      8,1,ok,Police,Expenses,Fuel,2500,2700
      9,1,ok,Police,Expenses,Radios,1100,1200
      14,1,ok,Fire,,Salaries,41000,42000
      15,1,ok,Fire,,Stipends,5000,5200
      17,1,ok,Fire,,Hoses,3000,9000
      18,1,ok,Fire,,Ladders,700,800

      """
    expect result.stderr.contains("Kept the new table.")
  })
}

test "a department keeps its name over an indented note, or a page break" with scenarios {
  with_tool(() => {
    result = run_for_items("""
      Item and its description          FY2026     FY2027
      Highway
        Salaries                        60,000     61,000
        Overtime                         4,000      4,500
        Winter
          Salt                          12,000     13,000
          Sand                           2,500      2,700
      Page 1
      ~
      Item and its description          FY2026     FY2027
      Highway (continued)
        Paving                          41,000     42,000
        Signs                            3,000      9,000
      Total                            122,500    132,200
      Page 2
      """)
    expect result.stdout == """
      row,page,check,section 1,Item and its description,FY2026,FY2027
      3,1,ok,Highway,Salaries,60000,61000
      4,1,ok,Highway,Overtime,4000,4500
      6,1,ok,Highway,Salt,12000,13000
      7,1,ok,Highway,Sand,2500,2700
      11,2,ok,Highway,Paving,41000,42000
      12,2,ok,Highway,Signs,3000,9000

      """
    expect result.stderr.contains("Kept the new table.")
  })
}

test "ruled lines and rows of dashes don't name columns or sections" with scenarios {
  with_tool(() => {
    result = run_for_items("""
      Item                   FY2026     FY2027        %
      -----------------     -------    -------    -----
      Selectmen
      -------------------------------------------------
        Stipends                  -          -        -
        Salaries              6,000      6,000     0.0%
        Expenses              2,500      2,700     8.0%
      Total                   8,500      8,700     2.4%
      """)
    expect result.stdout == """
      row,page,check,section 1,Item,FY2026,FY2027,%
      6,1,ok,Selectmen,Salaries,6000,6000,0.0%
      7,1,ok,Selectmen,Expenses,2500,2700,8.0%

      """
    expect result.stderr.contains("Kept the new table.")
  })
}

test "a ruled line is no part of a name, even if the table has it in a heading's or a total's cell"
    with scenarios {
  with_tool(() => {
    result = run_for_items("""
      Item                   FY2026     FY2027
      SELECTMEN
      ---------^

        Salaries              6,000      6,000
        Expenses              2,500      2,700
      Total                   8,500      8,700
      Clerk
        Salary               41,000     42,000
        Elections             3,000      9,000
      ------------------
      TOTAL                  44,000     51,000
      """)
    expect result.stdout == """
      row,page,check,section 1,Item,FY2026,FY2027
      3,1,ok,SELECTMEN,Salaries,6000,6000
      4,1,ok,SELECTMEN,Expenses,2500,2700
      7,1,ok,Clerk,Salary,41000,42000
      8,1,ok,Clerk,Elections,3000,9000

      """
  })
}
