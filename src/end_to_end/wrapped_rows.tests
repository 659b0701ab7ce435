// Which lines are one row, and which are headings of their own.
import server/scenarios
import ../main { run_for_table, with_tool }

test "a heading isn't joined to the total above it" with scenarios {
  with_tool(() => {
    result = run_for_table("""
      Revenue                       2026        2027
      Property taxes           1,000,000   1,100,000
      State aid                  200,000     210,000
      Total Revenue            1,200,000   1,310,000
      Expenditures
      Schools                    700,000     750,000
      Town                       450,000     500,000
      Total Expenditures       1,150,000   1,250,000
      """)
    expect result.stdout == """
      Revenue,2026,2027
      Property taxes,"1,000,000","1,100,000"
      State aid,"200,000","210,000"
      Total Revenue,"1,200,000","1,310,000"
      Expenditures,,
      Schools,"700,000","750,000"
      Town,"450,000","500,000"
      Total Expenditures,"1,150,000","1,250,000"

      """
    expect result.stderr.contains("Subtotals that add up          4          4")
  })
}

test "a short heading isn't joined to a total that fills its column" with scenarios {
  with_tool(() => {
    result = run_for_table("""
      Account             Actual     Budget
      Police
        Salaries         400,000    410,000
        Expenses          50,000     52,000
      Total Police       450,000    462,000
      Fire
        Salaries         300,000    310,000
        Expenses          40,000     42,000
      Total Fire         340,000    352,000
      Total Safety       790,000    814,000
      """)
    expect result.stdout == """
      Account,Actual,Budget
      Police,,
      Salaries,"400,000","410,000"
      Expenses,"50,000","52,000"
      Total Police,"450,000","462,000"
      Fire,,
      Salaries,"300,000","310,000"
      Expenses,"40,000","42,000"
      Total Fire,"340,000","352,000"
      Total Safety,"790,000","814,000"

      """
    expect result.stderr.contains("Subtotals that add up          6          6")
  })
}

test "a total whose wording runs on still wraps" with scenarios {
  with_tool(() => {
    result = run_for_table("""
      Account               Actual     Budget
      Parks
        Salaries            80,000     82,000
        Expenses            15,000     16,000
      Total Parks and       95,000     98,000
      Recreation
      Library
        Salaries            60,000     61,000
        Books                9,000      9,500
      Total Library         69,000     70,500
      """)
    expect result.stdout == """
      Account,Actual,Budget
      Parks,,
      Salaries,"80,000","82,000"
      Expenses,"15,000","16,000"
      Total Parks and Recreation,"95,000","98,000"
      Library,,
      Salaries,"60,000","61,000"
      Books,"9,000","9,500"
      Total Library,"69,000","70,500"

      """
    expect result.stderr.contains("Subtotals that add up          4          4")
  })
}

test "a department's heading isn't joined to its first item" with scenarios {
  with_tool(() => {
    result = run_for_table("""
      Item                          FY26           FY27
      Police Department
        Salaries                 410,000        425,000
        Expenses                  52,000         54,500
        Total                    462,000        479,500

      Fire Department
        Salaries                 310,000        325,000
        Expenses                  42,000         44,500
        Total                    352,000        369,500
      """)
    expect result.stdout == """
      Item,FY26,FY27
      Police Department,,
      Salaries,"410,000","425,000"
      Expenses,"52,000","54,500"
      Total,"462,000","479,500"
      Fire Department,,
      Salaries,"310,000","325,000"
      Expenses,"42,000","44,500"
      Total,"352,000","369,500"

      """
    expect result.stderr.contains("Subtotals that add up          4          4")
  })
}

test "a label with a hanging indent still wraps" with scenarios {
  with_tool(() => {
    result = run_for_table("""
      Item                            FY26        FY27
      Salaries                     410,000     425,000
      Regional Dispatch Center
        Assessment                  30,000      31,000
      Expenses                      52,000      54,500
      Total                        492,000     510,500
      """)
    expect result.stdout == """
      Item,FY26,FY27
      Salaries,"410,000","425,000"
      Regional Dispatch Center Assessment,"30,000","31,000"
      Expenses,"52,000","54,500"
      Total,"492,000","510,500"

      """
    expect result.stderr.contains("Subtotals that add up          2          2")
  })
}
