// Running headers and footers, and sums that are carried over a page.
import server/scenarios { run_command }
import ../main { run_for_items, run_for_table, with_tool }
import ../pictures { input_for }

test "a running footer's page number isn't added, and doesn't join rows" with scenarios {
  with_tool(() => {
    result = run_for_table("""
      Account             Actual     Budget
      Police
        Salaries         400,000    410,000
        Expenses          50,000     52,000

      Town of Ashby                       7
      ~
      Account             Actual     Budget
        Fuel              10,000     12,000
      Total Police       460,000    474,000



      Town of Ashby                       8
      """)
    expect result.stdout == """
      Account,Actual,Budget
      Police,,
      Salaries,"400,000","410,000"
      Expenses,"50,000","52,000"
      Town of Ashby,,7
      Account,Actual,Budget
      Fuel,"10,000","12,000"
      Total Police,"460,000","474,000"
      Town of Ashby,,8

      """
    expect result.stderr.contains("Subtotals that add up          2          2")
  })
}

test "a running header's page number doesn't hide a misprint" with scenarios {
  with_tool(() => {
    result = run_for_table("""
      Town of Ashby                      41

      Account             Actual     Budget
      Police
        Salaries         400,000    410,000
        Expenses          50,000     52,000
      ~
      Town of Ashby                      42

      Account             Actual     Budget
        Fuel              10,000     12,000
      Total Police       460,000    474,042
      """)
    expect result.stdout == """
      Town of Ashby,,41
      Account,Actual,Budget
      Police,,
      Salaries,"400,000","410,000"
      Expenses,"50,000","52,000"
      Town of Ashby,,42
      Account,Actual,Budget
      Fuel,"10,000","12,000"
      Total Police,"460,000","474,042"

      """
    expect result.stderr.contains("printed 474,042, but rows 4 to 8 add up to 474,000.")
  })
}

test "a running line that says Total isn't counted or reported as a subtotal" with scenarios {
  with_tool(() => {
    input =
      input_for("Pay            10\nTotal Budget    7\n~\nTotal          10\nTotal Budget    8")
    expect run_command("-", input: input).stderr.lines()[4..] == [
      "Subtotals found                1          1",
      "Subtotals that add up          1          1",
      "",
      "Kept the new table.",
    ]
  })
}

test "a running page number isn't a total, even if it adds up" with scenarios {
  with_tool(() => {
    result = run_for_items("""
      Clerk
        Stamps       3
        Pens         4
                     7
      ~
      Fire
        Hose        20
        Rope        10
                    30
                     8
      """)
    expect result.stdout == """
      row,page,check,section 1,column 1,column 2
      2,1,no total,,Stamps,3
      3,1,no total,,Pens,4
      6,2,ok,Fire,Hose,20
      7,2,ok,Fire,Rope,10

      """
  })
}

test "a settled row's number counts the running lines above it" with scenarios {
  with_tool(() => {
    input = input_for(
      "Ashby  7\nPay          10   1\n~\nAshby  8\nFire station 12   1\nGas          10   1\nTotal        20   3"
    )
    expect run_command("-", input: input).stderr.lines().last()
      == `Row 4 (page 2, "Fire station 12"): read this way because a subtotal then adds up.`
  })
}

test "a small amount at the foot of a page is added" with scenarios {
  with_tool(() => {
    result = run_for_table("""
      Account             Actual     Budget
      Police
        Salaries         400,000    410,000
        Expenses          50,000     52,000
        Postage                           1
      ~
      Account             Actual     Budget
        Fuel              10,000     12,000
      Total Police       460,000    474,001
      """)
    expect result.stdout == """
      Account,Actual,Budget
      Police,,
      Salaries,"400,000","410,000"
      Expenses,"50,000","52,000"
      Postage,,1
      Account,Actual,Budget
      Fuel,"10,000","12,000"
      Total Police,"460,000","474,001"

      """
    expect result.stderr.contains("Subtotals that add up          0          2")
  })
}

test "a sum that's carried over a page isn't listed, but a balance that's brought forward is"
    with scenarios {
  with_tool(() => {
    result = run_for_items("""
      Account                        FY2026     FY2027
      Police
        Salaries                     40,000     41,000
        Fuel                          2,000      2,500
      Carried forward                42,000     43,500
      ~
      Account                        FY2026     FY2027
      Brought forward                42,000     43,500
        Radios                        1,000      1,200
      Total Police                   43,000     44,700
      Cemetery
        Balance brought forward       5,000      5,400
        Interest                        400        450
      Total Cemetery                  5,400      5,850
      """)
    expect result.stderr.ends_with("4          4\n\nKept the new table.\n")
    expect result.stdout == """
      row,page,check,section 1,Account,FY2026,FY2027
      3,1,ok,Police,Salaries,40000,41000
      4,1,ok,Police,Fuel,2000,2500
      8,2,ok,Police,Radios,1000,1200
      11,2,ok,Cemetery,Balance brought forward,5000,5400
      12,2,ok,Cemetery,Interest,400,450

      """
  })
}
