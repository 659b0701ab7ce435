// Which table is kept, and what the report says about it.
import server/scenarios { CommandResult, run_command }
import ../main { run_for_table, with_tool }
import ../pictures { input_for }

test "the new table is written, and compared with the old" with scenarios {
  with_tool(() => {
    input = input_for("Pay     10   20\nGas     10   20\nHose          5\nTotal   20   45")
    expect run_command("-", input: input) == CommandResult {
      stdout: "Pay,10,20\nGas,10,20\nHose,,5\nTotal,20,45\n",
      stderr: """
                               Old table  New table
        Rows                           4          4
        Columns                        3          3
        Cells that line up      10 of 11   11 of 11
        Subtotals found                2          2
        Subtotals that add up          0          2

        Kept the new table.

        """,
    }
  })
}

test "the old table is kept if more of its subtotals add up" with scenarios {
  with_tool(() => {
    // The total is set so far out that its figures are under the wrong columns.
    input = input_for("Pay     10   20\nGas     10   20\nHose    10   20\nTotal        30   60")
    result = run_command("-", input: input)
    expect result.stdout == "Pay,10,20\nGas,10,20\nHose,10,20\nTotal,30,60\n"
    expect result.stderr.ends_with(
      "Kept the old table, because fewer subtotals add up in the new one.\n"
    )
  })
}

test "the new table is kept if as many of its subtotals add up" with scenarios {
  with_tool(() => {
    result = run_command("-", input: input_for("Pay     10   20\nTotal   10   20\nHose          5"))
    expect result.stdout == "Pay,10,20\nTotal,10,20\nHose,,5\n"
    expect result.stderr.ends_with("2          2\n\nKept the new table.\n")
  })
}

test "a subtotal that doesn't add up is written as printed, and reported" with scenarios {
  with_tool(() => {
    result = run_command("-", input: input_for("Pay     1\nHose    2\nTotal   4"))
    expect result.exit_code == 0 and result.stdout == "Pay,1\nHose,2\nTotal,4\n"
    expect result.stderr.ends_with("column 2: printed 4, but rows 1 to 2 add up to 3.\n")
  })
}

test "a row that a subtotal settled is reported" with scenarios {
  with_tool(() => {
    input = input_for(
      "Pay          10   1\nFire station 12   1\nGas          10   1\nTotal        20   3"
    )
    result = run_command("-", input: input)
    expect result.stdout == "Pay,10,1\nFire station 12,,1\nGas,10,1\nTotal,20,3\n"
    expect result.stderr.lines().last()
      == `Row 2 (page 1, "Fire station 12"): read this way because a subtotal then adds up.`
  })
}

test "of two labels that end in the same number, only the one that was settled is reported"
    with scenarios {
  with_tool(() => {
    result = run_for_table("""
      Item         FY26   FY27
      Wages         100    110
      Fire station   12     15
      Police Unit No 12     20
      Fuel           50     60
      Total         162    205
      """)
    expect result.stdout
      == "Item,FY26,FY27\nWages,100,110\nFire station,12,15\nPolice Unit No 12,,20\nFuel,50,60\nTotal,162,205\n"
    expect result.stderr.lines()[8..]
      == [`Row 4 (page 1, "Police Unit No 12"): read this way because a subtotal then adds up.`]
  })
}
