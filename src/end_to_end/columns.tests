// Columns and their headings.
import server/scenarios { run_command }
import ../main { run_for_items, run_for_table, with_tool }
import ../pictures { words_in }

test "years that are set left over their figures name those columns" with scenarios {
  with_tool(() => {
    result = run_for_items("""
      Account            2025            2026            2027
      Police
        Salaries              4,000           4,500           4,100
        Fuel                    200             300             250
      Total Police            4,200           4,800           4,350
      """)
    expect result.stderr.contains("Kept the new table.")
    expect result.stdout == """
      row,page,check,section 1,Account,2025,2026,2027
      3,1,ok,Police,Salaries,4000,4500,4100
      4,1,ok,Police,Fuel,200,300,250

      """
  })
}

test "headings that are one space apart are split where the columns end" with scenarios {
  with_tool(() => {
    result = run_for_table("""
      Account       2025 Actual 2026 Budget 2027 Budget
      Police
        Salaries          4,000       4,500       4,100
        Fuel                200         300         250
      Total Police        4,200       4,800       4,350
      """)
    expect result.stderr.contains("Kept the new table.")
    expect result.stdout == """
      Account,2025 Actual,2026 Budget,2027 Budget
      Police,,,
      Salaries,"4,000","4,500","4,100"
      Fuel,200,300,250
      Total Police,"4,200","4,800","4,350"

      """
  })
}

test "spanning headings, wrapped labels and blank cells are read, in any order of the words"
    with scenarios {
  with_tool(() => {
    printed = words_in("""
                                      Fiscal Year 2027
      Account                     Requested       Approved
      Salaries                     $ 10,000        $ 9,000
      Street lights and                                500
      lamps
      Snow removal                    2,000
      Total                        $ 12,000        $ 9,500
      """)
    records = printed.reversed().map(word => {
      "\"{word.text}\",{word.bounds.left},{word.bounds.top},{word.bounds.right},{word.bounds.bottom}"
    })

    result = run_command("-", input: "text,x0,top,x1,bottom\n{records.join("\n")}")
    expect result.exit_code == 0 and result.stderr.contains("Kept the new table.")
    expect result.stdout == """
      ,Fiscal Year 2027,
      Account,Requested,Approved
      Salaries,"$ 10,000","$ 9,000"
      Street lights and lamps,,500
      Snow removal,"2,000",
      Total,"$ 12,000","$ 9,500"

      """
  })
}

test "a page with a wider margin keeps its blank cells in their columns" with scenarios {
  with_tool(() => {
    result = run_for_table("""
      Account             FY2026     FY2027
      Police
        Salaries          40,000     41,000
        Fuel               2,000      2,500
      ~
              Account             FY2026     FY2027
                Radios                        1,200
                Training             800
              Total Police        42,800     44,700
      """)
    expect result.stderr.contains("Kept the new table.")
    expect result.stdout == """
      Account,FY2026,FY2027
      Police,,
      Salaries,"40,000","41,000"
      Fuel,"2,000","2,500"
      Account,FY2026,FY2027
      Radios,,"1,200"
      Training,800,
      Total Police,"42,800","44,700"

      """
  })
}
