// Columns and their headings.
import server/scenarios
import ../main { run_for_items, run_for_table, with_tool }

test "years that are set left over their figures name those columns" with scenarios {
  with_tool(() => {
    result = run_for_items("""
      Account            2025            2026            2027
      Police
        Salaries              4,000           4,500           4,100
        Fuel                    200             300             250
      Total Police            4,200           4,800           4,350
      """)
    expect result.stderr.contains("Kept the new table.")
    expect result.stdout == """
      row,page,check,section 1,Account,2025,2026,2027
      3,1,ok,Police,Salaries,4000,4500,4100
      4,1,ok,Police,Fuel,200,300,250

      """
  })
}

test "headings that are one space apart are split where the columns end" with scenarios {
  with_tool(() => {
    result = run_for_table("""
      Account       2025 Actual 2026 Budget 2027 Budget
      Police
        Salaries          4,000       4,500       4,100
        Fuel                200         300         250
      Total Police        4,200       4,800       4,350
      """)
    expect result.stderr.contains("Kept the new table.")
    expect result.stdout == """
      Account,2025 Actual,2026 Budget,2027 Budget
      Police,,,
      Salaries,"4,000","4,500","4,100"
      Fuel,200,300,250
      Total Police,"4,200","4,800","4,350"

      """
  })
}
