// Notes that end in an amount.
import server/scenarios
import ../main { run_for_items, run_for_table, with_tool }

test "an amount that ends a note isn't added, so the blank cells stay in place" with scenarios {
  with_tool(() => {
    result = run_for_table("""
      Account                   FY2026     FY2027
      Police
        Salaries                40,000     41,000
        Includes grants of up to $3,000
        Fuel                     2,000      2,500
      Total Police              42,000     43,500
      Library
        Books                               7,000
      Total Library                         7,000
      """)
    expect result.stderr.contains("Kept the new table.")
    expect result.stdout == """
      Account,FY2026,FY2027
      Police,,
      Salaries,"40,000","41,000"
      "Includes grants of up to $3,000",,
      Fuel,"2,000","2,500"
      Total Police,"42,000","43,500"
      Library,,
      Books,,"7,000"
      Total Library,,"7,000"

      """
  })
}

test "a note's amount isn't listed, but an item that's set the same way is" with scenarios {
  with_tool(() => {
    result = run_for_items("""
      Account                       FY2026     FY2027
      Police
        Salaries                    40,000     41,000
          The town meeting voted to put in $3,000
        Radios                                  1,200
        Fuel                         2,000      2,500
        Regional Dispatch Center Annual Charge 30,000
      Total Police                  42,000     74,700
      """)
    expect result.stderr.lines()[7..] == [
      "Kept the new table.",
      `Row 4 (page 1, "The town meeting voted to put in $3,000"): read this way because a subtotal then adds up.`,
    ]
    expect result.stdout == """
      row,page,check,section 1,Account,FY2026,FY2027
      3,1,ok,Police,Salaries,40000,41000
      5,1,ok,Police,Radios,,1200
      6,1,ok,Police,Fuel,2000,2500
      7,1,ok,Police,Regional Dispatch Center Annual Charge,,30000

      """
  })
}

test "a total with no label leaves out a note, and covers the items before a carried sum"
    with scenarios {
  with_tool(() => {
    result = run_for_items("""
      Account                     FY2026     FY2027
      Highway
        Salaries                  30,000     31,000
        Paving                    12,000     14,000
      Carried forward             42,000     45,000
      ~
      Account                     FY2026     FY2027
      Brought forward             42,000     45,000
        Salt                       3,000      4,000
        Includes state aid of up to $900
        Sand                       1,000      1,500
        Grants
                                  46,000     50,500
      Library
        Books                      7,000      7,500
        Heat                       2,500      2,600
      Total Library                9,500     10,100
      Grand Total                 55,500     60,600
      """)
    expect result.stderr.contains(
      `Row 9 (page 2, "Includes state aid of up to $900"): read this way because a subtotal then adds up.`
    )
    expect result.stdout == """
      row,page,check,section 1,section 2,Account,FY2026,FY2027
      3,1,ok,Grand Total,Highway,Salaries,30000,31000
      4,1,ok,Grand Total,Highway,Paving,12000,14000
      8,2,ok,Grand Total,Highway,Salt,3000,4000
      10,2,ok,Grand Total,Highway,Sand,1000,1500
      14,2,ok,Grand Total,Library,Books,7000,7500
      15,2,ok,Grand Total,Library,Heat,2500,2600

      """
  })
}
