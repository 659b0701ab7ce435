// What the list of items holds.
import server/scenarios
import ../main { run_for_items, with_tool }

test "the items are listed with their sections, across pages" with scenarios {
  with_tool(() => {
    result = run_for_items("""
                                          FY2026      FY2027
      Account  Description                Budget    Proposed    Change
               PUBLIC SAFETY
                 Police
      5110         Salaries            $ 420,000   $ 436,000      3.8%
      5130         Overtime               35,000      36,000      2.9%

      Town of Ashby                                             Page 1
      ~
                                          FY2026      FY2027
      Account  Description                Budget    Proposed    Change
      5290         Grant offset          (4,000)     (5,000)
                 Total Police            451,000     467,000      3.5%
                 Fire
      5110         Salaries              215,000     221,000      2.8%
      5200         Expenses                    -      33,000
                 Fire Total              215,000     245,000     18.1%
               Total Public Safety       666,000     721,000      8.3%
      0900     Reserve Fund               20,000      20,000      0.0%
               GRAND TOTAL               686,000     741,000      8.0%

      Town of Ashby                                             Page 2
      """)
    expect result.stdout == """
      row,page,check,section 1,section 2,section 3,Account,Description,FY2026 Budget,FY2027 Proposed,Change
      4,1,ok,GRAND TOTAL,Public Safety,Police,5110,Salaries,420000,436000,3.8%
      5,1,ok,GRAND TOTAL,Public Safety,Police,5130,Overtime,35000,36000,2.9%
      8,2,ok,GRAND TOTAL,Public Safety,Police,5290,Grant offset,-4000,-5000,
      11,2,mismatch,GRAND TOTAL,Public Safety,Fire,5110,Salaries,215000,221000,2.8%
      12,2,mismatch,GRAND TOTAL,Public Safety,Fire,5200,Expenses,,33000,
      15,2,ok,GRAND TOTAL,,,0900,Reserve Fund,20000,20000,0.0%

      """
    expect result.stderr.contains(
      `Row 13 (page 2, "Fire Total"), column 4: printed 245,000, but rows 11 to 12 add up to 254,000.`
    )
  })
}

test "the list's amounts are plain numbers, and an unread one stays as printed" with scenarios {
  with_tool(() => {
    result = run_for_items("""
      Clerk
        Postage ............    $ 1,200.50      $ 1,300.00
        Printing, binding ..        800.25*            n/a
        Refunds ............        100.00-         –50.00
        Total Clerk ........      1,900.75        1,250.00
      Elections
        Poll workers .......      2,O00.00        2,500.00
        Ballots ............        600.00          700.00
        Total Elections ....      2,600.00        3,200.00
      """)
    expect result.stdout == """
      row,page,check,section 1,column 1,column 2,column 3
      2,1,ok,Clerk,Postage,1200.50,1300.00
      3,1,ok,Clerk,"Printing, binding",800.25,n/a
      4,1,ok,Clerk,Refunds,-100.00,-50.00
      7,1,unread,Elections,Poll workers,"2,O00.00",2500.00
      8,1,mismatch,Elections,Ballots,600.00,700.00

      """
    expect result.stderr.contains(`can't read "2,O00.00" as an amount.`)
  })
}

test "the list is of the old table, if that's the one that's kept" with scenarios {
  with_tool(() => {
    result = run_for_items("""
      Pay     10   20
      Gas     10   20
      Hose    10   20
      Total        30   60
      """)
    expect result.stdout == """
      row,page,check,section 1,column 1,column 2,column 3
      1,1,ok,row 4,Pay,10,20
      2,1,ok,row 4,Gas,10,20
      3,1,ok,row 4,Hose,10,20

      """
    expect result.stderr.contains("Kept the old table")
  })
}
