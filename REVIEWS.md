# Reviews
Bugs 1 and 2 of each review have since been fixed, and so have the sums that are carried forward in the second review's first question. The rest are still open, but for the first review's question 4, which stays as built.

## 2027-01-09, of f92584c
Tried on the built program:
- About 90 hand-set budgets, with notes, ruled lines, footnotes, account codes, blank cells, summaries and page breaks.
- Each of 818 pages of 250 typeset budgets, picked alone. All but 4 gave their true rows, and those 4 lost a blank column, as in bug 6.
- Odd `--pages` lists, bad and cut records, a bad record on a page that isn't picked, links, a full disk and the program's own output as its input. Nothing was wrong there.
- Up to 500 pages, and up to 14 columns.

To make an input from a picture below, give each word `x0` and `x1` at 6 units a character, `top` at 14 units a line, and a height of 10. Run it with `--items`. Every run exited with 0.

### Bugs, worst first
**1. A total with no label takes the line above it for its label, and the money is listed twice, with no warning.**

    Account                          FY2026     FY2027
    Highway
      Salaries                       30,000     31,000
      Snow and Ice Removal on Town    1,000      1,500
      Roads
                                     31,000     32,500

- Right: two items, under a total that adds up. README.md says that a row of figures with no text is then a total, and NOTES.md's rule 11 that no total is listed.
- Got: a row `Roads,"31,000","32,500"`, no subtotals found, and three items that sum to 62,000 and 65,000. The same happens if the last item has no figures, as with `Fuel  1,000  1,500` and then `Grants`.

**2. An amount in a sentence is added, and that can put other money under the wrong year, with no warning.**

    Account                   FY2026     FY2027
    Police
      Salaries                40,000     41,000
      Includes grants of up to $3,000
      Fuel                     2,000      2,500
    Total Police              42,000     43,500
    Library
      Books                               7,000
    Total Library                         7,000

- Right: the note is one cell, as it is in the old table, all three subtotals add up, and Books has 7,000 in FY2027. SPEC.md's point is to keep blank cells in place.
- Got: only two subtotals add up in the new table, so the old one is kept. The table and the list have Books' 7,000 under **FY2026**, and it's `ok`. Without the note it's under FY2027.
- If the new table is kept, as it is when Police has an item with a blank FY2026, the note is listed as an item of 3000, and the right total is reported as wrong.

**3. A total with no figures of its own above it takes over the department before.**

    Account                FY2026     FY2027
    Police
      Salaries             42,000     43,500
    Total Police           42,000     43,500
    Animal Control
      Wages
    Total Animal Control        0          0
    Fire
      Salaries             30,000     31,000
    Total Fire             30,000     31,000
    Grand Total            72,000     74,500

- Right: Police's item is in `Grand Total`, `Police`, and the grand total adds up, since 42,000 + 0 + 30,000 is 72,000.
- Got: Police's item is in `Animal Control`, `Police`, and is `ok`. The report says of the grand total "printed 72,000, but row 10 has 30,000".
- `--pages` does it to an ordinary budget. Put Police on page 1, Fire's items on page 2 and `Total Fire` at the top of page 3, and pick `1,3`. `Total Fire` is reported, but Police's items are listed in `Fire`, as `ok`.
- So does a summary that repeats `Total Police` and `Total Fire` below both departments. Fire's items are then in `Grand Total`, `Fire`, `Police`, `Fire`.

**4. A heading whose number has one point is listed as an item.**

    Code       Account              FY2026     FY2027
    4130.1     Executive
                 Salaries           40,000     41,000
                 Fuel                2,000      2,500
               Total                42,000     43,500

- Right: two items, in `Executive`. NOTES.md says that a numbered heading's number may have points, and `4130.1.1` and `413.100` do work.
- Got: a third item, `4130.1,Executive,,`, which is `ok`, and the section is called `row 5`.

**5. A footnote star on a year turns the column headings into money.**

    Account                  2026    2027*
      Salaries             40,000   41,000
      Fuel                  2,000    2,500
    Total Police           42,000   43,500

- Right: row 1 names the columns and the total adds up, since a budget that prints commas would print an amount as 2,026.
- Got: "printed 42,000, but rows 1 to 3 add up to 44,026", and an item `Account,2026,2027`. The columns are `column 1` to `column 3`. With a heading below row 1, the item is still listed, and the report says nothing.

**6. A blank column is merged with the next, so its heading is over that column's money.**

    Account           Actual  Requested Approved
    Police
      Salaries        40,000              41,000
      Fuel             2,000               2,500
    Total Police      42,000              43,500

- Right: four columns, with Requested blank.
- Got: three, the last called `Requested Approved`, with no warning. Picking one department's page makes this likelier: the 4 typeset pages are right in their whole budgets.

**7. One long total that's misprinted takes minutes if labels wrap.**
- Input: pages of 40 items with two amounts each, and one `Total` at the end that's off by 1. Every third item has a line `Replacement of radios, pagers, other` above its line `Communications Equipment`, whose amounts end at characters 52 and 64.
- Right: seconds. README.md gave about 15 for 500 pages.
- Got: 7 s for 100 pages, 28 s for 200 and 162 s for 500. With every tenth item wrapped, 500 pages take 46 s.

### For the owner to decide
Each of these follows a rule or a limit in README.md or NOTES.md, and each was seen to give a wrong answer. The report only points to the last.
1. **Should the report warn that the old table has no blank cells?** Whenever it's kept, each figure after a blank moves left, in every department, and may be `ok` under the wrong year, as in bug 2.
2. **Should a total's figure that shares its cell be reported?** `Total Police  42,000  43,900 est.` over items that add up to 43,500 isn't checked or called unread, and the items are `ok`. In the old table, a star one space after the figure does the same.
3. **Should a subtotal merge two headed columns without saying so?** With 40,000 under `General`, 2,000 under `Water` and a total of 42,000 under `General`, there's one column, `General Water`, and all is `ok`.
4. **Should a total with no label be listed when `--pages` cuts its items?** It's listed as an item of 42,000 beside its one picked item of 2,000. The ticket says that it's reported as not adding up. This is NOTES.md's second open question.
5. **Should `Sub Total`, as two words, give a name?** Every such department is called `Sub`, so a pivot merges them. A page's title, such as `Town of Ashby`, also names a department whose heading ended the page before.
6. **Should a heading be joined to items that aren't indented?** In a narrow label column, `Police` above `Salaries` gives `Police Salaries`, and the section loses its name. `Overtime` with no figures, below `Salaries`, gives `Salaries Overtime`.
7. **Should footers that alternate be running lines?** With `4  Town of Ashby` on one page and `Annual Report  5` on the next, the 5 is listed as an amount.
8. **Should the pages that aren't picked show that a budget prints commas?** A page whose amounts are all under 1,000 is right in the whole budget. Picked alone, its second department's heading, `Constable  2026  2027`, is added and listed, and a right total is reported as wrong.

## 2027-01-09, of efd1a9a
This one looks where the review above didn't. The code hasn't changed, so that review's bugs are still open. Tried on the built program:
- About 110 hand-set budgets, with other ways to word and align column headings, footnote marks, numbers in labels, figures left of the labels, sums carried forward, deductions and pages that differ.
- 240 typeset budgets, tilted by up to a degree as a scan may be, and 40 tables with headings set left or centered.
- About 30 forms of input, such as a byte order mark, other spellings of `true`, other units, empty and doubled words, and the largest amounts and page numbers. Nothing panicked, and each bad file was refused.
- Misread figures over 180 pages, and a budget picked from among 1,000 pages of prose. Nothing took over 5 s.

The pictures are made into inputs as above, and `~~` starts a new page. Every run exited with 0.

### Bugs, worst first
**1. Years that are centered or set left over their columns put money under the wrong year, with no warning.**

    Account            2025            2026            2027
    Police
      Salaries              4,000           4,500           4,100
      Fuel                    200             300             250
    Total Police            4,200           4,800           4,350

- Right: the columns are `2025`, `2026` and `2027`. Headings such as `FY25`, set left in the same way, do get their own columns.
- Got: they're `2025 2026`, `2027` and `column 4`. So 2026's 4,500 is under **2027** in the table and the list, and is `ok`. In a proportional font, years that are set left did this at every column width tried, from 6 to 11 letter heights, and centered ones from 9.
- Headings that are one space apart lose their years too: `2025 Actual 2026 Budget 2027 Budget` gives `2025 Actual`, `2026 Budget 2027` and `Budget`.

**2. A page that's tilted by under a degree loses a year's money from the list, with no warning.** Add 0.012 × `x0` to each word's `top` and `bottom`, which is 0.7°.

    Account                                                   FY2026          FY2027
    Police
      Salaries                                                40,000          41,000
      Overtime                                                 6,000           7,000
      Fuel                                                     2,000           2,500
    Total Police                                              48,000          50,500
    Fire
      Salaries                                                30,000          31,000
      Hose                                                     1,000           1,200
    Total Fire                                                31,000          32,200

- Right: the same table as without the tilt, or else a warning. README.md expects misread figures, which come from scans, and doesn't say that a page has to be straight.
- Got: each FY2027 figure has a row to itself, and **none is listed or checked**. Every item is `ok`, and the report says that 2 of 2 subtotals add up.
- With -0.012, figures go to the label above. Overtime's 6,000 is listed as `Salaries`, and Salaries' 40,000 as `Police`, all `ok`. The report only names the two totals, as "read this way because a subtotal then adds up".
- With 0.008, `Total Police` is joined to `Fire`, and Police's items are in `Police Fire`.
- Of 30 typeset budgets, 23 differed from their true tables with no warning at 0.5°, and all 30 did at 1°. Untilted, none did.

**3. A page is slid by a column though its figures already line up, which puts them under the wrong year, with no warning.**

             Account           FY2025   FY2026   FY2027
    5110     Salaries          39,000   40,000   41,000
    5120     Fuel               1,000    2,000    2,500
             Total Police      40,000   42,000   43,500
    ~~
    Paving                     10,000   12,000
    Truck                      20,000   22,000
    Total Capital              30,000   34,000

- Right: Paving has 10,000 in FY2025 and 12,000 in FY2026, where they're printed. README.md only warns of a page whose margin differs, and these have the same one.
- Got: 10,000 in **FY2026** and 12,000 in **FY2027**, and `ok`. It's right once page 2 has a row with all three figures.

**4. A footnote mark or a count in parentheses is listed as money, with no warning.**

    Account            FY2026     FY2027
    Police
      Salaries (1)     40,000     41,000
      Fuel (2)          2,000      2,500
    Total Police       42,000     43,500

    (1)  Includes overtime.
    (2)  Prices rose.

- Right: three columns and two items. The notes aren't items.
- Got: two more items, `-1,Includes overtime.` and `-2,Prices rose.`. The real items' labels are in a new `column 2`, and their `Account` is blank.
- A mark after a figure, as in `2,500 (1)`, is listed as -1 in a column of its own.
- With just the items `Selectmen (3)` and `Assessors (3)`, each 3 is cut from its label and listed as -3. Amounts that end labels, as in `School bond $2,500,000` and `Equipment under $5,000`, are cut off and listed in the same way.

**5. A heading whose number is in two columns is listed as an item.** This is like bug 4 of the review above, but with other input.

    Fund  Dept  Account        FY2026     FY2027
    100   210   Police
    100   210     Salaries     40,000     41,000
    100   210     Fuel          2,000      2,500
    100   210   Total          42,000     43,500

- Right: two items, in `Police`, since that row has no money.
- Got: a third item, `100,210,Police,,`, which is `ok`, and the section is called `row 5`. The same happens with `01 210  Police`.

**6. A label that wraps before a number loses its name.**

    Account                     FY2026      FY2027
    Highway
      Salaries                  40,000      41,000
      Road repairs under Chapter
      90                         5,000       5,000
    Total Highway               45,000      46,000

- Right: one row, `Road repairs under Chapter 90`. Its first line is full, and SPEC.md asks for wrapped rows to be found.
- Got: two rows, and the 5,000 is listed as an item called `90`, with no warning.

### For the owner to decide
Each of these follows a rule or a limit in README.md or NOTES.md, and each was seen to give a wrong answer.
1. **Should `Carried forward` and `Brought forward` be totals?** Both are listed as items, so a department of 43,000 that crosses a page lists 127,000. Its total adds up, the report says nothing, and its first page's items have `no total`. `Total, Fire`, `Total-Police` and `**Total Parks` are listed as items too.
2. **Should figures to the left of the labels be checked?** With last year's column first, `49,000  Total Police  43,500` over 40,000 and 2,000 isn't reported, and the items are `ok`. `900  Grant`, with no figure this year, is taken for a heading and isn't listed, though `1,900  Grant` is.
3. **Should the report warn of pages whose columns are in other places?** If page 2 repeats the headings but its label column is narrower by a column's width, its FY2027 is listed under FY2026, as `ok`.
4. **Should a total cover items above a page break or a subheading that come to 0?** Salaries of 40,000 and a reimbursement of (40,000) at the foot of a page have `no total` and no section, though `Total Police` on the next page is right. So do items that are all 0.
5. **Should a misprinted total take in the subtotal above it?** With `Subtotal  30,000`, `Less grants  (1,000)` and `Total Fire  29,500`, the report says "row 5 has -1,000", where the sum is 29,000. The subtotal's items are `ok`, and aren't under the grand total.
6. **Should an account code count as a label?** If items have only codes, as `01-210-5120`, one that equals the item above it is taken for a total. It isn't listed, and the department's right total is reported as wrong.
7. **Should a total check a column of percentages that have no `%`, or of codes?** `Total Police … 3.6` under `% Chg` is reported as not adding up to 27.50, so all its items are `mismatch`. A `Code` column after the labels does the same.
8. **Should a line above the column headings be an item?** A header `01/09/2027  Town of Ashby  10:47` is listed as `unread`, and the list's columns lose their names. Headings such as `25-26` do the same.
9. **Should a word that's only a space count?** One that touches `40,000` stops it from being an amount, and it isn't called unread.
