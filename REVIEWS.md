# Reviews

## 2027-01-09, of f92584c
Tried on the built program:
- About 90 hand-set budgets, with notes, ruled lines, footnotes, account codes, blank cells, summaries and page breaks.
- Each of 818 pages of 250 typeset budgets, picked alone. All but 4 gave their true rows, and those 4 lost a blank column, as in bug 6.
- Odd `--pages` lists, bad and cut records, a bad record on a page that isn't picked, links, a full disk and the program's own output as its input. Nothing was wrong there.
- Up to 500 pages, and up to 14 columns.

To make an input from a picture below, give each word `x0` and `x1` at 6 units a character, `top` at 14 units a line, and a height of 10. Run it with `--items`. Every run exited with 0.

### Bugs, worst first
**1. A total with no label takes the line above it for its label, and the money is listed twice, with no warning.**

    Account                          FY2026     FY2027
    Highway
      Salaries                       30,000     31,000
      Snow and Ice Removal on Town    1,000      1,500
      Roads
                                     31,000     32,500

- Right: two items, under a total that adds up. README.md says that a row of figures with no text is then a total, and NOTES.md's rule 11 that no total is listed.
- Got: a row `Roads,"31,000","32,500"`, no subtotals found, and three items that sum to 62,000 and 65,000. The same happens if the last item has no figures, as with `Fuel  1,000  1,500` and then `Grants`.

**2. An amount in a sentence is added, and that can put other money under the wrong year, with no warning.**

    Account                   FY2026     FY2027
    Police
      Salaries                40,000     41,000
      Includes grants of up to $3,000
      Fuel                     2,000      2,500
    Total Police              42,000     43,500
    Library
      Books                               7,000
    Total Library                         7,000

- Right: the note is one cell, as it is in the old table, all three subtotals add up, and Books has 7,000 in FY2027. SPEC.md's point is to keep blank cells in place.
- Got: only two subtotals add up in the new table, so the old one is kept. The table and the list have Books' 7,000 under **FY2026**, and it's `ok`. Without the note it's under FY2027.
- If the new table is kept, as it is when Police has an item with a blank FY2026, the note is listed as an item of 3000, and the right total is reported as wrong.

**3. A total with no figures of its own above it takes over the department before.**

    Account                FY2026     FY2027
    Police
      Salaries             42,000     43,500
    Total Police           42,000     43,500
    Animal Control
      Wages
    Total Animal Control        0          0
    Fire
      Salaries             30,000     31,000
    Total Fire             30,000     31,000
    Grand Total            72,000     74,500

- Right: Police's item is in `Grand Total`, `Police`, and the grand total adds up, since 42,000 + 0 + 30,000 is 72,000.
- Got: Police's item is in `Animal Control`, `Police`, and is `ok`. The report says of the grand total "printed 72,000, but row 10 has 30,000".
- `--pages` does it to an ordinary budget. Put Police on page 1, Fire's items on page 2 and `Total Fire` at the top of page 3, and pick `1,3`. `Total Fire` is reported, but Police's items are listed in `Fire`, as `ok`.
- So does a summary that repeats `Total Police` and `Total Fire` below both departments. Fire's items are then in `Grand Total`, `Fire`, `Police`, `Fire`.

**4. A heading whose number has one point is listed as an item.**

    Code       Account              FY2026     FY2027
    4130.1     Executive
                 Salaries           40,000     41,000
                 Fuel                2,000      2,500
               Total                42,000     43,500

- Right: two items, in `Executive`. NOTES.md says that a numbered heading's number may have points, and `4130.1.1` and `413.100` do work.
- Got: a third item, `4130.1,Executive,,`, which is `ok`, and the section is called `row 5`.

**5. A footnote star on a year turns the column headings into money.**

    Account                  2026    2027*
      Salaries             40,000   41,000
      Fuel                  2,000    2,500
    Total Police           42,000   43,500

- Right: row 1 names the columns and the total adds up, since a budget that prints commas would print an amount as 2,026.
- Got: "printed 42,000, but rows 1 to 3 add up to 44,026", and an item `Account,2026,2027`. The columns are `column 1` to `column 3`. With a heading below row 1, the item is still listed, and the report says nothing.

**6. A blank column is merged with the next, so its heading is over that column's money.**

    Account           Actual  Requested Approved
    Police
      Salaries        40,000              41,000
      Fuel             2,000               2,500
    Total Police      42,000              43,500

- Right: four columns, with Requested blank.
- Got: three, the last called `Requested Approved`, with no warning. Picking one department's page makes this likelier: the 4 typeset pages are right in their whole budgets.

**7. One long total that's misprinted takes minutes if labels wrap.**
- Input: pages of 40 items with two amounts each, and one `Total` at the end that's off by 1. Every third item has a line `Replacement of radios, pagers, other` above its line `Communications Equipment`, whose amounts end at characters 52 and 64.
- Right: seconds. README.md gave about 15 for 500 pages.
- Got: 7 s for 100 pages, 28 s for 200 and 162 s for 500. With every tenth item wrapped, 500 pages take 46 s.

### For the owner to decide
Each of these follows a rule or a limit in README.md or NOTES.md, and each was seen to give a wrong answer. The report only points to the last.
1. **Should the report warn that the old table has no blank cells?** Whenever it's kept, each figure after a blank moves left, in every department, and may be `ok` under the wrong year, as in bug 2.
2. **Should a total's figure that shares its cell be reported?** `Total Police  42,000  43,900 est.` over items that add up to 43,500 isn't checked or called unread, and the items are `ok`. In the old table, a star one space after the figure does the same.
3. **Should a subtotal merge two headed columns without saying so?** With 40,000 under `General`, 2,000 under `Water` and a total of 42,000 under `General`, there's one column, `General Water`, and all is `ok`.
4. **Should a total with no label be listed when `--pages` cuts its items?** It's listed as an item of 42,000 beside its one picked item of 2,000. The ticket says that it's reported as not adding up. This is NOTES.md's second open question.
5. **Should `Sub Total`, as two words, give a name?** Every such department is called `Sub`, so a pivot merges them. A page's title, such as `Town of Ashby`, also names a department whose heading ended the page before.
6. **Should a heading be joined to items that aren't indented?** In a narrow label column, `Police` above `Salaries` gives `Police Salaries`, and the section loses its name. `Overtime` with no figures, below `Salaries`, gives `Salaries Overtime`.
7. **Should footers that alternate be running lines?** With `4  Town of Ashby` on one page and `Annual Report  5` on the next, the 5 is listed as an amount.
8. **Should the pages that aren't picked show that a budget prints commas?** A page whose amounts are all under 1,000 is right in the whole budget. Picked alone, its second department's heading, `Constable  2026  2027`, is added and listed, and a right total is reported as wrong.
