# budget-table
budget-table turns a printed town budget into a table that a spreadsheet can open. You give it the budget's words and their positions on the page. It finds the rows and columns, checks that the printed subtotals add up, and tells you about any that don't. It can also list the budget's items with their departments, ready to sum and pivot.

It improves on an old Python module, legacy/gap_table.py, which starts a column at every wide gap, and so goes wrong on long labels and blank cells. The command makes both the old table and a new one, and writes the new one unless fewer of its subtotals add up.

It hasn't yet been tried on a real town's budget. Before you rely on a result, read how money can end up [under the wrong year or department](#money-under-the-wrong-year-or-department).

## What it reads
The input is a UTF-8 CSV file with a row for each printed word, in any order. The command doesn't read PDFs, so get the words from a tool such as pdfplumber, which has the same names for a word's text and edges. [examples/millbrook.csv](examples/millbrook.csv) has the words of [a made-up page](examples/millbrook.txt), and starts like this:

    page,x0,top,x1,bottom,text
    1,180,72,204,82,TOWN
    1,210,72,222,82,OF

| Column | What it holds |
|-|-|
| `text` | The word. |
| `x0`, `x1` | Its left and right edges, in any unit. |
| `top`, `bottom` | Its top and bottom, measured down the page. |
| `page` | Its page's number. You can leave the column out if there's one page. |
| `subtotal` | `true` if the word makes its row a total. You can leave the column out if the budget's totals say "Total" or "Subtotal". |

Other columns are ignored. Give the command one table at a time, or [pick that table's pages](#picking-pages). The pages may have different margins, but they need the same columns.

## Getting a table
You need Stet, Python 3.11 or later and a C compiler. Run `stet build` in this folder. That makes the command tmp/main, and the folder tmp/main.foreign that has to stay beside it. Then run:

    tmp/main examples/millbrook.csv --out tmp/table.csv

That saves the table as CSV, and prints a report on standard error:

                           Old table  New table
    Rows                          15         14
    Columns                        4          4
    Cells that line up      25 of 31   33 of 33
    Subtotals found                7          9
    Subtotals that add up          2          8

    Kept the new table.
    Row 13 (page 1, "Total Highway"), column 4: printed 152,000, but rows 10 to 12 add up to 125,000.

The last line has found the page's one misprint. The report also names each figure that it can't read, and each row that it read a certain way because a subtotal then adds up. Check those rows against the printed page.

Without `--out`, the table goes to standard output. To read the words from standard input, give `-` as the file. Words are never escaped, so a spreadsheet may run one that starts with `=`. If you don't trust the budget, import the columns as text.

The command exits with 0 if it wrote a table, even one whose subtotals don't add up. It exits with 1 if the Python module failed, 2 for bad input or options, and 3 if the table or the list couldn't be written.

## Getting a list of items
`--items FILE` also writes a CSV list of the table's items, without its headings and totals. If you give `--out` too, FILE may be `-`, for standard output:

    tmp/main examples/millbrook.csv --out tmp/table.csv --items -

That prints:

    row,page,check,section 1,section 2,Account,2026 Actual,Requested,Approved
    5,1,ok,Operating Budget,Police,Salaries,412300,431000,428500
    6,1,ok,Operating Budget,Police,Cruiser replacement,,58000,54000
    7,1,ok,Operating Budget,Police,Training and certification,12450,14000,
    10,1,mismatch,Operating Budget,Highway,Snow and ice removal on town roads,96200,110000,105000
    11,1,mismatch,Operating Budget,Highway,Paving under warrant article 12,,40000,40000
    12,1,mismatch,Operating Budget,Highway,State reimbursement,-18000,-20000,-20000

Each line gives an item's row and page, and then a `check` that says whether its total adds up. The sections are the totals that it's under, outermost first, and the rest are its cells, with the amounts as plain numbers.

## Picking pages
`--pages LIST` uses just some of the input's pages. LIST is page numbers and ranges, such as `3-5,8`. In [this made-up town report](examples/ashby.txt), the budget is on pages 2 and 3, between some prose and another table:

    tmp/main examples/ashby.csv --pages 2-3

That prints:

    Account,FY2026,FY2027
    Police,,
    Salaries,"40,000","42,000"
    Fuel,"5,000","6,000"
    Total Police,"45,000","48,000"
    Highway,,
    Paving,"20,000","25,000"
    Account,FY2026,FY2027
    Salt,"3,000","4,000"
    Sand,,"1,500"
    Total Highway,"23,000","30,500"

## What's proved, and what's only tested
The proofs are about the table as it's laid out. None says that a word is in the right row or column, or that a total covers the rows that the town meant. So a figure may be under the wrong year while every subtotal adds up. The proofs also take on trust which cells are amounts, which is only tested.

Each rule in bold is proved, and what follows it says how far that goes. [The detailed rules](#the-rules-and-their-limits) define the terms.

### The table
- **Every word on a picked page is in exactly one cell.** This is checked on every run, for both tables. What's proved is that the check is exact, and that no table can be made without passing it.
- **No word or figure is altered.** Each record of the input becomes one word with the same text and position, and straightening changes only positions. The written table has the picked pages' words and no others. A cell's text is its words with spaces between, quoted as CSV needs. Parsing the input's CSV and handing the output to the file are only tested.
- **The picked pages are just those that `--pages` lists, or all of them without it.** A list is read if, and only if, it has the right form and no range runs backward. Nothing is written if it's refused or picks no word. The messages and their exit code are only tested. So is the rule that picking pages is like cutting the file by hand, running lines aside, and that picking them all is like leaving the option out.
- **The old table is written if more of its subtotals add up, and otherwise the new one is.** The report's "Kept…" line names the written table. Apart from `--help`, a run only exits with 0 once it has written the table and sent the report to standard error. If standard error can't take the report, it's lost, and the run still exits with 0.
- **The table and the list go where the options say.** The checks against overwriting the input or the table come first. Those checks themselves are only tested, and they can't see through a pipe.

### The totals and the report
- **Each marked amount is checked just once, and nothing else is but totals with no label.** Running lines aren't checked, and a row whose amounts are all unmarked years may be passed over too. In a budget without commas, even that row is checked if it has a label and its amounts are all the same. The input's marks replace the printed ones if, and only if, one is on a picked page. Which printed words are marks, whether a budget prints commas and which other rows of years are checked are only tested.
- **A row with no mark is only taken for a total if it has no text, all its amounts add up and the input marks no word on a picked page.** What counts as text is only tested, and so is finding every such row.
- **A subtotal only counts as adding up if it equals the rows that it covers, to the cent.** A row's subtotals all cover the same rows, and no row counts toward two totals. From where it starts, a total skips no row of figures and no other total, unless an earlier total covers it. It does skip a pair that carries a sum over a page, and any numbered heading or lone figure between the two. That the rows are above the total is checked on every run. Which rows have figures and where a total starts are only tested.
- **Each subtotal in the written table that doesn't add up gets a line in the report, and no other does.** The line's words and numbers are only tested.
- **Each unread cell in the written table gets one line in the report, in order, and no other cell does.** An unread cell has no amount to add. Which cells look like misread figures, which columns have amounts and the line's words are only tested.
- **Nothing in a running header or footer is added, or checked as a subtotal.** Both tables leave out the same words. Among the lines that the old module finds, the running ones are just those that [the rule](#running-headers-and-footers) names. That they share no row with other words is checked on every run. It's only tested that the pages which aren't picked help to find them, and that the other rows are read as they would be without them.
- **Once a pair that carries a sum over a page is found, neither row is added, checked or listed.** Its rows pass the code's test for `carried forward` or `brought forward`, and have no marked amount. That test, the rest of the rule for pairs and finding every pair are only tested.

### The list
- **The list has one line for each item, in order, and none for a row with a subtotal.** Every amount that a subtotal adds is in an item or a total. So is every unread cell, unless it's in a carried sum. The list is made from the written table, after the report. The rest of the rule for which rows are items is only tested, and so is writing the lines out.
- **A figure that's alone in its row is never listed, and is only added if it's a total.** It's only tested that it's taken for a total whenever it adds up.
- **The heading that's chosen to name a total passes the code's test for rivals, and no name is just a ruled line.** Each name has a letter or a digit, or is `row N`. The test for rivals, the choice among the other headings and making the name are only tested.
- **Cleaning an unread cell for the list keeps all its words but leader dots.**

### What else is only tested
- If a total and every total under it add up in a column, the listed amounts under it sum to it. That's only tested, as are each listed amount's value, the `check` column and the names of the sections and columns.
- The search for rows and columns is only tested. That includes its rules for headings, finding a page's tilt, and telling notes and totals with no label from the lines around them.
- Reading signs that are printed apart, refusing a misnamed column and the report's table of counts are only tested.

The tests use made-up budgets of up to 500 pages. They have account codes, percentages, cents, remarks, leader dots, `$` printed apart, nested totals, even spacing and footers, alone, in pairs and all together. Some have totals with no label, some have notes that end in an amount, and some are tilted.

To run the proofs and the tests, use `stet prove --thorough` and `stet test --thorough --scripts`.

## The rules and their limits
The search is a heuristic, so it can be wrong where no subtotal shows it. No warning is given of a limit below unless its line says so. [NOTES.md](NOTES.md) has the finer points.

A *label* is the text that names a row, and a *remark* is text after its figures. A *note* is a whole line of text. *Leader dots* are those between a label and its figure. A *total* is a row, and each of its checked amounts is a *subtotal*.

### Money under the wrong year or department
These cases put money under the wrong year or column, and its item may still be `ok`:
- The old table has no blank cells. Whenever the report says that it was kept, each figure after a blank has moved left.
- A page with a blank column and no column headings may be slid by a column. That can happen if its margin differs by just a column's width, or if its labels start where another page's account numbers do.
- A page whose label column is narrower by a column's width has its figures one column to the left, even if it repeats the headings.
- A column that's blank throughout may be merged with the next, under both headings, as in `Requested Approved`. Picking a single page makes that likelier.
- A subtotal may merge two columns, even ones with their own headings, where that makes it add up and few figures are moved.

These put it under the wrong department, or under none:
- A total with no figures of its own above it takes over the department before, whose items are then listed under its name as `ok`. The report only says that totals don't add up. That happens to an empty department's total of 0, to a total whose items `--pages` left out, and to a summary that repeats the departments' totals.
- One total over several departments may take the first one's name if the others are on later pages or are set further right, as shorter names are if they're centered. So it may if only the first has a subheading.
- A title or a note counts as a heading if it has a row to itself, and so does a ruled line that's drawn or misread with a letter. So a page's title may name a department whose heading ended the page before, or a total that passes over its departments.
- A department loses its name to a note or a subheading that's above a later item and isn't indented, unless its first item has a subheading too.
- Two totals with the same name look like one section. Every `Sub Total`, as two words, gives `Sub`, and every `Total Expenses` gives `Expenses`.
- Items that come to 0 above a page break or a subheading are left out of their total, so they have `no total` and no section.

### The input and the options
If there's no `page` column, and another column's name contains "page" in any case, as `Page` and `page_number` do, no table is written. The command names the first such column, says to call it `page`, and exits with 2. The same goes for `subtotal`. A name without that word, such as `sheet`, is ignored, and the pages are then laid over each other.

The numbers in `--pages` are plain digits, with commas between them and no spaces, and are those of the input's `page` column. A range includes both ends, and may be of any length. Order and repeats make no difference, and a listed page that has no words is skipped.

The table, the report and the list cover just the picked pages, in their usual order. Rows are numbered from 1 in the written table, and pages keep their own numbers. Words on other pages aren't written, added or counted, and have no say in the columns. They only help to find the [running lines](#running-headers-and-footers), so a page that's picked alone doesn't have its page number added. A total only covers picked rows, so it's reported as not adding up if some of its items were left out.

Nothing is written, and the command exits with 2, in each of these cases:
- The list of pages has any other form, a range runs backward, or there are no words on those pages.
- The input has a bad record on any page, picked or not.
- `--items -` is given without `--out`.
- `--out` or `--items` names the input, or both name the same file, under any name.

### Amounts and signs
Amounts are written the American way, with at most two decimals, as in `1,200.50`, `$35`, `(400)`, `-7`, `–7` and `7-`. One may have a single `$`, `€` or `£` before it, and footnote stars that touch it. Percentages, dashes and numbers too long for 64 bits of cents are kept, but never added or checked. A dash alone is a blank.

The signs are `$ € £ - − – + ( ) %`. Those that are printed apart within a cell count as they would if they touched the figure. So `-$  400` and `( 400)` are minus 400, and `$ 2000` is never a year.

These are the limits:
- What isn't an amount when it touches isn't one when it's apart, as with `( 400`, `$ $ 400` and `400 $`.
- A sign that ends up in another cell has no effect. That can happen to a dash that's far from its figure, where it looks like a blank, or that's close to a long label.
- A figure that shares its cell with another word, as in `43,900 est.`, isn't added, checked or called unread, even in a total. That word may be just a space, or in the old table a star that's printed apart.
- A footnote mark or a count in parentheses may be listed as money, so `(1)  Includes overtime.`, `2,500 (1)` and `Selectmen (3)` give -1, -1 and -3. So may amounts that end labels and line up, as in `Equipment under $5,000`.

### Figures that can't be read
A cell is *unread* if all of these hold:
- It isn't its row's first filled cell, or in a running line.
- Some cell in its column is an amount.
- Leaving aside leader dots and signs printed apart, it's one word, whose first letter or digit is a digit.
- It isn't an amount or a fiscal year, and has no `%` or `/`.

So `2,O00` is unread, but `FY27`, `2027 Budget` and `4.5%` aren't. An unread cell is written as printed and counts for nothing, and the exit code stays 0. The report ends with a line for each, by row and then column.

These are the limits:
- The rule misses a figure whose first digit was misread as a letter, as in `l,200`, and one that was split into two words. It can't see one digit that was misread as another.
- A code such as `01-210` is reported as unread, if it's in a column with amounts and isn't first in its row.
- So is a time such as `10:47` in a page's header, or a heading such as `25-26`. Its row is then listed as an item, and the list's columns lose their names.

### Years
A row whose amounts are all bare numbers from 1900 to 2099 is taken for column headings if the budget prints commas in its thousands, or if the row is above its page's first figures. A figure that the input marks is never taken for a year.

But in a budget without commas, take a row that has a label, and whose amounts are all one and the same such number. They're amounts if the row is marked, or if an earlier row on its page, running lines aside, has two or more filled cells. So `Moderator  2000` below the column headings is added, `Total  2000` is checked, and `Fiscal Year  2027` at the top is a heading.

These are the limits:
- Above a page's first figures, `Clerk  1950  2000` and `Total  1950  2000` are taken for headings. So is `Moderator  2000` if no row above it has two cells, and so is the last line of a total whose label wraps there.
- Without commas, `Fiscal Year  2027` is added if it's below a row with two cells, and the rows after it are then below the page's first figures. `Total Tax  2027` is checked, and `210  Police  2026  2027` is taken for an item.
- In a budget that prints only some of its thousands with commas, a row with just a bare 2000 is a heading anywhere.
- Only the picked pages show whether a budget prints commas. If their amounts are all under 1,000, a heading such as `Constable  2026  2027` partway down is added and listed.
- A year with a footnote star, such as `2027*`, is an amount. So its row of headings is listed as an item, and may be added.

### Totals
A *mark* is a word that makes its row a total, so that each amount in or after its cell is a subtotal. Each is checked by itself. If the input's `subtotal` column says `true` for any word on a picked page, those words are the marks. Otherwise they're Total, Subtotal and Sub-total, in any case, plural or not, and with or without a colon, leader dots or footnote stars after them.

A total covers the rows above it, back to a heading or an earlier total, and then stands for them in later totals.

These are the limits:
- A mark may be anywhere in a label, so an item such as `Share of the total levy` is taken for a total, and isn't listed.
- A total that isn't recognized as one is listed as an item, as `Total, Fire`, `Total-Police` and `**Total Parks` are.
- Figures to the left of a total's label aren't checked. An item with only a bare number there, such as `900  Grant`, is taken for a heading and isn't listed.
- A column of codes after the labels, or of percentages with no `%`, is checked like money. Its total is then reported, and its items are `mismatch`.
- A misprinted total below a subtotal and one more item may cover just that item. The report then gives the wrong sum, and the subtotal's items aren't under the grand total.
- A total whose figures are all unread or blank covers nothing. Its items go to the next total that covers them, or have `no total`.

### Totals with no label
If the input marks no word on a picked page, a row of figures with no text is a total if each of its amounts would add up as a subtotal. It's then treated like any other total, in both tables. Otherwise it's an item.

This goes for each printed line too. The line above such a total is read as it would be above a labeled one, as the rest of the item before or as a row of its own. The report names the total if that parted it from another line. But a total's own label, printed above its figures, still joins them.

A figure that's alone in its row is such a total if it would add up as one, unless it's in a running line. Otherwise it's neither added nor listed, as it may be a page number.

These are the limits:
- Such a total is taken for an item if it's misprinted, if one of its items is misread or left out by `--pages`, or if its row has a remark or an account number. Its amounts are then added twice, which a later total may show.
- In those cases a lone figure is passed over instead, and its items go to the next total or have none. If it's misread with a letter, as in `8,5OO`, it's taken for a heading.
- An item is taken for a total if it happens to equal the rows above it, and has no label or just a code such as `01-210-5120`. So is one whose figures are on the line below its label, even if a later total then doesn't add up. The report names that last kind.
- A misprinted total takes the line above it for its label. A total's own label only joins it if it has a mark, so `Net Cost` is left as a row of its own.
- A page number that isn't in a running line is taken for a total if it happens to equal the rows above it. A bare number from 1900 to 2099 isn't, in a budget that prints commas.
- Like any total, a lone figure stands for its items in every column. If they have amounts where it's blank, a later total is reported as not adding up there.

### Notes that end in an amount
Take a line of text that ends in one nonzero amount that would be added, all one space apart, such as `Includes grants of up to $3,000`. If its total can add up in every column without it, the amount stays in the text's cell, and isn't added or listed. The line is a row of its own, unless [the wording runs on](#wrapped-rows). The report says that a subtotal settled it.

A total may leave out several such amounts at once, and needn't have a label. It may leave one out of a column in which it's blank, if nothing else is in that column.

These are the limits:
- The amount is added and listed if no total covers it, as when it's above a heading that the total adds up from, or if its total is wrong for another reason too. So it is if the line has a wide gap or leader dots. A note that says "total" is taken for one.
- A real item that's set this way is taken for a note if its total is misprinted by just that amount, or leaves that column blank. Only the report's line shows it.
- If a note and such an item have the same amount, the wrong one may be left out. If one column of a total has more than 12 such lines, not every mix of them is tried.

### Sums carried over a page
Two rows are a *pair* if all of these hold:
- The first's label ends with `carried forward` and the second's with `brought forward`, in any case, leader dots and a colon aside.
- The second is the next row of figures, running lines aside, and is on a later page.
- They have the same amounts in the same columns, and neither is marked as a total.

A pair stays in the table, but isn't added, checked or listed, and names nothing. Totals cover the rows on both sides, in both tables, as if the page hadn't ended. Any other such row is read like any row, so `Balance brought forward` may be an item, and `Total carried forward` is a total.

These are the limits:
- Both rows are listed as items if one's amount is misprinted or misread, if they're worded another way, as in `Carried forward to page 9`, or if a footer that isn't a running line has a figure between them. A row is also listed if `--pages` leaves the other out.
- The old table misses a pair whose label wraps, since it has a row for each line.
- A real balance that's carried forward at the foot of a page, and brought forward at the top of the next, is taken for a pair.

### Running headers and footers
One of a page's top two or bottom two lines is a *running line* if all of these hold:
- The page before or after it, in the input or among the picked pages, has a line among its two at the same end with the same words in any order, but for one whole number.
- That number goes up in step with the page.
- None of its words is an amount with a thousands comma, decimals or a currency sign.

Such a line stays as a row with all its words. Nothing in it is added or checked in either table, and the rows around it are read as they would be without it. For that, the old module is run a second time on the other lines alone.

These are the limits:
- The rule misses the footer of an input that has a single page, and one that's three lines from the edge. It misses one whose other words change, as a department's name might, or alternate from page to page. Its page number may then be added and listed.
- It takes real rows for running lines if they happen to fit, as `Postage  1` and `Postage  2` do at the feet of two pages in a row. They're then not added, and a total that fits isn't checked.

### Tilted pages
A page that's tilted evenly by up to one degree, either way, gives the same table and list as it does straight. Each page has its own tilt, which is found from its words, and both tables use the straightened positions. Its columns may slant with its lines, as a scan's do, or be upright.

These are the limits:
- A page with too few words to show its tilt is read as it stands. It takes at least three words that follow another on their lines, and more if the positions are rough.
- A page that's tilted further, or that's curved, may have figures missing from the list or under another label.
- Figures may go to the row above or below if they're some 40 letter heights or more from the labels and little else shows the tilt, as when there's one column and every label is one word.
- Straightening isn't exact, so what's only just decided by a position may go the other way.

### Column headings
A heading that's set left, centered or right over its column belongs to it, even if it's a bare year.

If there are several columns of figures, and for each a word of one heading line ends where it does, within half a letter's height, the line splits after those words. So `2026 Budget 2027 Budget` is two headings, though they're just one space apart.

These are the limits:
- Headings that are one space apart may be split wrongly unless they're set right, or if a column of figures has no heading.
- A line that runs on from the labels with no wide gap is taken for a title or a note. It's only split if it's above its page's first figures, no other line there names every column, and it ends within the table. A line that reads as a sentence, with most of its words in small letters, isn't split.
- A heading with nothing beside, above or below it could be a title, so it may end up over the labels.
- A heading that spans columns is split if its words happen to end where each of them does, so `Fiscal Year 2027` can become `Fiscal` and `Year 2027`. A short one may go to the second of its columns, if no fuller line of headings is next to it.
- Figures that come before the labels, as account numbers do, aren't a column of figures for these rules.

### Wrapped rows
The wording of two lines *runs on* if the upper label ends with a joining word (and, &, of, for, the, to, or, in, on, at), a comma, a hyphen or a slash, or if the lower line starts with a small letter, `(` or `&`.

A line without figures, below a marked row that already has its figures, starts a new row. It's only weighed like any other wrapped line if one of these holds:
- It's set closer than rows usually are, at under nine tenths of their distance.
- It starts further right than the total's label, by more than half a letter's height.
- The wording runs on.

A line without figures isn't joined to the row below if the next two lines on its page both have figures, and their labels start at the same place as each other, further right than its own. Both comparisons allow half a letter's height, and running lines are skipped. It may still be joined if the wording runs on.

These are the limits:
- A total's label that wraps with none of those three signs, as `Total Public Works` above `Department` might, is split into two rows. A heading that's indented, centered or set close below a total may be joined to it.
- A heading that's long enough to look wrapped may be joined to the row below, as in `Police Salaries`, and its section loses its name. That can happen if its items aren't indented, if there's only one before the page ends or a total that isn't indented, or if a wrapped label leaves one of the next two lines without figures.
- A heading, or an item with no figures, may be joined to an item above it, if that item's line is full and it starts no further right.
- A label that wraps with a hanging indent is split into two rows, if the next row is indented just as far.
- A label that wraps just before a number, as `Road repairs under Chapter` above `90` does, is split into two rows, and the item is called `90`.

### The list's lines
An *item* is a row with an unread cell or an amount that's added. A total isn't one, even if it's unread, and nor is a row of a pair. Nor is a numbered heading such as `210  Police`, unless a total adds its number. Each item has a line, in the table's order. The table and the report are the same with or without the list.

| Column | What it holds |
|-|-|
| `row`, `page` | The item's place, as the report gives it. |
| `check` | The first of these that applies: `unread` if the item, or the total that directly covers it, has an unread cell; `no total` if none covers it; `mismatch` if one of that total's subtotals doesn't add up; or else `ok`. |
| `section 1`, `section 2`… | The names of the totals that cover it, directly or through other totals. There are as many as the deepest item needs, and the rest of a line's are empty. |
| The table's columns | Its cells, without leader dots. An amount keeps only its digits and decimal point, with `-` in front if it's below zero. A dash alone, with or without a currency sign, is left empty. Everything else stays as printed. |

The table's columns are named by the row above the first item that has the most cells with a letter or a digit, and the last on a tie. That row needs two or more of those, and can't be a total, a numbered heading, a running line or a row of a pair. All its cells are then names, even `%`. A column that gets no name is `column N`. With no items, every row is looked at, and just the header is written.

These are the limits:
- `check` only looks at the nearest total, and at the columns in which it has an amount. So an item may be `ok` under a grand total that's wrong, or in a column that its total leaves blank.
- A row that's taken for a heading isn't listed, as `Clerk  l,200` isn't.
- A heading is listed as an item, and its section loses its name, if its number reads as an amount with decimals, as in `4130.1  Executive`, or is in two parts, as in `100  210  Police`.
- A spreadsheet may read an unread figure such as `479.500` as a number, and may drop the 0 of an account number such as `0900`.
- A heading that spans several columns, or is on a row of its own above the others, isn't part of their names. A ruled line is, as in `FY2026 ------`, if the table has joined it to the headings. A row such as `Stipends  n/a  n/a` above the first item may name the columns. Two columns may get the same name.

### The sections' names
A total's name is its label, less leader dots and a printed mark at either end, so `Total Police` and `Police Total` give `Police`. `Grand Total` stays whole. One more word beside the mark is left out with it, if that's a dash alone, or a `for` or `of` that follows the mark. So `Total for Police` and `Police - Total` give `Police` too, but `Total for the Clerk` gives `the Clerk`. If all that's then left is `Department`, `Dept`, `Division`, `Fund`, `Program` or `Section`, with or without a final dot, no name is left. These words may all be in any case.

If no name is left, it comes from the headings between the total's first item and the item or total before that. A heading is a numbered heading, or a row with one filled cell that has text, but never a running line or a row with no letter or digit. Of all the totals that start at that item, the innermost goes with the last heading, the next with the one before, and so on. If there's none for it, its name is `row N`, by its own row.

But a total passes over a heading that has a *rival*, whether or not it needs a name. It then tries the heading before, and the totals around it go on from there. Count the headings above an item upward, as far as the item or total before it. Another heading is a rival if all of these hold:
- It's above a later item under that total, and both headings and that item are on one page.
- It has the same count or a higher one.
- It starts no further right, allowing half a letter's height. A heading starts where its name does, after any number.

So one `Total` under Police and Fire isn't called `Police`, but a department keeps its name over its own subheadings, an indented note or a page break.

A ruled line that the table has joined to a heading or a total is no part of its name, and a name needs a letter or a digit.

### Speed
A budget of 500 pages takes a few seconds, but three kinds of input are slow:
- One total that covers 500 pages and doesn't add up takes about 15 seconds, or minutes if many of its labels wrap.
- A single line with hundreds of numbers takes 10 seconds or more, and that grows quickly.
- A `--pages` list with 60,000 parts takes about 30 seconds on 2,000 pages, though a range costs the same at any length.
