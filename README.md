# budget-table
Rebuilds the rows and columns of a town budget from its words and their positions on the page.

The old Python module, legacy/gap_table.py, joins words into lines and starts a column at every wide gap. That goes wrong on long labels and blank cells. This command keeps its lines, and searches for the dividers, wrapped rows and spanning headings that line up best and make the most printed subtotals add up. It compares the two tables, and writes the new one unless fewer of its subtotals add up.

## Running it
Build it with `stet build`, which needs Python 3.11 or later and a C compiler. That makes tmp/main, and the folder tmp/main.foreign that has to stay beside it.

    tmp/main examples/millbrook.csv --out tmp/table.csv

That file has the words of [a made-up page](examples/millbrook.txt) with one misprint. The table is written as CSV, to standard output if there's no `--out`. The comparison goes to standard error:

                           Old table  New table
    Rows                          15         14
    Columns                        4          4
    Cells that line up      25 of 31   33 of 33
    Subtotals found                7          9
    Subtotals that add up          2          8

    Kept the new table.
    Row 13 (page 1, "Total Highway"), column 4: printed 152,000, but rows 10 to 12 add up to 125,000.

It exits with 0 if it wrote a table, even one whose subtotals don't add up. It exits with 1 if the Python module failed, 2 for bad input or options, and 3 if the table or the list of items couldn't be written.

Words are never escaped, so a spreadsheet may run one that starts with `=`. If you don't trust the budget, import the columns as text.

## Picking pages
`--pages LIST` uses just some of the input's pages, such as the budget's in a whole town report, or one department's.

    tmp/main report.csv --pages 3-5,8

LIST is page numbers and ranges, with commas between them and no spaces. The numbers are plain digits, and are those of the input's `page` column. A range includes both ends, and may be of any length. Order and repeats make no difference, and a listed page that has no words is skipped.

The table, the report and the list of items then cover just those pages, in their usual order:
- Words on other pages aren't written, added or counted, and have no say in the columns.
- Rows are numbered from 1 in the written table. Pages keep their own numbers.
- A total only covers picked rows. If some of its items were left out, it's reported as not adding up.
- The `subtotal` column's marks only count if a marked word is on a picked page.

Nothing is written, and the command exits with 2, if LIST has any other form, if a range runs backward or if there are no words on those pages. A bad record is refused on any page, picked or not.

The other pages have just one say: they still show which of a picked page's lines are [running headers and footers](#running-headers-and-footers). So a page that's picked alone doesn't have its page number added, as it might if you cut the file by hand.

A total with no label is only known by adding up. So if some of its items were left out, it's taken for an item, or passed over if it's alone in its row, and no warning is given.

## The list of items
`--items FILE` also writes a CSV list of the written table's items, to sum and pivot. The table and the report are the same with or without it.

    tmp/main examples/millbrook.csv --out tmp/table.csv --items -

That prints:

    row,page,check,section 1,section 2,Account,2026 Actual,Requested,Approved
    5,1,ok,Operating Budget,Police,Salaries,412300,431000,428500
    6,1,ok,Operating Budget,Police,Cruiser replacement,,58000,54000
    7,1,ok,Operating Budget,Police,Training and certification,12450,14000,
    10,1,mismatch,Operating Budget,Highway,Snow and ice removal on town roads,96200,110000,105000
    11,1,mismatch,Operating Budget,Highway,Paving under warrant article 12,,40000,40000
    12,1,mismatch,Operating Budget,Highway,State reimbursement,-18000,-20000,-20000

`-` means standard output. It's refused without `--out`, and so is a FILE that's the input or the table's file, under any name. Nothing is then written, and the command exits with 2.

An item is a row with an unread cell or an amount that's added. A total isn't one, even if it's unread, and nor is [a sum that's carried over a page](#sums-carried-over-a-page). Nor is a numbered heading such as `210  Police`, unless a total adds its number. Each item has a line, in the table's order:

| Column | Holds |
|-|-|
| `row`, `page` | Its place, as the report gives it. |
| `check` | The first of these that applies: `unread` if the item, or the total that directly covers it, has an unread cell; `no total` if none covers it; `mismatch` if one of that total's subtotals doesn't add up; or else `ok`. |
| `section 1`, `section 2`… | The names of the totals that cover it, directly or through other totals, outermost first. There are as many as the deepest item needs, and the rest of a line's are empty. |
| The table's columns | Its cells, without leader dots. An amount keeps only its digits and decimal point, with `-` in front if it's below zero. A dash alone, with or without a currency sign, is left empty. Everything else stays as printed. |

The table's columns are named by the row above the first item that has the most cells with a letter or a digit, and the last on a tie. That row needs two or more of those, and can't be a total, a numbered heading, a running line or a carried sum. All its cells are then names, even `%`. A column that gets no name is `column N`. With no items, every row is looked at, and just the header is written.

A total's name is its label, less leader dots and a printed mark at either end, so `Total Police` and `Police Total` give `Police`. `Grand Total`, in any case, stays whole. One more word beside the mark is left out with it, if that's a dash alone, or a `for` or `of` that follows the mark. So `Total for Police` and `Police - Total` give `Police` too. If all that's then left is `Department`, `Dept`, `Division`, `Fund`, `Program` or `Section`, with or without a final dot, no name is left. These words may be in any case.

If no name is left, it comes from the headings between the total's first item and the item or total before that. A heading is a numbered heading, or a row with one filled cell that has text, but never a running line or a row with no letter or digit. Of all the totals that start at that item, the innermost goes with the last heading, the next with the one before, and so on. If there's none for it, its name is `row N`, by its own row.

But a total passes over a heading that has a rival, whether or not it needs a name. It then tries the heading before, and the totals around it go on from there. Count the headings above an item upward, as far as the item or total before it. A heading's rival is another that:
- is above a later item under that total, with both headings and that item on one page;
- has the same count or a higher one; and
- starts no further right, allowing half a letter's height. A heading starts where its name does, after any number.

So one `Total` under Police and Fire isn't called `Police`, but a department keeps its name over its own subheadings, an indented note or a page break.

A ruled line that the table has joined to a heading or a total is no part of its name, and a name needs a letter or a digit.

The rules have limits, and no warning is given:
- `check` only looks at the nearest total, and at the columns in which it has an amount. So an item may be `ok` under a grand total that's wrong, or in a column that its total leaves blank.
- A total whose figures are all unread or blank covers nothing. Its items go to the next total that covers them, or have `no total`.
- Whatever is taken for an added amount is listed, such as the page number in a footer that isn't a running line. A row that's taken for a heading isn't, such as `Clerk  l,200`. Nor is an item whose label says "total", since it's taken for one.
- A spreadsheet may read an unread figure such as `479.500` as a number, and may drop the 0 of an account number such as `0900`.
- A heading that spans several columns, or is on a row of its own above the others, isn't part of their names. A ruled line is, as in `FY2026 ------`, if the table has joined it to the headings. A row such as `Stipends  n/a  n/a` above the first item may name the columns. Two columns may get the same name.
- A title or a note counts as a heading if it has a row to itself, and so does a ruled line that's drawn or misread with a letter, such as `xxxxx`. Two totals with the same name look like one section.
- Other wordings stay in a name, so `Total for the Clerk` gives `the Clerk`, and every `Total Expenses` gives `Expenses`.
- A total may still take the first of its departments' names if the others are on later pages or are set further right, as shorter names are if they're centered. So it may if only the first has a subheading. A total that passes over its departments may be named by a title or a note above them.
- A department loses its name to a note or a subheading that's above a later item and isn't indented, unless its first item has a subheading too.

## The input
A UTF-8 CSV file, or `-` for standard input, with a row for each word in any order. Other columns are ignored. Give it one table at a time, or pick that table's pages: the pages may have different margins, but need the same columns.

| Column | Holds |
|-|-|
| `text` | The word. |
| `x0`, `x1` | Its left and right edges, in any unit. |
| `top`, `bottom` | Its top and bottom, measured down the page, as pdfplumber gives them. |
| `page` | Its page's number. Leave the column out if there's one page. |
| `subtotal` | Optional. `true` marks the word's row, so that each amount from there to the right is a subtotal. If no word on a picked page is marked, the words "Total" and "Subtotal" are the marks. A marked figure is never taken for a year. |

If there's no `page` column, and another column's name contains "page" in any case, as `Page` and `page_number` do, no table is written. The command names the first such column, says to call it `page`, and exits with 2. The same goes for `subtotal`. A name without that word, such as `sheet`, is still ignored, and the pages are then laid over each other.

## Tilted pages
A page that's tilted evenly by up to one degree, either way, gives the same table and list as it does straight. Each page has its own tilt, which is found from its words, and both tables use the straightened positions. Its columns may slant with its lines, as a scan's do, or be upright.

The rule has limits, and no warning is given:
- A page with too few words to show its tilt is read as it stands. It takes at least three words that follow another on their lines, and more if the positions are rough.
- A page that's tilted further, or that's curved, may have figures missing from the list or under another label.
- Figures may go to the row above or below if they're some 40 letter heights or more from the labels and little else shows the tilt, as when there's one column and every label is one word.
- Straightening isn't exact, so what's only just decided by a position may go the other way.

## Totals with no label
If the input's `subtotal` column marks no word on a picked page, a row of figures with no text is a total if each of its amounts would add up as a subtotal. It's then treated like any other total, in both tables, with or without `--items`. Otherwise it's an item.

This goes for each printed line. A line of figures with no text that would add up as such a total is one, and the line above it is read as it would be above a labeled total: as the rest of the item before, or as a row of its own. The report names the total if that parted it from another line. But a total's own label, printed above its figures, still joins them.

A figure that's alone in its row is such a total too if it would add up as one, unless it's in a running line. So these totals are found in a budget with one column of amounts. Otherwise that figure is neither added nor listed, as it may be a page number.

The rule has limits, and no warning is given:
- Such a total is taken for an item if it's misprinted, if one of its items is misread, or if its row has a note or an account number. Its amounts are then added twice, which a later total may show.
- An item with no label is taken for a total if it happens to equal the rows above it. So is one whose figures are on a line below its label.
- A misprinted total still takes the line above it for its label. A total's own label only joins it if it has a mark, so `Net Cost` is left as a row of its own.
- A total that's alone in its row is passed over if it's misprinted, or if one of its items is misread. Its items then go to the next total that covers them, or have `no total`. If it's misread with a letter, as in `8,5OO`, it's taken for a heading.
- A page number that isn't in a running line is taken for a total if it happens to equal the rows above it. A bare number from 1900 to 2099 isn't, in a budget that prints commas.
- Like any total, a lone figure stands for its items in every column. If they have amounts where it's blank, a later total is reported as not adding up there.

## Notes that end in an amount
Take a line of text that ends in one nonzero amount that would be added, all one space apart, such as `Includes grants of up to $3,000`. If its total can add up in every column without it, the amount stays in the text's cell, and isn't added or listed. The line is a row of its own, unless the wording runs on, [as for totals](#headings-below-totals). The report says that a subtotal settled it.

A total may leave out several such amounts, and needn't have a label. Where it's blank, it adds up if nothing else is in that column.

The rule has limits:
- The amount is still added and listed if no total covers it, as when it's above a heading that the total adds up from, or if its total is wrong for another reason too. So it is if the line has a wide gap or leader dots. A note that says "total" is taken for one.
- A real item that's set this way is taken for a note if its total is misprinted by just that amount, or leaves that column blank. Only the report's line shows it.
- If a note and such an item have the same amount, the wrong one may be left out. If one column of a total has more than 12 such lines, not every mix of them is tried.
- A note that has a row to itself counts as a heading, so it may name a section.

## Sums carried over a page
Two rows are a pair if:
- the first's label ends with `carried forward` and the second's with `brought forward`, in any case, leader dots and a colon aside;
- the second is the next row of figures, running lines aside, and is on a later page; and
- they have the same amounts, in the same columns, and neither is marked as a total.

A pair stays in the table, but isn't added, checked or listed, and names nothing. Totals cover the rows on both sides, in both tables, as if the page hadn't ended. Any other such row is read like any row, so `Balance brought forward` may be an item, and `Total carried forward` is a total.

The rule has limits, and no warning is given:
- Both rows are listed as items if one's amount is misprinted or misread, if they're worded another way, as in `Carried forward to page 9`, or if a footer that isn't a running line has a figure between them. A row is also listed if `--pages` leaves the other out.
- The old table misses a pair whose label wraps, since it has a row for each line.
- A real balance that's carried forward at the foot of a page, and brought forward at the top of the next, is taken for a pair.

## Figures that can't be read
The report ends with a line for each unread cell of the written table, by row and then column:

    Row 4 (page 1, "Expenses"), column 2: can't read "2,O00" as an amount.

A cell is unread if all of these hold:
- It isn't its row's first filled cell, or in a running line.
- Some cell in its column is an amount.
- Leaving aside leader dots and signs printed apart, it's one word, whose first letter or digit is a digit.
- It isn't an amount or a fiscal year, and has no `%` or `/`.

So `FY27`, `2027 Budget` and `4.5%` get no line. An unread cell is still written as printed and counts for nothing, and the exit code stays 0.

The rule has limits:
- It misses a figure whose first digit was misread as a letter, as in `l,200`, one that was split into two words, and one that ends up in a cell with other words, such as its label. It can't see one digit that was misread as another.
- It names a code such as `01-210`, if that's in a column with amounts and isn't first in its row.

## Signs
Signs that are printed apart within a cell count as they would if they touched the figure. So `-$  400` and `( 400)` are minus 400, as `–400` is with an en dash, and `$ 2000` is never a year. A dash alone is a blank. The signs are `$ € £ - − – + ( ) %`.

The rule has limits:
- What isn't an amount when it touches isn't one when it's apart, as with `( 400`, `$ $ 400` and `400 $`.
- A sign that ends up in another cell has no effect. That can happen to a dash that's far from its figure, where it looks like a blank, or that's close to a long label.

## Column headings
A heading that's set left, centered or right over its column belongs to it, even if it's a bare year.

If there are several columns of figures, and for each a word of one heading line ends where it does, within half a letter's height, the line splits after those words. So `2026 Budget 2027 Budget` is two headings, though they're just one space apart.

The rules have limits, and no warning is given:
- Headings that are one space apart may be split wrongly unless they're set right, or if a column of figures has no heading. One over a blank column may be joined to the next.
- A line that runs on from the labels with no wide gap is taken for a title or a note. It's only split if it's above its page's first figures, no other line there names every column, and it ends within the table. A line that reads as a sentence, with most of its words in small letters, isn't split.
- A heading with nothing beside, above or below it could be a title, so it may end up over the labels.
- A heading that spans columns is split if its words happen to end where each of them does. A short one may go to the second of its columns, if no fuller line of headings is next to it.
- Figures that come before the labels, as account numbers do, aren't a column of figures for these rules.

## Years and amounts
A row whose amounts are all bare numbers from 1900 to 2099 is taken for column headings if the budget prints commas in its thousands, or if the row is above its page's first figures.

But in a budget without commas, take a row that has a label, and whose amounts are all one and the same such number. They're amounts if the row is marked, or if an earlier row on its page, running lines aside, has two or more filled cells. So `Moderator  2000` below the column headings is added, `Total  2000` is checked, and `Fiscal Year  2027` at the top is a heading.

The rule has limits, and no warning is given:
- Above a page's first figures, `Clerk  1950  2000` and `Total  1950  2000` are still taken for headings. So is `Moderator  2000` if no row above it has two cells, and so is the last line of a total whose label wraps there.
- `Fiscal Year  2027` is added if it's below a row with two cells, and the rows after it are then below the page's first figures. `Total Tax  2027` is checked.
- With no commas at all, `210  Police  2026  2027` is taken for an item. In a budget that prints only some of its thousands with commas, a row with just a bare 2000 is a heading anywhere.

## Running headers and footers
One of a page's top two or bottom two lines is a running header or footer if:
- the page before or after it, in the input or among the picked pages, has a line among its two at the same end, with the same words in any order, but for one whole number;
- that number goes up in step with the page; and
- none of its words is an amount with a thousands comma, decimals or a currency sign.

Such a line stays as a row with all its words. Nothing in it is added, or checked as a subtotal, in either table, and the rows around it are read as they would be without it. For that, the old module is run a second time on the other lines alone.

The rule has limits:
- It misses the footer of an input that has a single page, one that's three lines from the edge, and one whose other words change from page to page, as a department's name might. Its page number may then be added.
- It takes real rows for running lines if they happen to fit, as `Postage  1` and `Postage  2` do at the feet of two pages in a row. They're then not added, and a total that fits isn't checked.

## Headings below totals
A line without figures, below a marked row that already has its figures, starts a new row. It may continue that row only if:
- it's set closer than rows usually are, at under nine tenths of their distance; or
- it starts further right than the total's label, by more than half a letter's height; or
- the wording plainly runs on: the label ends with a joining word (and, &, of, for, the, to, or, in, on, at), a comma, a hyphen or a slash, or the line starts with a small letter, `(` or `&`.

It's then weighed like any other wrapped line. Positions can't settle every such line, and no warning is given:
- A total's label that does wrap with none of these signs, as `Total Public Works` above `Department` might, is split into two rows.
- A heading that's indented, centered or set close below a total may still be joined to it.

## Headings above items
A line without figures isn't joined to the row below if the next two lines on its page both have figures, and their labels start at the same place as each other, further right than its own. Both comparisons allow half a letter's height, and running lines are skipped. It may still be joined if the wording runs on, as for totals.

The rule has limits, and no warning is given:
- A heading that's long enough to look wrapped may still be joined to the row below if its items aren't indented, if there's only one before the page ends or a total that isn't indented, or if a wrapped label leaves one of the next two lines without figures.
- A heading may still be joined to an item above it, if that item's line is full and it starts no further right.
- A label that wraps with a hanging indent is split into two rows, if the next row is indented just as far.

## What's proved, and what isn't
The proofs are about the table as it's laid out. None says that a word is in the right row or column, or that a total covers the rows that the town meant. So a figure may be under the wrong year while every subtotal adds up. That's likeliest if the old table is kept, since it has no blank cells and moves the figures after a blank to the left.

The proofs also take on trust which cells are amounts, which is only tested. A figure that's misread, as `2,O00` is, or that shares its cell with another word, as in `43,900 est.`, is neither added nor checked. The report doesn't mention the second kind, even in a total.

### The table
- **Every word on a picked page is in exactly one cell.** This is checked on every run, for both tables.
  - Proved: the check is exact, and no table can be made without passing it.
- **No word or figure is altered.**
  - Proved: each record of the input becomes one word, with the same text and position, and straightening changes nothing but positions. The written table has the picked pages' words and no others. A cell's text is its words with spaces between, quoted as CSV needs.
  - Only tested: parsing the input's CSV, and handing the output's text to the file.
- **The picked pages are just those that `--pages` lists, or all of them without it.**
  - Proved: that rule. LIST can be read if, and only if, it has the right form and no range runs backward. Nothing is written if it's refused or picks no word.
  - Only tested: the messages and their exit code. Picking every page is the same as leaving the option out. Picking some is the same as cutting the file by hand, running lines aside.
- **The old table is written if more of its subtotals add up, and otherwise the new one is.**
  - Proved: that rule, and that the report's "Kept…" line names the written table. Apart from `--help`, a run only exits with 0 once it has written the table and sent the report to standard error. If standard error can't take the report, it's lost, and the run still exits with 0.
- **The table goes where `--out` says, or else to standard output, and the list goes where `--items` says.**
  - Proved: that rule, and that the checks against overwriting the input or the table come first.
  - Only tested: those checks themselves. They can't see through a pipe.

### Totals and the report
- **Each marked amount is checked, just once. Nothing else is, but for totals with no label.** A marked amount is one in or after the cell that has its row's mark. Running lines aren't checked. A row whose amounts are all unmarked years, as in `Total Tax  2026  2027`, may be passed over too.
  - Proved: that rule. In a budget without commas, even a row of years is checked if it has a label and its amounts are all the same. The input's marks replace the printed ones if, and only if, one is on a picked page.
  - Only tested: which printed words are marks, whether a budget prints commas, and which rows of years are checked.
- **A row with no mark is only taken for a total if it has no text, all its amounts add up and the input marks no word on a picked page.**
  - Proved: that rule.
  - Only tested: what counts as text, and that every such row is found.
- **A subtotal only counts as adding up if it equals the rows that it covers, to the cent.**
  - Proved: that rule. A row's subtotals all cover the same rows, and no row counts toward two totals. From where it starts, a total skips no row of figures and no other total, unless an earlier total covers it. It does skip a pair that carries a sum over a page, and any numbered heading or lone figure between the two.
  - Checked on every run: the rows are above the total.
  - Only tested: which rows have figures, and where a total starts.
- **Each subtotal in the written table that doesn't add up gets a line in the report, and no other does.**
  - Proved: that rule.
  - Only tested: the line's words and numbers.
- **Each unread cell in the written table gets one line in the report, in order, and no other cell does.**
  - Proved: that rule, and that an unread cell has no amount to add.
  - Only tested: which cells look like misread figures, which columns have amounts, and the line's words.
- **Nothing in a running header or footer is added, or checked as a subtotal.**
  - Proved: that rule, and that both tables leave out the same words. Among the lines that the old module finds, the running ones are just those that [the rule](#running-headers-and-footers) names.
  - Checked on every run: they share no row with other words.
  - Only tested: that the pages which aren't picked help to find them, and that the other rows are read as they would be without them.
- **Neither row of a pair that carries a sum over a page is added, checked or listed.**
  - Proved: that rule, for the pairs that are found. Their rows pass the code's test for `carried forward` or `brought forward`, and have no marked amount.
  - Only tested: that test, the rest of [the rule](#sums-carried-over-a-page) for which rows are pairs, and that every pair is found.

### The list
- **The list has one line for each item, in order, and none for a row with a subtotal.**
  - Proved: that rule. Every amount that a subtotal adds is in an item or a total. So is every unread cell, unless it's in a carried sum. The list is made from the written table, after the report.
  - Only tested: the rest of the rule for which rows are items, and writing the lines out. A total that isn't recognized as one is listed as an item.
- **A figure that's alone in its row is never listed, and is only added if it's a total.**
  - Proved: that rule.
  - Only tested: that it's taken for a total whenever it adds up.
- **A total never takes its name from a heading that has a rival, or from a ruled line.**
  - Proved: the heading that's chosen for a total passes the code's test for rivals. Each total's name has a letter or a digit, or is `row N`.
  - Only tested: the test for rivals, the choice among the other headings, and making the name from the label or that heading.
- **If a total and every total under it add up in a column, the listed amounts under it sum to it.**
  - Only tested: that rule, each listed amount's value, the `check` column, and the names of the sections and columns.
  - Proved: the step that cleans an unread cell for the list keeps all its words but leader dots.

### Tests and known limits
The search with its rules for headings and columns, finding a page's tilt, telling notes and totals with no label from the lines around them, the reading of signs that are printed apart, the refusal of a misnamed column and the report's table of counts are only tested. The tests use made-up budgets of up to 500 pages, which take about two seconds. They have account codes, percentages, cents, notes, leader dots, `$` printed apart, nested totals, even spacing and footers: alone, in pairs and all together. Some have totals with no label, which may be alone in their rows, some have notes that end in an amount, and some are tilted.

The search is a heuristic, so it can be wrong where no subtotal shows it. Outside the tests, 3 of 2,400 more made-up budgets differed from their true tables, each where a minus that was printed apart went to a long label. A page with blank columns and no column headings may be misplaced, if its margin differs by just a column's width. It hasn't been tried on a real town's budget. [REVIEWS.md](REVIEWS.md) has budgets that it's known to get wrong.

Three kinds of input are slow. One total that covers 500 pages and doesn't add up takes about 15 seconds, or minutes if many of its labels wrap. A single line with hundreds of numbers takes 10 seconds or more, and that grows quickly. A `--pages` list with 60,000 parts takes about 30 seconds on 2,000 pages, though a range costs the same at any length.
