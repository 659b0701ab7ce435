# Notes
README.md defines the terms that are used here.

## Rules that must always hold
### The table
1. Every word on a picked page lands in exactly one cell, with its text unchanged, and no other word is written.
2. No figure is altered or guessed at. A subtotal that doesn't add up is written as printed, and reported. An unread figure is written as printed and counts for nothing. Each unread cell gets one line in the report, and no other cell does.
3. The table that's written is the one that the report names. It's the old one if the new one satisfies fewer of the marked subtotals, and a total with no label counts as marked.
4. A heading at the usual spacing, set no further right than the total above it, isn't joined to that total unless the wording runs on.
5. Asking for the list, or picking every page, makes no difference to anything else that's written.

### The sums
6. A subtotal is said to add up only if it equals, to the cent, the figures above it that it covers.
7. A running page number is never a total, and never changes whether a subtotal adds up. No figure that's alone in its row is listed, since it may be a page number too.
8. Neither row of a pair that carries a sum over a page is ever added or listed.

### The list
9. Each item is listed exactly once, with the values that are printed, and no total is listed.
10. If a total and every total under it add up in a column, the listed amounts under it sum to it there, to the cent.
11. A total never takes its name from a heading that has a rival, or from a ruled line.

## Other rules
### The command
- A number in `--pages` may be 0, start with zeros or have any number of digits. It has no sign, so a page below 0 can't be listed. If the option is given twice, the last one counts, as with the others.
- An input that has no words gives an empty table, unless `--pages` is given.
- If both `page` and `subtotal` are misnamed, the refusal names the column for `page`.
- The checks on `--out` and `--items` follow redirection. So neither may name the file that standard input comes from, and the table and the list may not lead to the same place through standard output.
- The list is written last, so the table and the report are still written if saving it fails. A name that can't even be looked up, such as a loop of links, exits with 3 before anything is written.

### Pages and running lines
- A page is straightened before anything else is read from it, even if it isn't picked. A tilt of over 1 in 50 isn't looked for.
- Each page is slid sideways to match the fullest one, by its figures and column headings. One of its labels has to line up with that page's too, or else its leftmost label has to end up within three letter heights of that page's.
- A running line's whole number is plain digits, and it's in step if it goes up by as much as the input's `page` does, even where pages are skipped. A currency sign among the signs that are printed apart before a number makes it an amount with a currency sign, so its line isn't a running one.
- A running line has no say in the columns or the usual spacing, doesn't start a section, and isn't counted in "Cells that line up". If it's between the lines of a wrapped row, it's written after that row.

### Columns and cells
- The old module is legacy/gap_table.py, a stand-in that's written from SPEC.md's one sentence about it.
- A heading that isn't over any figures goes with those after it. It goes with those before it if no column's figures are plainly set right, and more columns then get headings. A line of headings isn't split at the columns' ends if wide gaps give each column its own, and the split would cut every one of them.
- A spanning heading goes in the first column that it reaches into. Titles, page numbers and each page's repeated headings stay as rows, since no word may be dropped.
- A `$`, `-$` or `(` that's printed apart stays with the figure after it, in that figure's column. A `)` or `%` one space after a figure stays with it, and leader dots stay with the word before them. A dash one space before a figure is its minus, unless it's in a column that the search has other reasons for.
- An amount in a remark stays in the remark, unless it's in a column that the search has other reasons for.
- Subtotals help to choose the dividers. Beyond that, they only settle whether a line wraps, whether a bare number one space after a label is part of it, and whether an amount ends a note.

### Wrapped rows
- A row never wraps on to another page.
- For the line below a total, the total's label is the text in its mark's column, or the row's first text if the input marks a figure. It starts where its first line does, after any account number.
- A line that starts with its mark and goes on, as `Total Police` does, isn't joined to the row above just because that row would then add up. The row has to look wrapped too, as it does if its line is full.
- For the rule on a line above two indented items, a line's label is its first text, after any account number. Neither close spacing nor a subtotal overrules that rule.
- A line that's a total with no label isn't joined to the line below it either, unless that's set close and has a mark. Its own label is any text above it with a mark and no other figures, even a few lines up.

### Amounts and years
- A row of years that's taken for column headings isn't added, or checked as a subtotal. For the rule on years, a label is text before the row's last amount, and a remark that says "total" doesn't mark the row.
- Titles, notes and remarks don't show that a budget prints commas. If its figures do, an unmarked row of years may have an account number too, as in `210  Police  2026  2027`. A fiscal year such as 2026-27 is always part of a heading.
- A figure is alone if it's in its row's only filled cell. In a budget without commas, one such as `2027` may be a total even at the top of a page. Total or not, it isn't counted in "Cells that line up", or as its page's first figures.
- For the rule on unread cells, any cell that reads as an amount shows that its column has amounts, even a year or a page number. The report quotes the whole cell, with its signs and leader dots.

### Totals
- Of its possible starts, a total takes the one at which most of its subtotals add up. Among those, a total that follows an item prefers to leave earlier totals alone, and then it takes the nearest miss, and then the fewest rows.
- A subtotal with no rows above it doesn't add up, even if it's 0.
- A row whose only figure is a bare number before its label, as in `210  Police`, counts as a heading.
- For the rule on totals with no label, a misread figure after the row's first filled cell isn't text, and an account number is one of the row's amounts.
- A total that adds up as it is leaves no note's amount out of its columns. If several choices of notes would make it add up, it takes the nearest start, and then the lines that look most like notes: those whose amounts have a currency sign, follow a joining word or don't line up.
- A pair's account numbers may differ, and a dash is the same as a blank. A numbered heading or a lone figure may come between its rows, and nothing between them starts a section or is a total. An unread cell in a pair is still reported. The line below either row is never part of its label.

### The report
- "Cells that line up" counts the cells in rows of figures that follow their column's usual edge on that page, once it's straightened. It doesn't affect which table is kept.
- In the report, a label's or a cell's line breaks and other control characters are shown as �. The table keeps them.

### The list of items
- A marked row with no subtotal is still a total if it has an unread cell in or after its mark, or if it has no amount but an account number and its figures are blanks, as in `50  Total  -  -`.
- Any other row with an account number and only dashes is an item. So is a row with an account number and a misread figure, which isn't a numbered heading.
- An item with no amount but a misread one belongs to the innermost total whose rows it's among, or just above. The report's range of rows may leave it out.
- For the list, a numbered heading's number may also look like a year, or have hyphens or points, as in `2010  Police` and `01-210  Police`, if it's in the table's first column and isn't an amount that would be added.
- In the list, leader dots that touch a word are left out if there are two or more, or they're an ellipsis. So `Misc.` keeps its dot. An unread figure keeps any dots that touch it.
- A total's name comes from the text in its mark's column, or the row's first text if the input marks a figure. A numbered heading's name is its first text, without its number. `Grand Totals` and `Grand Total:` stay whole too. A label that's just `Department` or the like leaves no name, even if it has no printed mark because the input marks the row.
- For the rule on names, a ruled line is a printed line of a label that has no letter or digit, in any script. A heading whose name has none, such as `210  -----`, still goes with a total, which is then `row N`.
- For the rule on rivals, a heading starts at its first word of text. So `210 Police` starts at `Police` even if it's all one cell, where the number stays in its name.
