# Notes

## Open questions
- **The old Python module wasn't supplied.** legacy/gap_table.py is written from SPEC.md's one sentence about it. If the real one turns up, put it there and adapt the glue, src/old_module.py.
- **What marks a subtotal?** SPEC.md doesn't say. Volunteers can mark words in the input. If they mark none, the printed words "Total" and "Subtotal" are the marks.
- **Is a subtotal a row or a figure?** Here each amount in a marked row is one subtotal. Counting rows would let one misprint hide that the row's other columns are right.

## Rules that must always hold
1. Every word lands in exactly one cell, with its text unchanged.
2. No figure is altered to make a total work. A subtotal that doesn't add up is written as printed, and reported.
3. A subtotal is said to add up only if it equals, to the cent, the figures above it that it covers.
4. If the new table satisfies fewer of the marked subtotals, the old table is kept.
5. The table that's written is the one that the comparison names.
