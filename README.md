# budget-table
Rebuilds the rows and columns of a town budget from its words and their positions on the page.
