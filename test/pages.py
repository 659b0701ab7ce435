#!/usr/bin/env python3
"""Runs the built program with --pages on a long budget, and on a town report that has as many pages of prose."""
import csv
import os
import subprocess
import sys

sys.dont_write_bytecode = True
from typeset import Budget, Style


def run(*arguments):
    """Returns the table, the report and the list of items."""
    result = subprocess.run([os.environ["PROGRAM"], *arguments, "--items", "items.csv"],
                            capture_output=True, text=True, check=True)
    with open("items.csv") as listing:
        return result.stdout, result.stderr, listing.read()


def rows_of(text):
    return list(csv.reader(text.splitlines()))


budget = Budget(seed=1, departments=2500, misprints=100, style=Style(footers=True))
budget.save("budget.csv")
alone = run("budget.csv")
assert rows_of(alone[0]) == budget.rows
assert run("budget.csv", "--pages", "1-" + "9" * 30) == alone

# Prose in larger type follows the budget, whose pages are listed one by one, from the last.
last_page = budget.page
budget.add_prose(pages=last_page - 1)
budget.random.shuffle(budget.words)
budget.save("report.csv")
assert run("report.csv", "--pages", ",".join(str(page) for page in range(last_page, 0, -1))) == alone

# A page that's picked alone has its own rows and items, and its footer isn't one of those items.
footers = [number for number, row in enumerate(budget.rows, 1) if row[0] == "Town of Ashby"]
for page in 1, 250, last_page:
    start, end = ([0] + footers)[page - 1], footers[page - 1]
    table, _, listing = run("report.csv", "--pages", str(page))
    assert rows_of(table) == budget.rows[start:end], f"page {page}: {table}"
    expected = [[str(item.row - start), str(page)] for item in budget.items if item.page == page]
    assert [line[:2] for line in rows_of(listing)[1:]] == expected, f"page {page}: {listing}"
