#!/usr/bin/env python3
"""Runs the built program on made-up budgets, from one page to hundreds, and expects their true tables and items."""
import csv
import dataclasses
import itertools
import os
import re
import subprocess
import sys
from decimal import Decimal

sys.dont_write_bytecode = True
from typeset import Budget, Style


def expect_table(budget, output, case):
    rows = list(csv.reader(output.splitlines()))
    for number, (found, expected) in enumerate(zip(rows, budget.rows), 1):
        assert found == expected, f"{case}, row {number}: expected {expected}, but got {found}"
    assert len(rows) == len(budget.rows), f"{case}: expected {len(budget.rows)} rows, but got {len(rows)}"


def expect_report(budget, report, case):
    assert "Kept the new table." in report, f"{case}: {report}"
    counts = [int(count) for count in re.findall(r"^Subtotals .* (\d+)$", report, re.MULTILINE)]
    assert counts == [budget.subtotals, budget.subtotals - len(budget.misprints)], f"{case}: {report}"

    def amount(text):
        return Decimal(text.replace(",", "")) * (100 if budget.style.cents else 1)

    lines = re.findall(r"^Row (\d+) .*, column (\d+): printed (\S+), but .* (\S+)\.$", report, re.MULTILINE)
    reported = [(int(row), int(column), amount(printed), amount(true)) for row, column, printed, true in lines]
    assert reported == budget.misprints, f"{case}: expected {budget.misprints}, but got {reported}"
    assert report.count(": printed ") == len(budget.misprints), f"{case}: {report}"
    assert "can't read" not in report, f"{case}: {report}"


def expect_items(budget, listing, case):
    style = budget.style
    header, *lines = csv.reader(listing.splitlines())
    sections = [f"section {number}" for number in range(1, 3 + style.nested_totals)]
    assert header == ["row", "page", "check", *sections, *budget.rows[1]], f"{case}: {header}"
    if style.footers and budget.page == 1:  # A single page's footer isn't a running line, so it's taken for an item.
        footer = [str(len(budget.rows)), "1", "no total", *[""] * len(sections), *budget.rows[-1]]
        assert lines.pop() == footer, f"{case}: expected {footer} last"
    assert len(lines) == len(budget.items), f"{case}: expected {len(budget.items)} items, but got {len(lines)}"

    def plain(amount):
        return "" if amount is None else str(Decimal(amount).scaleb(-2 * style.cents))

    for line, item in zip(lines, budget.items):
        cells, label = list(budget.rows[item.row - 1]), int(style.account_codes)
        cells[label:label + 5] = [item.label, *map(plain, item.amounts)]
        expected = [str(item.row), str(item.page), "mismatch" if item.is_mismatch else "ok", *item.sections, *cells]
        assert line == expected, f"{case}: expected {expected}, but got {line}"


def check(budget):
    budget.random.shuffle(budget.words)
    budget.save("words.csv")
    result = subprocess.run([os.environ["PROGRAM"], "words.csv", "--items", "items.csv"],
                            capture_output=True, text=True, check=True)

    case = f"seed {budget.seed}, {budget.style}"
    expect_table(budget, result.stdout, case)
    expect_report(budget, result.stderr, case)
    with open("items.csv") as listing:
        expect_items(budget, listing.read(), case)


for seed in range(40):
    check(Budget(seed, departments=1 + seed % 20, misprints=seed % 2))
check(Budget(40, departments=2500, misprints=100))
for seed in range(41, 61):
    check(Budget(seed, departments=seed - 30, misprints=seed % 2, style=Style(footers=True)))
check(Budget(61, departments=2500, misprints=100, style=Style(footers=True)))

# Each habit of a house style alone, each pair of them, and then all at once.
habits = [field.name for field in dataclasses.fields(Style)]
single_habits = [Style(**{habit: True}) for habit in habits]
all_habits = Style(**dict.fromkeys(habits, True))
for number, pair in enumerate(itertools.combinations_with_replacement(habits, 2)):
    for seed in range(100 + 2 * number, 102 + 2 * number):
        check(Budget(seed, departments=2 + seed % 11, misprints=seed % 2, style=Style(**dict.fromkeys(pair, True))))
check(Budget(200, departments=500, misprints=20, style=all_habits))

# Totals with no label, in each habit alone, and then in all of them.
for seed, style in enumerate(single_habits * 2, 300):
    check(Budget(seed, departments=2 + seed % 11, misprints=seed % 2, style=style, unlabeled=True))
check(Budget(320, departments=2500, misprints=100, unlabeled=True))
check(Budget(321, departments=100, misprints=5, style=all_habits, unlabeled=True))

# The same, where some totals are alone in their rows.
for seed, style in enumerate(single_habits * 2, 400):
    check(Budget(seed, departments=4 + seed % 11, misprints=seed % 2, style=style, unlabeled=True, new_departments=True))
check(Budget(420, departments=2500, misprints=100, style=Style(footers=True), unlabeled=True, new_departments=True))

# Notes that end in an amount, in each habit alone, and then over 500 pages.
for seed, style in enumerate(single_habits * 2, 600):
    check(Budget(seed, departments=2 + seed % 11, style=style, unlabeled=seed % 2, notes=True))
check(Budget(620, departments=2500, style=Style(footers=True), notes=True))

# Tilted scans, in each habit alone, and then in all of them.
for seed, style in enumerate(single_habits * 2, 500):
    check(Budget(seed, departments=2 + seed % 11, misprints=seed % 2, style=style).tilt())
check(Budget(520, departments=500, misprints=20, style=all_habits).tilt().rescale(600 / 72))

# Positions may be in any unit: here a page's height, inches, and a scanner's dots.
for seed, units_per_point in enumerate([1 / 792, 1 / 72, 600 / 72], 201):
    check(Budget(seed, departments=12, misprints=1, style=all_habits).rescale(units_per_point))

# These are short, so a divider between a $ and its figure would suit them nearly as well as the true one.
signs_apart = Style(cents=True, leader_dots=True, signs_apart=True)
check(Budget(1263, departments=1, misprints=1, style=signs_apart))
check(Budget(2463, departments=1, misprints=1,
             style=dataclasses.replace(signs_apart, account_codes=True, percentages=True, footers=True)))

# In these, two stray dividers in the remarks each make the other worth keeping.
check(Budget(4051, departments=7, misprints=1, style=Style(percentages=True, cents=True, remarks=True, even_spacing=True)))
check(Budget(4855, departments=2, misprints=1,
             style=Style(remarks=True, leader_dots=True, signs_apart=True, nested_totals=True, even_spacing=True)))
