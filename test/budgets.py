#!/usr/bin/env python3
"""Runs the built program on made-up budgets, from one page to hundreds, and expects their true tables."""
import csv
import os
import subprocess
import sys

sys.dont_write_bytecode = True
from typeset import Budget


def check(seed, departments, misprints, has_footers=False):
    budget = Budget(seed, departments, misprints, has_footers)
    budget.random.shuffle(budget.words)
    budget.save("words.csv")
    result = subprocess.run([os.environ["PROGRAM"], "words.csv"], capture_output=True, text=True, check=True)

    rows = list(csv.reader(result.stdout.splitlines()))
    for number, (found, expected) in enumerate(zip(rows, budget.rows), 1):
        assert found == expected, f"seed {seed}, row {number}: expected {expected}, but got {found}"
    assert len(rows) == len(budget.rows), f"seed {seed}: expected {len(budget.rows)} rows, but got {len(rows)}"
    assert "Kept the new table." in result.stderr, f"seed {seed}: {result.stderr}"
    assert result.stderr.count(": printed ") == misprints, f"seed {seed}: {result.stderr}"


for seed in range(40):
    check(seed, departments=1 + seed % 20, misprints=seed % 2)
check(40, departments=2500, misprints=100)
for seed in range(41, 61):
    check(seed, departments=seed - 30, misprints=seed % 2, has_footers=True)
check(61, departments=2500, misprints=100, has_footers=True)
