"""The old table finder: joins words into lines, and starts a column at every wide gap.

A word is a dict with the keys page, x0, top, x1 and bottom. Any other keys are left alone.
"""
from statistics import median

# A gap is wide if it's more than this many times the usual height of a word.
WIDE_GAP = 1.0


def middle(word):
    return (word["top"] + word["bottom"]) / 2


def join_lines(words, height):
    """Returns the lines from the top of the first page down, each with its words from left to right."""
    lines = []
    for word in sorted(words, key=lambda word: (word["page"], middle(word))):
        first = lines[-1][0] if lines else None
        if first and first["page"] == word["page"] and middle(word) - middle(first) <= height / 2:
            lines[-1].append(word)
        else:
            lines.append([word])
    return [sorted(line, key=lambda word: word["x0"]) for line in lines]


def split_at_gaps(line, height):
    cells = [[line[0]]]
    for previous, word in zip(line, line[1:]):
        if word["x0"] - previous["x1"] > WIDE_GAP * height:
            cells.append([])
        cells[-1].append(word)
    return cells


def extract_table(words):
    """Returns a row for each line. A row is a list of cells, and a cell is a list of words."""
    if not words:
        return []
    height = median(word["bottom"] - word["top"] for word in words)
    return [split_at_gaps(line, height) for line in join_lines(words, height)]
