"""Makes up a town budget and typesets it in a proportional font, so that its true table is known."""
import csv
import random

SIZE = 10
LABEL_WIDTH = 170
COLUMN_WIDTH = 66
DEPARTMENTS = ["Police", "Fire", "Public Works", "Library", "Town Clerk", "Parks and Recreation", "Council on Aging"]
LABELS = [
    "Salaries", "Overtime", "Fuel", "Supplies", "Training", "Part-time wages", "Engine 2 lease",
    "Dues and subscriptions", "Vehicle maintenance and repair", "Telephone, postage and printing costs",
    "Contracted services for snow and ice removal on town roads",
    "Replacement of radios, pagers and other communications equipment",
]
# Helvetica's widths, in thousandths of its size. Digits and most small letters are 556.
WIDTHS = {"ijl": 222, " ,.:ftI": 278, "r-()": 333, "cksvxyz": 500, "FLT": 611, "ABEKPSVY": 667, "wCDHNRU": 722,
          "GO": 778, "mM": 833, "W": 944}
WIDTH_OF = {letter: width for letters, width in WIDTHS.items() for letter in letters}


def width(text):
    return sum(WIDTH_OF.get(letter, 556) for letter in text) * SIZE / 1000


def wrap(label):
    lines = [""]
    for word in label.split():
        if width(f"{lines[-1]} {word}") > LABEL_WIDTH:
            lines.append("")
        lines[-1] = f"{lines[-1]} {word}".strip()
    return lines


def money(amount):
    return "" if amount is None else f"({-amount:,})" if amount < 0 else f"{amount:,}"


class Budget:
    """`words` is the program's input, and `rows` is the table that it should find."""

    def __init__(self, seed, departments, misprints=0, has_footers=False):
        self.random, self.has_footers = random.Random(seed), has_footers
        self.words, self.rows, self.page = [], [], 0
        self.start_page()
        misprinted = self.random.sample(range(departments), misprints)
        totals = [self.department(has_misprint=number in misprinted) for number in range(departments)]
        self.row("Total General Fund", [money(sum(column)) for column in zip(*totals)], indent=0)
        self.end_page()

    def put(self, text, left):
        for word in text.split():
            x0, top = (at + self.random.uniform(-0.3, 0.3) for at in (self.margin + left, self.top))
            self.words.append([self.page, *(f"{at:.1f}" for at in (x0, top, x0 + width(word), top + SIZE)), word])
            left += width(f"{word} ")

    def put_figures(self, cells):
        for column, text in enumerate(cells, 1):
            self.put(text, LABEL_WIDTH + column * COLUMN_WIDTH - 14 - width(text.removesuffix(")")))

    def start_page(self):
        self.page += 1
        self.margin, self.top = (90 if self.page % 2 else 54), 60
        for heading, column in ("Fiscal Year 2026", 1), ("Fiscal Year 2027", 3):
            self.put(heading, LABEL_WIDTH + column * COLUMN_WIDTH - width(heading) / 2)
        self.rows.append(["", "Fiscal Year 2026", "", "Fiscal Year 2027", ""])
        self.top += 15
        self.row("Account", ["Budget", "Actual", "Requested", "Approved"], indent=0)

    def end_page(self):
        if self.has_footers:
            self.top, cells = 760, ["", "", "", str(self.page + 6)]
            self.put("Town of Ashby", 0)
            self.put_figures(cells)
            self.rows.append(["Town of Ashby", *cells])

    def row(self, label, cells, indent=10):
        if self.top > 700:
            self.end_page()
            self.start_page()
        lines = wrap(label)
        line_with_figures = self.random.choice([0, len(lines) - 1])
        for number, line in enumerate(lines):
            self.put(line, indent)
            if number == line_with_figures:
                self.put_figures(cells)
            self.top += 12
        self.top += 3
        self.rows.append([label, *cells])

    def amount(self):
        if self.random.random() < 0.2:
            return None
        return self.random.randrange(1, 10 ** self.random.randint(3, 5)) * (-1 if self.random.random() < 0.05 else 1)

    def department(self, has_misprint):
        name = self.random.choice(DEPARTMENTS)
        self.row(name, [""] * 4, indent=0)
        totals = [0] * 4
        for label in self.random.sample(LABELS, self.random.randint(2, 8)):
            amounts = [self.amount() for _ in range(3)] + [self.random.randrange(100, 90_000)]
            self.random.shuffle(amounts)
            totals = [total + (amount or 0) for total, amount in zip(totals, amounts)]
            self.row(label, [money(amount) for amount in amounts])
        totals[3] += 100 * has_misprint
        self.row(f"Total {name}", [money(total) for total in totals], indent=0)
        return totals

    def save(self, path):
        with open(path, "w", newline="") as file:
            csv.writer(file, lineterminator="\n").writerows([["page", "x0", "top", "x1", "bottom", "text"], *self.words])
