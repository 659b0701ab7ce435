"""Makes up a town budget and typesets it in a proportional font, so that its true table is known."""
import csv
import math
import random
from dataclasses import dataclass
from itertools import zip_longest

SIZE = 10
LABEL_WIDTH = 170
REMARK_WIDTH = 130
DEPARTMENTS = ["Police", "Fire", "Public Works", "Library", "Town Clerk", "Parks and Recreation", "Council on Aging"]
LABELS = [
    "Salaries", "Overtime", "Fuel", "Supplies", "Training", "Part-time wages", "Engine 2 lease",
    "Dues and subscriptions", "Vehicle maintenance and repair", "Telephone, postage and printing costs",
    "Contracted services for snow and ice removal on town roads",
    "Replacement of radios, pagers and other communications equipment",
]
REMARKS = ["New contract", "Up by $5,000", "See Article 12", "Two vehicles in total", "Moved from line 5240",
           "Includes 2.5% raise", "Paid from free cash and the stabilization fund"]
# Helvetica's widths, in thousandths of its size. Digits and most small letters are 556.
WIDTHS = {"ijl": 222, " ,.:ftI": 278, "r-()": 333, "cksvxyz": 500, "FLT": 611, "ABEKPSVY": 667, "wCDHNRU": 722,
          "GO": 778, "mM": 833, "%": 889, "W": 944}
WIDTH_OF = {letter: width for letters, width in WIDTHS.items() for letter in letters}


def width(text):
    return sum(WIDTH_OF.get(letter, 556) for letter in text) * SIZE / 1000


def wrap(label, limit):
    lines = [""]
    for word in label.split():
        if width(f"{lines[-1]} {word}") > limit:
            lines.append("")
        lines[-1] = f"{lines[-1]} {word}".strip()
    return lines


def added(rows):
    return [sum(amount or 0 for amount in column) for column in zip(*rows)]


@dataclass(frozen=True)
class Style:
    """A town's house style. Any of these go together."""
    account_codes: bool = False
    percentages: bool = False
    cents: bool = False
    remarks: bool = False  # Some items have text after their figures.
    leader_dots: bool = False
    signs_apart: bool = False  # A total and a section's first row have a $ at the left of each column.
    nested_totals: bool = False
    even_spacing: bool = False  # The lines of a wrapped label are as far apart as rows are.
    footers: bool = False


@dataclass
class Item:
    row: int
    page: int
    label: str
    amounts: list
    sections: tuple = ()
    is_mismatch: bool = False


class Budget:
    """`words` is the program's input, and `rows` is the table that it should find, with its `items`.

    `subtotals` counts the amounts in the rows of totals. `misprints` has the row, the column, the printed amount and
    the true one for each that's wrong. With `unlabeled`, a department's totals only have labels if they're misprinted.
    With `new_departments`, about half of the departments only have figures in the last column. With
    `notes`, some items are followed by a line that ends in an amount, and only a right total shows that it's a note.
    """

    def __init__(self, seed, *, departments, misprints=0, style=Style(), unlabeled=False, new_departments=False,
                 notes=False):
        self.seed, self.random, self.style = seed, random.Random(seed), style
        self.unlabeled, self.new_departments, self.notes = unlabeled, new_departments, notes
        self.words, self.rows, self.items, self.page, self.subtotals, self.misprints = [], [], [], 0, 0, []
        self.column_width = 66 + 16 * style.cents + 12 * style.signs_apart
        self.code_prefix = self.random.choice(["", "01-210-"]) if style.account_codes else ""
        self.leader = self.random.choice([".", ". "]) if style.leader_dots else ""
        self.start_page()
        misprinted = self.random.sample(range(departments), misprints)
        totals = [self.department(has_misprint=number in misprinted) for number in range(departments)]
        self.is_new = False
        self.total("Total General Fund", added(totals))
        self.cover(self.items, "General Fund")
        self.end_page()

    def money(self, amount):
        if amount is None:
            return ""
        digits = f"{abs(amount) // 100:,}.{abs(amount) % 100:02}" if self.style.cents else f"{abs(amount):,}"
        return f"({digits})" if amount < 0 else digits

    def put(self, text, left, height=SIZE):
        for word in text.split():
            x0, top = (at + self.random.uniform(-0.3, 0.3) for at in (self.margin + left, self.top))
            self.words.append([self.page, *(f"{at:.1f}" for at in (x0, top, x0 + width(word), top + height)), word])
            left += width(f"{word} ")

    def right_edge(self, column):
        return LABEL_WIDTH + column * self.column_width - 14

    def put_figures(self, cells):
        for column, text in enumerate(cells, 1):
            if text.startswith("$ "):
                self.put("$", self.right_edge(column - 1) + 14)
            figure = text.removeprefix("$ ")
            self.put(figure, self.right_edge(column) - width(figure.removesuffix(")")))

    def add_row(self, label, cells, code="", remark=""):
        cells = cells + [""] * (4 + self.style.percentages - len(cells))
        self.rows.append([code] * self.style.account_codes + [label, *cells] + [remark] * self.style.remarks)

    def start_page(self):
        self.page += 1
        self.margin, self.top = (90 if self.page % 2 else 54), 60
        for heading, column in ("Fiscal Year 2026", 1), ("Fiscal Year 2027", 3):
            self.put(heading, LABEL_WIDTH + column * self.column_width - width(heading) / 2)
        self.add_row("", ["Fiscal Year 2026", "", "Fiscal Year 2027"])
        self.top += 15
        headings = ["Budget", "Actual", "Requested", "Approved"] + ["Change"] * self.style.percentages
        self.row("Account", headings, indent=0, code="Code", remark="Notes")

    def end_page(self):
        if self.style.footers:
            self.top, cells = 760, ["", "", "", str(self.page + 6)]
            self.put("Town of Ashby", 0)
            self.put_figures(cells)
            self.add_row("Town of Ashby", cells)

    def row(self, label, cells, indent=10, code="", remark="", has_leader=False):
        if self.top > 700:
            self.end_page()
            self.start_page()
        lines = wrap(label, LABEL_WIDTH)
        line_with_figures = self.random.choice([0, len(lines) - 1])
        if has_leader:
            line_with_figures = len(lines) - 1
            room = LABEL_WIDTH - indent - width(f"{lines[-1]} ")
            lines[-1] = f"{lines[-1]} {self.leader * int(room / width(self.leader))}".strip()
        if self.style.account_codes:
            self.put(code, -width(f"{self.code_prefix}0000") - 16)

        remark_lines = [""] * line_with_figures + wrap(remark, REMARK_WIDTH) if self.style.remarks else []
        for number, (line, remark_line) in enumerate(zip_longest(lines, remark_lines, fillvalue="")):
            self.put(line, indent)
            if number == line_with_figures:
                self.put_figures(cells)
            self.put(remark_line, self.right_edge(4 + self.style.percentages) + 18)
            self.top += 15 if self.style.even_spacing else 12
        self.top += 0 if self.style.even_spacing else 3
        self.add_row(" ".join(lines), cells, code, remark)

    def figures(self, amounts, has_signs):
        cells = [self.money(amount) for amount in amounts]
        if has_signs and self.style.signs_apart:
            cells = [cell and f"$ {cell}" for cell in cells]
        if self.style.percentages:
            cells.append(f"{amounts[3] / amounts[0] - 1:.1%}" if amounts[0] and amounts[3] else "n/a")
        return cells

    def amount(self):
        if self.random.random() < 0.2:
            return None
        return self.random.randrange(1, 10 ** self.random.randint(3, 5)) * (-1 if self.random.random() < 0.05 else 1)

    def code(self):
        return f"{self.code_prefix}{self.random.randrange(1000, 6000)}" if self.style.account_codes else ""

    def item(self, label, is_first):
        amounts = [self.amount() for _ in range(3)] + [self.random.randrange(100, 90_000)]
        if self.is_new:
            amounts[:3] = [None] * 3
        else:
            self.random.shuffle(amounts)
        if self.style.cents:
            amounts = [amount and amount * 100 + self.random.randrange(100) for amount in amounts]
        has_remark = self.style.remarks and self.random.random() < 0.4
        self.row(label, self.figures(amounts, has_signs=is_first), code=self.code(),
                 remark=self.random.choice(REMARKS) if has_remark else "", has_leader=self.style.leader_dots)
        self.items.append(Item(len(self.rows), self.page, label, amounts))
        if self.notes and self.random.random() < 0.15:
            self.note()
        return amounts

    def note(self):
        text, end = "Includes", self.random.uniform(LABEL_WIDTH, self.right_edge(4))
        while width(text) < end - 80:
            text += " " + self.random.choice("money that the town meeting voted with state aid".split())
        text += f" ${100 * self.random.randrange(1, 900):,}"
        self.put(text, 20)  # A note that isn't indented may take a heading's name.
        self.top += 15
        self.add_row(text, [])

    def cover(self, items, name, has_misprint=False):
        for item in items:
            item.is_mismatch |= has_misprint and not item.sections
            item.sections = (name, *item.sections)

    def total(self, label, amounts, has_misprint=False, indent=0):
        """Returns the amounts as printed, since later totals carry a misprint forward."""
        printed = [*([None] * 3 if self.is_new else amounts[:3]), amounts[3] + 100 * has_misprint]
        self.row(label, self.figures(printed, has_signs=True), indent, has_leader=self.style.leader_dots and label != "")
        self.subtotals += 1 if self.is_new else 4
        if has_misprint:
            self.misprints.append((len(self.rows), 5 + self.style.account_codes, printed[3], amounts[3]))
        return printed

    def some_items(self):
        labels = self.random.sample(LABELS, self.random.randint(2, 8))
        return added([self.item(label, is_first=label == labels[0]) for label in labels])

    def group(self, name):
        self.row(name, [], indent=5)
        first = len(self.items)
        amounts = self.some_items()
        self.cover(self.items[first:], name)
        return self.total("" if self.unlabeled else f"Subtotal {name}", amounts, indent=5)

    def department(self, has_misprint):
        name = self.random.choice(DEPARTMENTS)
        self.is_new = self.new_departments and self.random.random() < 0.5
        self.row(name, [], indent=0, code=self.code())
        first = len(self.items)
        is_nested = self.style.nested_totals
        amounts = added([self.group("Personnel"), self.group("Expenses")]) if is_nested else self.some_items()
        self.cover(self.items[first:], name, has_misprint)
        return self.total("" if self.unlabeled and not has_misprint else f"Total {name}", amounts, has_misprint)

    def add_prose(self, pages):
        """Adds pages of a town report after the budget. They're in larger type, and aren't in `rows`."""
        text = "The board met often this year and spent 1,200 in total on the annual report of the town"
        for _ in range(pages):
            self.page, self.top = self.page + 1, 60
            while self.top < 700:
                self.put(text, 0, height=SIZE + 8)
                self.top += 20

    def tilt(self):
        """Turns each page by its own angle of up to a degree. A word's box grows to hold it, as a scanner's does."""
        angles = {page: math.radians(self.random.uniform(-1, 1)) for page in range(1, self.page + 1)}
        for word in self.words:
            cos, sin = math.cos(angles[word[0]]), math.sin(angles[word[0]])
            corners = [(float(x), float(y)) for x in (word[1], word[3]) for y in (word[2], word[4])]
            xs, ys = [x * cos - y * sin for x, y in corners], [x * sin + y * cos for x, y in corners]
            word[1:5] = min(xs), min(ys), max(xs), max(ys)
        return self

    def rescale(self, factor):
        for word in self.words:
            word[1:5] = [float(position) * factor for position in word[1:5]]
        return self

    def save(self, path):
        with open(path, "w", newline="") as file:
            csv.writer(file, lineterminator="\n").writerows([["page", "x0", "top", "x1", "bottom", "text"], *self.words])
