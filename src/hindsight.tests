import ./pictures { rebuilt }

// The ways to print an item. Its figures go at the #.
table Item      | lines: Str {
  plain         | "  Fuel#"
  full_line     | "  Snow and Ice Removal on Town#\n  Roads"
  runs_on       | "  Dues, fees and#\n  Subscriptions"
  set_close     | "  Vehicle#\n  Repairs^"
  figures_below | "  Radios\n#"
  no_figures    | "  Grants"
  ends_midway   | "  Grants for"
}

type Items = List<Item> where it.size <= 3
data Department { items: Items, has_heading: Bool }
type Departments = List<Department> where 1 <= it.size <= 4
type YearCount = Int where 1 <= it <= 3
data Budget { departments: Departments, years: YearCount }

fn Budget.line(self, label: Str, amount: Int) -> Text {
  figures = List.filled_by(@years, year => (amount * (year + 1)).with_commas().pad_start(14))
  "{label.pad_end(26)}{figures.join("")[max(label.size - 26, 0)..]}"
}

// Each item is a different power of two, so no sum is a coincidence.
fn Budget.picture(self, total_label: Str) -> Text {
  var lines = List<Text>(), amount = 100, grand_total = 0
  for department in @departments {
    if department.has_heading { lines.push("POLICE:") }
    var sum = 0
    for item in [Item.plain] + department.items {
      for line in item.lines.lines() {
        if line.strip_suffix("#") is some(label) {
          lines.push(@line(label, amount))
          sum += amount
          amount *= 2
        } else {
          lines.push(line)
        }
      }
    }

    lines.push(@line(total_label, sum))
    grand_total += sum
  }

  (lines + [Text("  Reserve"), @line(total_label, grand_total)]).join("\n")
}

test "whatever is above totals, the table is the same whether or not they have labels" (
  budget: Budget,
) {
  expect rebuilt(budget.picture(total_label: ""))
    == rebuilt(budget.picture("Total")).replace("Total", "")
}
