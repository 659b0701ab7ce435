import ./pictures { table_of }
import ./words { Bounds }

// Returns each item's sections, with a / between them.
fn sections_in(drawing: Str) -> List<Text> {
  made = table_of(drawing)
  entries = outline.of(made)
  names = name_totals(made, entries)
  List
    .filled_by(entries.size, row => row)
    .filter(row => entries[row].role is :item)
    .map(row => totals_over(entries, row).map(total => names[total]).join("/"))
}

fn name_for(label: Str) -> Text { sections_in("|Pay|1\n{label}|1")[0] }

test "a total's name is its label, less leader dots and a printed mark at either end" {
  label = each("Total Police", "Police Total", "SUB-TOTAL: Police ...", "Police Totals....")
  expect name_for("{each("", "50", "A-50")}|{label}") == "Police"
  expect name_for("|Share of the total levy") == "Share of the total levy"
  expect name_for("|Total Grand Lodge") == "Grand Lodge"
}

test "Grand Total stays whole" {
  label = each("Grand Total", "GRAND TOTAL", "grand totals:")
  expect name_for("|{label} ....") == label
}

test "a total with no name and no heading is named by its row" {
  expect name_for(each("|Total", "50|Subtotal: ....")) == "row 2"
  expect sections_in("Pay|1|1\n|1|{each("1", "1O")}") == ["row 2"]
}

test "if the input marks a figure, the label is the row's first text" {
  bounds = Bounds { left: 0.0, top: 0.0, right: 1.0, bottom: 1.0 }
  row = ["50", "Police", each("100", "1OO"), "Note"]
  marked = List.filled_by(4, at => Word(row[at], 1, bounds, is_mark: at == 2))
  expect own_name(marked, [[0], [1], [2], [3]]) == "Police"
}

test "the innermost total goes with the last heading, whether or not it needs one" {
  expect sections_in("Ashby\nSafety\nPolice\nPay|1\nTotal|1\nTotal|1") == ["Safety/Police"]
  expect sections_in("Safety\nPolice\nPay|1\nTotal Patrol|1\nTotal|1") == ["Safety/Patrol"]
  expect sections_in("Police\nPay|1\nTotal|1\nTotal|1") == ["row 4/Police"]
}

test "a heading may be numbered, and rows that aren't headings are passed over" {
  expect sections_in("210|Police ....\nCode|Item|Cost\n||7\n51|Pay|1\n|Total|1") == ["Police"]
}

test "the headings above an earlier item or total aren't used" {
  earlier = each("Fees|5", "Total|0", "Total|5O")
  expect sections_in("Clerk\n{earlier}\nItem|Cost\nPay|1\nTotal|1").last() == "row 5"
}

test "a running line isn't a heading" {
  made = table_of("Police\nPage 7\nPay|1\nTotal|1").with_running_words(Set.of([1, 2]))
    else panic("it's a row")
  expect name_totals(made, outline.of(made)).values() == ["Police"]
}
