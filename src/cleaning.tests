import ./pictures { table_of }

fn listed(cell: Str, is_unread: Bool = false) -> Text {
  made = table_of("Pay|{cell}")
  listed_text(made.words, made.rows[0][1], is_unread)
}

test "an amount keeps its digits and its point, with a minus if it's below zero" {
  expect listed(each("1,200.50", "$ 1,200.50", "+1,200.50**", "... £1,200.50 ...")) == "1200.50"
  expect listed(each("(400)", "( 400)", "-$ 400", "400-", "–400", "$ ( 400 )")) == "-400"
  expect [listed("0900"), listed(".5"), listed("(0.00)")] == ["0900", ".5", "0.00"]
}

test "a dash alone is left empty" {
  expect listed("{each("", "$", "€ ", "... ")}{each("-", "--", "−", "–", "—")}") == ""
  expect listed(each("-$", "- $", "- ...")) == ""
}

test "leader dots are left out, even if they touch a word" {
  expect listed(each("Pay ....", "Pay . . .", "Pay....", "Pay…", "..Pay__", "Pay.. .")) == "Pay"
  expect listed("Article 12.....") == "Article 12"
  expect listed("Misc. ....") == "Misc."
}

test "a cell that isn't an amount, a dash or leader dots stays as printed" {
  cell = each("", "n/a", "3.8%", "(4.5 %)", "01-210", "( - )", "$", "Up by $5,000.", "A..Z")
  expect listed(cell) == cell
}

test "an unread figure stays as printed" {
  cell = each("2,O00.00", "-$ 2,O00", "( 400", "479.500", "...500", "1,200..")
  expect listed("{cell} ....", is_unread: true) == cell
}

// The ways to print an amount. Its digits go at the #.
table Form    | pattern: Str | sign: Int {
  plain       | "#"          | 1
  dollar      | "$ #*"       | 1
  dotted      | ". . +# ."   | 1
  minus       | "-€#"        | -1
  minus_apart | "– $ #"      | -1
  minus_after | "#-"         | -1
  parentheses | "$ ( # )"    | -1
}

type Cents = Int where it >= 0

test "a listed amount is a plain number with the value that's printed" (cents: Cents, form: Form) {
  text = listed(form.pattern.replace("#", figures.format_cents(cents)))
  (whole, fraction) = text.cut('.')
  expect "{whole}{fraction else "00"}".to_int() == form.sign * cents
  expect text.starts_with("-") == (form.sign * cents < 0)
}
