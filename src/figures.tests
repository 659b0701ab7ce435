test "amounts are read as budgets print them" {
  expect kind_of(each("1,200", "1200", "$1,200", "1,200.00", "+1,200", "1,200**"))
    == :amount(120_000)
  expect kind_of(each("(35.5)", "-35.50", "−35.50", "35.50-", "$(35.50)", "($35.50)", "-$35.50"))
    == :amount(-3550)
  expect kind_of(".05") == :amount(5)
}

test "a figure that isn't plainly an amount is never guessed at" {
  expect kind_of(each("4.5%", "01-210", "1,20", "1.200", "1.200,50", ",200", "12.", "(5", "--5"))
    == :other_figure
  expect kind_of(each("-", "$-", "—", "n/a", "99999999999999999999")) == :other_figure

  // This is likelier to be an empty column's "$-" run together with the next column's "$5".
  expect kind_of("$-$5") == :other_figure
}

test "a word that isn't a figure is text, a currency sign or leader dots" {
  expect kind_of(each("Police", "FY27", "1,2O0", "&", "")) == :text
  expect kind_of("$") == :currency_sign
  expect kind_of(each(".", ".....")) == :leader
}

test "an amount that's printed reads back" (cents: Int) {
  // The lowest Int has no positive counterpart, so it's too long to be an amount.
  expected: Kind = if cents == Int.min_value() { :other_figure } else { :amount(cents) }
  expect kind_of(format_cents(cents)) == expected
}

// The ways to print an amount. Its digits go at the #, and any currency sign at the $.
table Form     | pattern: Str | sign: Int {
  plain        | "$#"         | 1
  plus         | "$+#"        | 1
  minus        | "-$#"        | -1
  minus_inside | "$-#"        | -1
  long_minus   | "−$#"        | -1
  en_dash      | "–$#"        | -1
  dash_inside  | "$–#"        | -1
  minus_after  | "$#-"        | -1
  parentheses  | "($#)"       | -1
  sign_outside | "$(#)"       | -1
}

type Hundredths = Int where 0 <= it <= 99
type Dollars = Int where 0 <= it < 92_233_720_368_547_758  // Any more may not fit with its cents.

test "an amount has its value, however it's printed" (dollars: Dollars, cents: Hundredths) {
  decimals: List<(Text, Int)> = [
    ("", 0),
    (".{cents / 10}", cents / 10 * 10),
    (".{cents.zero_pad(2)}", cents),
  ]
  (fraction, fraction_cents) = decimals[each(0..3)]
  digits = "{if each(true, false) { dollars.with_commas() } else { "{dollars}" }}{fraction}"
  for form in Form.all {
    for currency in ["", "$", "€", "£"] {
      printed = form.pattern.replace("$", currency).replace("#", digits)
      for word in [printed, "{printed}*", " {printed}** "] {
        expect kind_of(word) == :amount(form.sign * (100 * dollars + fraction_cents))
      }
    }
  }
}

test "the longest amount is the one that fills 64 bits of cents" {
  expect kind_of("(92,233,720,368,547,758.07)") == :amount(-Int.max_value())
  expect kind_of("92,233,720,368,547,758.08") == :other_figure
}

// A plain model: the word has to be one of the forms, around digits that are set out properly.
fn modeled_cents(word: Str) -> Int? {
  digits = word.chars.filter(c => c is '0'..='9' | ',' | '.').map(c => "{c}").join("")
  var bare = word
  while bare.ends_with("*") { bare = bare.trim_suffix("*") }
  form = try Form.all.first_where(form => {
    ["", "$"].any(currency => bare == form.pattern.replace("$", currency).replace("#", digits))
  })

  // The shape has a 9 for each digit.
  shape = digits.chars.map(c => if c.is_digit() { "9" } else { "{c}" }).join("")
  decimals = if shape.ends_with(".99") { 2 } else if shape.ends_with(".9") { 1 } else { 0 }
  whole = if decimals == 0 { shape[..] } else { shape[..shape.size - decimals - 1] }
  nines = "9".repeat(whole.count("9"))
  if shape.is_empty() or (whole != nines and whole != nines.to_int()?.with_commas()) { return none }

  form.sign * 10.pow(2 - decimals) * try digits.replace(",", "").replace(".", "").to_int()
}

fn cents_of(word: Str) -> Int? {
  if kind_of(word) is :amount(cents) { cents } else { none }
}

const pieces: List<Text> = ["0", "25", "310", ",", ".", "-", "–", "+", "(", ")", "$", "*", "%"]

test "any few pieces of a figure are an amount just when a plain model says so" {
  var shorter: List<Text> = [""]
  for _ in 0..4 {
    shorter = shorter.flat_map(start => pieces.map(piece => "{start}{piece}"))
    for word in shorter { expect (word, cents_of(word)) == (word, modeled_cents(word)) }
  }
}

type Cents = Int where 0 <= it <= 1_000_000_000_000

test "an amount with one misread character is read as a plain model reads it" (
  cents: Cents,
  form: Form,
) {
  printed = form.pattern.replace("#", "{(cents / 100).with_commas()}.{(cents % 100).zero_pad(2)}")
  letters = printed.char_list().map(c => "{c}")
  for at in 0..letters.size {
    for misread in ["", "7", "77", ",", ".", "-", "(", ")", "O", "l", "%"] {
      word = "{letters[..at].join("")}{misread}{letters[at + 1..].join("")}"
      expect (word, cents_of(word)) == (word, modeled_cents(word))
    }
  }
}

test "an amount has cents only if it needs them" {
  expect [0, 5, -120_000, 123_456_789].map(cents => format_cents(cents))
    == ["0", "0.05", "-1,200", "1,234,567.89"]
}

test "a fiscal year is a year and the next" {
  expect is_fiscal_year(each("2026-27", "2026/27", "2026–2027", "1999-00"))
  expect not is_fiscal_year(each("2026", "2026-28", "2026-7", "2026-27-1", "5110-11", "202–27", ""))
}
