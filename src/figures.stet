// Tells figures from text, and reads amounts of money. It never changes a word.
import unicode

pub type Kind =
  | amount(cents: Int)  // 1,200  $35.50  (400)  -7
  | other_figure        // 4.5%  01-210  a dash that stands for nothing
  | currency_sign       // a $ that's printed apart from its amount
  | leader              // the dots between a label and its figure
  | text

pub fn Kind.is_figure(self) -> Bool { self is :amount(_) | :other_figure }

pub fn Kind.cents(self) -> Int? {
  if self is :amount(cents) { cents } else { none }
}

const currency_signs: List<Text> = ["$", "€", "£"]
const placeholders: List<Text> = ["-", "--", "–", "—", "n/a", "N/A"]

pub fn kind_of(word: Str) -> Kind {
  text = word.trim()
  if parse_cents(text) is some(cents) { return :amount(cents) }
  if currency_signs.has(text) { return :currency_sign }
  if placeholders.has(without_currency(text)) { return :other_figure }
  if not text.is_empty() and text.chars.all(is_leader) { return :leader }

  is_numeric = text.chars.any(c => c.is_digit()) and not text.chars.any(unicode.is_letter)
  if is_numeric { :other_figure } else { :text }
}

pub fn is_leader(c: Char) -> Bool { c is '.' | '…' | '·' | '_' }

// Returns a label without the leader dots, the spaces and any of these signs that end it.
pub fn without_ending(label: Str, signs: Str) -> Str {
  var stem = label
  while stem.chars.last() is some(c)
      and (signs.chars.any(sign => sign == c) or c.is_space() or is_leader(c)) {
    stem = stem[..stem.size - c.utf8_size()]
  }

  stem
}

// False of a ruled line, a dash and a %.
pub fn has_letter_or_digit(text: Str) -> Bool {
  text.chars.any(c => unicode.is_letter(c) or unicode.is_digit(c))
}

const dashes: List<Text> = ["-", "--", "−", "–", "—"]

// True of a dash alone, with or without a currency sign.
pub fn is_dash(text: Str) -> Bool {
  dashes.any(dash => {
    without_currency(text) == dash or currency_signs.any(sign => text == "{dash}{sign}")
  })
}

// True of a word that's nothing but signs, such as -$ or ). A dash is a blank if it's alone.
pub fn is_sign(word: Str) -> Bool {
  text = word.trim()
  not text.is_empty()
    and text.chars.all(c => c is '$' | '€' | '£' | '-' | '−' | '–' | '+' | '(' | ')' | '%')
}

// True of a sign that may be printed apart before its figure, such as $, -$ or (.
pub fn is_opening_sign(word: Str) -> Bool {
  text = word.trim()
  currency = (without_minus(text) else text).trim_prefix("(").trim_suffix("(")
  text == "(" or currency_signs.has(currency)
}

// True of 12 and 2027, which could as well be part of a label or a heading as an amount.
pub fn is_bare_number(word: Str) -> Bool { word.trim().parse_digits(10) is not none }

// True of 210, 01-210 and 01.210.51, but not of 2026-27.
pub fn is_account_number(word: Str) -> Bool {
  text = word.trim()
  text.get(0) is some('0'..='9')
    and text.chars.all(c => c is '0'..='9' | '-' | '.')
    and not is_fiscal_year(text)
}

// True of an amount that has a thousands comma, decimals or a currency sign.
pub fn is_printed_as_money(amount: Str) -> Bool {
  amount.has(',') or amount.has('.') or has_currency(amount)
}

pub fn has_currency(word: Str) -> Bool { currency_signs.any(sign => word.contains(sign)) }

pub fn is_year(word: Str) -> Bool {
  claim result == (word.trim().parse_digits(10) is some(1900..=2099))

  word.trim().parse_digits(10) is some(number) and 1900 <= number < 2100
}

// True of 2026-27, 2026/27 and 2026–2027.
pub fn is_fiscal_year(word: Str) -> Bool {
  text = word.trim()
  first = text.first_bytes(4)
  if text.size == first.size or not is_year(first) { return false }
  next = "{(first.parse_digits(10) else return false) + 1}"
  ["-", "–", "/"].any(dash => text == "{first}{dash}{next}" or text == "{first}{dash}{next[2..]}")
}

fn without_currency(text: Str) -> Str {
  for sign in currency_signs {
    if text.strip_prefix(sign) is some(rest) { return rest }
  }

  text
}

fn without_minus(text: Str) -> Str? {
  text.strip_prefix("-") else text.strip_prefix("−") else text.strip_prefix("–")
}

// Returns what's left of a negative amount without its minus sign or parentheses.
fn without_negation(text: Str) -> Str? {
  text.strip_prefix("(")?.strip_suffix(")") else without_minus(text) else text.strip_suffix("-")
}

// An amount may have footnote stars after it, and its currency sign on either side of its minus.
fn parse_cents(text: Str) -> Int? {
  var signed = without_currency(text)
  starts_with_currency = signed.size < text.size
  while signed.strip_suffix("*") is some(rest) { signed = rest }
  negated = without_negation(signed) else return parse_unsigned(signed.trim_prefix("+"))
  magnitude =
    try parse_unsigned(if starts_with_currency { negated } else { without_currency(negated) })
  -magnitude
}

fn parse_unsigned(text: Str) -> Int? {
  (whole, fraction) = text.cut('.')
  decimals = fraction else "0"
  if text.is_empty() or not 1 <= decimals.size <= 2 { return none }

  groups = whole.split(',').list()
  is_grouped = 1 <= groups[0].size <= 3 and groups[1..].all(group => group.size == 3)
  if groups.size > 1 and not is_grouped { return none }

  Int.of(try "{groups.join("")}{decimals.pad_end(2, '0')}".parse_digits(10))
}

// Prints an amount as 1,200 or -35.50.
pub fn format_cents(cents: i128) -> Text {
  digits = "{cents}".trim_prefix("-").pad_start(3, '0')
  whole = digits[..digits.size - 2]
  var text: Text = if cents < 0 { "-" } else { "" }
  for at, digit in whole.bytes {
    if at > 0 and (whole.size - at) % 3 == 0 { text.push(',') }
    text.push_char(Char(digit))
  }

  if digits.ends_with("00") { text } else { "{text}.{digits[whole.size..]}" }
}
