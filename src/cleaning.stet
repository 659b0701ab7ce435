// Turns a printed cell into text that a spreadsheet can sum or group by.
import ./amounts { cents_in }
import ./figures
import ./tables
import ./words { Word }

// Returns a cell as the list of items has it.
pub fn listed_text(words: [Word], cell: [Int], is_unread: Bool) -> Text {
  // An unread figure is never guessed at.
  claim if is_unread {
    result == cell.filter(id => words[id].kind is not :leader).map(id => words[id].text).join(" ")
  }

  // Dots that touch an unread figure stay, since one of them may be its decimal point.
  if is_unread {
    return tables.text_of(words, cell.filter(id => words[id].kind is not :leader))
  }

  if cents_in(words, cell) is some(cents) {
    var number: Text = if cents < 0 { "-" } else { "" }
    for c in amounts.run_together(words, cell).chars {
      if c is '0'..='9' | '.' { number.push_char(c) }
    }

    return number
  }

  text = without_leaders(words, cell)
  if figures.is_dash(text.replace(" ", "")) { "" } else { text }
}

pub fn without_leaders(words: [Word], cell: [Int]) -> Text {
  cell.filter(id => words[id].kind is not :leader).map(id => trim_leaders(words[id].text)).join(" ")
}

fn trim_leaders(word: Str) -> Text {
  letters = word.char_list()
  first = letters.find_where(is_content) else return ""
  last = letters.find_last_where(is_content) else panic("the word has content")
  start = if is_leader_run(letters[..first]) { first } else { 0 }
  end = if is_leader_run(letters[last + 1..]) { last + 1 } else { letters.size }
  var trimmed = ""
  for c in letters[start..end] { trimmed.push_char(c) }
  trimmed
}

fn is_content(c: Char) -> Bool { not (figures.is_leader(c) or c.is_space()) }

// A single dot is part of its word, as in "Misc."
fn is_leader_run(run: [Char]) -> Bool { run.count(figures.is_leader) >= 2 or run.has('…') }
