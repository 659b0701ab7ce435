// budget-table WORDS [--pages LIST] [--out TABLE] [--items FILE]
//
// Reads the words of a budget, and writes them as a table. Compares it with the old module's table
// on standard error. It can also write a list of the table's items.
import cli
import file_details
import glue
import io
import system
import ./comparison { Comparison }
import ./items
import ./old_module
import ./pages { Pick }
import ./report
import ./search
import ./tables { Table }
import ./tilt
import ./words { Word }

// What's written holds the words that were read from the picked pages, straightened, and no
// others. It satisfies at least as many subtotals as the old table.
claim before write_table(kept, _) {
  (any read_words(_, pick) returned all_words {
    any tilt.straighten(source) returned straight {
      identical(source, all_words)
        and identical(kept.words, straight.filter(word => pick.has(word.page)))
    }
  })
    and any run_old_module(_, _) returned old_table {
      comparison.satisfied(kept) >= comparison.satisfied(old_table)
    }
}

// It's the old module's table if that satisfies more subtotals, and otherwise it's the search's.
claim before write_table(kept, _) {
  any search.rebuild(old_table) returned found {
    is_worse = comparison.satisfied(found.new_table) < comparison.satisfied(old_table)
    old_module.old_table returned old_table
      and identical(kept, if is_worse { old_table } else { found.new_table })
  }
}

// The report is on those same two tables, and is only printed once the table has been written.
claim before report.describe(compared, settled_rows) {
  any search.rebuild(old_table) returned found {
    identical(compared.old_table, old_table)
      and identical(compared.new_table, found.new_table)
      and settled_rows == found.settled_rows
  }
}

claim before io.print_error(text) { write_table returned _ and report.describe returned text }

// The list is of the table that was written, and comes last, so it can't change the table or the
// report.
claim before write_items(listed, _) {
  io.print_error called and any write_table(kept, _) returned _ { identical(listed, kept) }
}

claim never uses io.save_or_print except [write_table, write_items]
claim never uses files except [files.read, write_table, write_items]

// Rebuilds a budget's table from its words and their positions.
data Options {
  input: cli.FileOrDash,   // a CSV file with the columns page, x0, top, x1, bottom and text
  pages: Text?,            // use only these pages, as in 3-5,8
  out: cli.File?,          // write the table to this file, and not to standard output
  items: cli.FileOrDash?,  // also write a list of the table's items to this file
}

Options is cli.Cli {
  input as "WORDS", pages as "--pages LIST", out as "-o --out TABLE", items as "--items FILE"
}

type Failure { exit_code: u8, message: Text } where exit_code > 0

fn read_pick(option: Text?) -> Pick {
  claim if option is some(list) {
    if succeeds {
      any pages.parse(parsed) returned pick { parsed == list and identical(result, pick) }
    }
  } else {
    succeeds and every page in Int.min_value()..=Int.max_value() { result.has(page) }
  }

  list = option else return pages.every_page
  pages.parse(list) catch e {
    fail Failure { exit_code: 2, message: "--pages {e.message}" }
  }
}

fn read_words(file: cli.FileOrDash, pick: Pick) -> List<Word> {
  claim if succeeds {
    any io.Reader.read_all returned contents {
      any words.read(source, used) returned found {
        source == contents and identical(used, pick) and identical(result, found)
      }
    }
  }

  bytes = io.reader_or_stdin(file.path()).read_all() catch e {
    fail Failure { exit_code: 2, message: "{e}" }
  }

  text = bytes.utf8() else fail Failure { exit_code: 2, message: "the words aren't in UTF-8" }
  words.read(text, pick) catch e {
    fail Failure { exit_code: 2, message: "can't read the words: {e}" }
  }
}

// Standard input may be redirected from the file.
fn is_read_from(input: cli.FileOrDash, file: Path) -> Bool {
  if input.path() is some(path) { return io.is_same_file(path, file) }
  :ok(redirected) = system.Stdin.stat_file() else return false
  io.stat(file) is some(found) and found.is_same_file(redirected)
}

fn refuse_to_overwrite(options: Options) {
  out = options.out?.path() else return
  is_same = is_read_from(options.input, out) catch e {
    fail Failure { exit_code: 2, message: "{e}" }
  }

  if is_same {
    fail Failure { exit_code: 2, message: "--out would overwrite the words" }
  }
}

// Standard output may be redirected to a file, so it's compared like one.
fn or_stdout(out: Path?) -> Path { out else "/dev/stdout" }

// Neither file has to exist yet, and either name may be a link to where it will be.
fn is_same_output(first: Path, second: Path) -> Bool {
  if io.stat(first) is not none or io.stat(second) is not none {
    return io.is_same_file(first, second)
  }

  (one, other) = (file_details.resolve_link(first), file_details.resolve_link(second))
  io.is_within(one, other) and io.is_within(other, one)
}

fn refuse_clashing_items(options: Options) {
  list = options.items else return
  if list.path() is none and options.out is none {
    fail Failure {
      exit_code: 2,
      message: "--items - needs --out, or the table would be printed too",
    }
  }

  file = or_stdout(list.path())
  is_table = is_same_output(file, or_stdout(options.out?.path())) catch e {
    fail Failure { exit_code: 3, message: "can't write the table and the items: {e}" }
  }

  is_input = is_read_from(options.input, file) catch e {
    fail Failure { exit_code: 2, message: "{e}" }
  }

  if is_input {
    fail Failure { exit_code: 2, message: "--items would overwrite the words" }
  }

  if is_table {
    fail Failure { exit_code: 2, message: "--items would overwrite the table" }
  }
}

fn run_old_module(picked: [Word], left_out: [Word]) -> Table {
  old_module.old_table(picked, left_out) catch e {
    message: Text = match e {
      old_module.MisplacedWords(_) => "the old module didn't put each word in exactly one cell"
      glue.LibraryError(error) => "the old module failed: {error.message}"
    }

    fail Failure { exit_code: 1, message }
  }
}

fn write_table(kept: Table, out: Path?) {
  claim if succeeds { io.save_or_print(out) returned _ }
  claim before Table.to_csv(written) { identical(written, kept) }

  io.save_or_print(out, add => add(kept.to_csv())) catch e {
    fail Failure { exit_code: 3, message: "can't write the table: {e}" }
  }
}

fn write_items(kept: Table, out: Path?) {
  claim if succeeds { io.save_or_print(out) returned _ }
  claim before items.to_csv(listed) { identical(listed, kept) }

  io.save_or_print(out, add => add(items.to_csv(kept))) catch e {
    fail Failure { exit_code: 3, message: "can't write the items: {e}" }
  }
}

fn run(options: Options) {
  claim if succeeds { write_table returned _ and io.print_error called }
  claim if succeeds and options.items is not none { write_items returned _ }
  claim never uses Stdout except [write_table, write_items]

  // The table only goes where the options say, once it's known that the words aren't there.
  claim before write_table(_, out) {
    identical(out, options.out?.path()) and refuse_to_overwrite(options) returned _
  }

  // So does the list. If --items is refused, nothing is written.
  claim before write_items(_, out) { options.items is some(list) and identical(out, list.path()) }
  claim before write_table(_, _) { refuse_clashing_items(options) returned _ }

  // The pages are those that --pages lists. If it's refused or picks no word, nothing is written.
  claim before read_words(_, used) { read_pick(options.pages) returned used }
  claim before write_table(kept, _) { options.pages is none or kept.words.size > 0 }

  pick = read_pick(options.pages)
  refuse_to_overwrite(options)
  refuse_clashing_items(options)
  all_words = tilt.straighten(read_words(options.input, pick))
  picked = all_words.filter(word => pick.has(word.page))
  if picked.is_empty() and options.pages is not none {
    fail Failure { exit_code: 2, message: "there are no words on those pages" }
  }

  old_table = run_old_module(picked, left_out: all_words.filter(word => not pick.has(word.page)))
  search.Found { new_table, settled_rows } = search.rebuild(old_table)
  compared = Comparison { old_table, new_table }
  write_table(compared.kept(), options.out?.path())
  io.print_error(report.describe(compared, settled_rows))
  if options.items is some(list) { write_items(compared.kept(), list.path()) }
}

fn main() -> u8 {
  claim search.rebuild.calls.size <= 1
    and write_table.calls.size <= 1
    and write_items.calls.size <= 1
  claim if cli.read<Options> returned _ { (result == 0) == (run returned _) }

  options = cli.read<Options>("budget-table") catch e { return cli.report(e) }
  run(options) catch failure {
    return io.report(failure.exit_code, "budget-table: {system.unquoted_line(failure.message)}")
  }

  0
}
