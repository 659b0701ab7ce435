// budget-table WORDS
//
// Reads the words of a budget, and lists them.
import cli
import io
import system
import ./words { Word }

// Rebuilds a budget's table from its words and their positions.
data Options {
  input: cli.FileOrDash,  // a CSV file with the columns page, x0, top, x1, bottom and text
}

Options is cli.Cli { input as "WORDS" }

type Failure { exit_code: u8, message: Text }

fn read_words(file: cli.FileOrDash) -> List<Word> {
  bytes = io.reader_or_stdin(file.path()).read_all() catch e {
    fail Failure { exit_code: 2, message: "{e}" }
  }

  text = bytes.utf8() else fail Failure { exit_code: 2, message: "the words aren't in UTF-8" }
  words.read(text) catch e {
    fail Failure { exit_code: 2, message: "can't read the words: {e}" }
  }
}

fn run(options: Options) {
  for word in read_words(options.input) { Console.print(word.text) }
}

fn main() -> u8 {
  options = cli.read<Options>("budget-table") catch e { return cli.report(e) }
  run(options) catch failure {
    return io.report(failure.exit_code, "budget-table: {system.unquoted_line(failure.message)}")
  }

  0
}
