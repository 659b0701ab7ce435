// These tests run the real main on a simulated machine, and try its files and its failures. Those
// in end_to_end/ use the same helpers to try its rules, with a file for each subject.
import server/scenarios { CommandResult, check_all_or_nothing, read_file, run_command, write_file }
import ./old_module { OldModule }
import ./pictures { input_for }

pub const header = "page,x0,top,x1,bottom,text\n"

pub fn with_tool(scene: fn()) {
  scenarios.run(main, autostart: false, files: [("in", "{header}1,0,0,24,10,Fire\n")], scene)
}

pub fn refusal(message: Str) -> CommandResult {
  CommandResult { exit_code: 2, stderr: "budget-table: {message}\n" }
}

// Runs the command on a picture, and expects it to succeed.
pub fn run_for_table(picture: Str) -> CommandResult {
  result = run_command("-", input: input_for(picture))
  expect result.exit_code == 0
  result
}

// Runs the command for a list of items, and expects the same table and report as without one.
pub fn run_for_items(picture: Str) -> CommandResult {
  plain = run_for_table(picture)
  result = run_command("- --out table --items -", input: input_for(picture))
  expect result.exit_code == 0 and result.stderr == plain.stderr
  expect read_file("table") == plain.stdout
  result
}

// Returns the result, which has the list and the report, and then the table.
pub fn all_output(options: Str, input: Str) -> (CommandResult, Text?) {
  (run_command("- --out table --items -{options}", input: input), read_file("table"))
}

test "the words come from a file or from standard input" with scenarios {
  with_tool(() => {
    expect run_command("in").stdout == "Fire\n"
    expect run_command("-", input: "{header}1,0,0,36,10,Police\n").stdout == "Police\n"
  })
}

test "input that can't be read is refused" with scenarios {
  with_tool(() => {
    expect run_command("x") == refusal("\"x\": no such file or folder")
    expect run_command("-", input: [0xff]) == refusal("the words aren't in UTF-8")
    expect run_command("-", input: "{header}1,9,0,1,10,Fire\n")
      == refusal("can't read the words: x0 must be at most x1, and top at most bottom, on line 2")
    expect run_command("-", input: "{header}1,0,0,48,10,Salaries\n1,120,0,84,10,400\n")
      == refusal("can't read the words: x0 must be at most x1, and top at most bottom, on line 3")
  })
}

test "a page column under another name is refused" with scenarios {
  with_tool(() => {
    input = """
      page_number,x0,top,x1,bottom,text
      1,0,0,24,10,Item
      1,126,0,162,10,Budget
      1,0,14,48,24,Salaries
      1,126,14,162,24,"41,000"
      2,0,0,48,10,Expenses
      2,132,0,162,10,"5,200"
      2,0,14,30,24,Total
      2,126,14,162,24,"46,200"
      """
    expect run_command(each("-", "- --out table"), input: input)
      == refusal("can't read the words: rename the column \"page_number\" to \"page\"")
    expect read_file("table") is none
  })
}

test "--out saves the table, but never over the words" with scenarios {
  with_tool(() => {
    expect run_command("in --out table").stdout == ""
    expect read_file("table") == "Fire\n"
    expect run_command("in --out ./in") == refusal("--out would overwrite the words")
    expect run_command("in --out nowhere/table").exit_code == 3
  })
}

test "if the old module fails or loses a word, the saved table is left as it was" with scenarios {
  with_tool(() => {
    write_file("table", "Police\n")
    OldModule.extract_table.answer_next([])
    expect run_command("in --out table") == CommandResult {
      exit_code: 1,
      stderr: "budget-table: the old module didn't put each word in exactly one cell\n",
    }

    OldModule.extract_table.answer_next(glue.LibraryError { message: "no lines" })
    expect run_command("in --out table")
      == CommandResult { exit_code: 1, stderr: "budget-table: the old module failed: no lines\n" }
    expect read_file("table") == "Police\n"
  })
}

test "whatever fails, the saved table is whole or not there" with scenarios {
  with_tool(() => check_all_or_nothing("in --out table"))
}

test "--items saves the list, wherever the table goes" with scenarios {
  with_tool(() => {
    options = each("", " --out table")
    input = input_for("Pay     1")
    expect run_command("-{options} --items list", input: input)
      == run_command("-{options}", input: input)
    expect read_file("list") == "row,page,check,column 1,column 2\n1,1,no total,Pay,1\n"
  })
}

test "--items is refused if it would share a place with the words or the table" with scenarios {
  with_tool(() => {
    expect run_command("in --items -")
      == refusal("--items - needs --out, or the table would be printed too")
    expect run_command("in --out table --items ./in")
      == refusal("--items would overwrite the words")
    expect run_command("in --out table --items {each("table", "./table")}")
      == refusal("--items would overwrite the table")
    expect read_file("table") is none and read_file("in") == "{header}1,0,0,24,10,Fire\n"
  })
}

test "if the list can't be saved, the table and the report are still written" with scenarios {
  with_tool(() => {
    plain = run_command("in")
    expect run_command("in --items nowhere/list") == CommandResult {
      exit_code: 3,
      stdout: plain.stdout,
      stderr: "{plain.stderr}budget-table: can't write the items: \"nowhere/list\": no such file or folder\n",
    }
  })
}

test "whatever fails, the saved list is whole or not there" with scenarios {
  with_tool(() => check_all_or_nothing("in --items list"))
}
