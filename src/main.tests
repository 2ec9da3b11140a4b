// Runs the real main on a simulated machine, and tests its command line. The tests in src/command
// run it in the same way, and have a file for each subject.
import server/scenarios { CommandResult, run_command, write_file }
import ./command/samples { example, three_batches }

// Each of these is a whole file, so a CSV file has its header.
pub data Files { recipes: Text, book: Text, stock: Text, waste: Text? = none }

// Runs main with exactly these arguments, on a new machine. Each file has the name of its field.
fn Files.run_arguments(self, arguments: Str) -> CommandResult {
  var ran = CommandResult {}
  scenarios.run(main, autostart: false, () => {
    write_file("recipes", @recipes)
    write_file("book", @book)
    write_file("stock", @stock)
    if @waste is some(waste) { write_file("waste", waste) }
    ran = run_command(arguments)
  })

  ran
}

// Runs main on all of these files, so `options` needn't name the waste log.
pub fn Files.run(self, options: Str = "") -> CommandResult {
  waste = if @waste is none { "" } else { "--waste waste" }
  @run_arguments("recipes book stock {waste} {options}")
}

// Returns the report, and fails the test if the program complains.
pub fn Files.report(self, options: Str = "") -> Text {
  ran = @run(options)
  expect ran.exit_code == 0 and ran.stderr == ""
  ran.stdout
}

pub fn Files.expect_report(self, report: Str, options: Str = "") {
  expect @report(options) == "{report}\n"
}

// Checks that there's no report, and that the complaint is about this file and line.
pub fn Files.expect_refusal(self, place: Str, words: Str = "", options: Str = "") {
  ran = @run(options)
  expect ran.exit_code == 1 and ran.stdout == ""
  expect ran.stderr.starts_with("pistachios: {place}: ") and ran.stderr.contains(words)
}

const example_report: [u8] = embed "../example/report.txt"

test "prints the example's report" with scenarios {
  expect example().report() == example_report.utf8_lossy()
}

test "--top limits the explanations" with scenarios {
  printed = example().report("--top 1")
  expect printed.contains("Best explanation") and not printed.contains("Explanation 2")
}

test "a missing file or a wrong option exits with 2" with scenarios {
  missing = CommandResult { exit_code: 2, stderr: "pistachios: x: no such file or folder\n" }
  expect example().run_arguments("recipes book x") == missing
  expect example().run_arguments("recipes book stock --waste x") == missing
  expect example().run_arguments("recipes book").exit_code == 2
  expect example().run("--tolerance 101").exit_code == 2
}

test "an option that's given twice exits with 2, even with the same value" with scenarios {
  (option, first, other) = each(
    ("--waste", "waste", "other"),
    ("--from", "2027-01-04", "2027-01-05"),
    ("--to", "2027-01-10", "2027-01-11"),
    ("--tolerance", "2", "5"),
    ("--precision", "10", "1"),
    ("--top", "3", "1"),
  )
  waste = "date,item,amount\nMon,Pistachio paste,500\n"
  files = Files { ..three_batches(milk: 1000, paste: 500), waste }
  for arguments in [
    "recipes book stock {option} {first} {option} {other}",
    "{option}={first} recipes book stock {option} {first}",
  ] {
    ran = files.run_arguments(arguments)
    expect ran.exit_code == 2 and ran.stdout == ""
    expect ran.stderr.contains("{option} was given twice")
  }
}
