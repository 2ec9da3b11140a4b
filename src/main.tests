// These tests run the real main on a simulated machine.
import server/scenarios { CommandResult, run_command, write_file }

const example_recipes: [u8] = embed "../example/recipes.txt"
const example_book: [u8] = embed "../example/book.csv"
const example_stock: [u8] = embed "../example/stock.csv"
const example_report: [u8] = embed "../example/report.txt"

// Each of these is a whole file, so a CSV file has its header.
pub data Files { recipes: Text, book: Text, stock: Text, waste: Text? = none }

// Runs main with exactly these arguments. Each file has the name of its field.
fn Files.run_arguments(self, arguments: Str) -> CommandResult {
  var ran = CommandResult {}
  scenarios.run(main, autostart: false, () => {
    write_file("recipes", @recipes)
    write_file("book", @book)
    write_file("stock", @stock)
    if @waste is some(waste) { write_file("waste", waste) }
    ran = run_command(arguments)
  })

  ran
}

// Runs main on all of these files, so `options` needn't name the waste log.
pub fn Files.run(self, options: Str = "") -> CommandResult {
  waste = if @waste is none { "" } else { "--waste waste" }
  @run_arguments("recipes book stock {waste} {options}")
}

// Returns the report, and fails the test if the program complains.
pub fn Files.report(self, options: Str = "") -> Text {
  ran = @run(options)
  expect ran.exit_code == 0 and ran.stderr == ""
  ran.stdout
}

pub fn Files.expect_report(self, report: Str, options: Str = "") {
  expect @report(options) == "{report}\n"
}

// Checks that there's no report, and that the complaint is about this file and line.
pub fn Files.expect_refusal(self, place: Str, words: Str = "", options: Str = "") {
  ran = @run(options)
  expect ran.exit_code == 1 and ran.stdout == ""
  expect ran.stderr.starts_with("pistachios: {place}: ") and ran.stderr.contains(words)
}

fn with_example(scene: fn()) {
  scenarios.run(main, autostart: false, () => {
    write_file("recipes", example_recipes)
    write_file("book", example_book)
    write_file("stock", example_stock)
    scene()
  })
}

// Replaces the example with a workshop that has one base and one flavor.
fn write_small_workshop(book: Str, stock: Str) {
  write_file("recipes", "base Base yields 1 kg\n1 kg Milk\nflavor Plain\n500 g Base")
  write_file("book", "date,recipe,batches\n{book}")
  write_file("stock", "item,opening,delivered,closing\n{stock}")
}

test "prints the example's report" with scenarios {
  with_example(() => {
    expect run_command("recipes book stock")
      == CommandResult { stdout: example_report.utf8_lossy() }
  })
}

test "the options set which gaps are ordinary" with scenarios {
  with_example(() => {
    write_small_workshop("Mon,Plain,2", "Base,0,,0\nMilk,1030,,0")
    expect run_command("recipes book stock").stdout.contains("+30  short\n")
    option = each("--tolerance 3", "--precision 30")
    expect run_command("recipes book stock {option}").stdout.contains("+30\n")
  })
}

test "says so when there's nothing to explain, or nothing that explains it" with scenarios {
  with_example(() => {
    write_small_workshop("Mon,Plain,2", "Base,0,,0\nMilk,1010,,0")
    expect run_command("recipes book stock").stdout
      .ends_with("+10\n\nThe count agrees with the book, within tolerance.\n")

    write_small_workshop("Mon,Plain,2", "Base,0,,0\nMilk,1000,,0\nCones,50,,0")
    expect run_command("recipes book stock").stdout
      .ends_with("short\n\nNo likely explanation fits, so all of the gap remains unexplained.\n")
  })
}

test "--top limits the explanations" with scenarios {
  with_example(() => {
    printed = run_command("recipes book stock --top 1").stdout
    expect printed.contains("Best explanation") and not printed.contains("Explanation 2")
  })
}

test "an amount below zero comes with its reason" with scenarios {
  with_example(() => {
    write_small_workshop("", "Base,300,,0\nMilk,0,,0\nCones,0,,50")
    printed = run_command("recipes book stock").stdout
    expect printed.contains("300 g more Base left the refrigerator than the book explains.")
    expect printed.contains("There's more Cones than there could be. Is a delivery missing?")
  })
}

test "no delivery is asked about for what the scales can't show" with scenarios {
  with_example(() => {
    grams = each(10, 11)
    write_small_workshop("", "Base,0,,0\nMilk,0,,{grams}")
    expect run_command("recipes book stock").stdout.contains("delivery missing") == (grams > 10)
  })
}

test "a name can't send commands to the terminal" with scenarios {
  with_example(() => {
    write_small_workshop("", "Base,0,,0\nMilk,0,,0\n\u{1b}[2JCones,0,,50")
    printed = run_command("recipes book stock").stdout
    expect printed.contains("Cones") and not printed.contains("\u{1b}")
  })
}

test "a missing file or a wrong option exits with 2" with scenarios {
  with_example(() => {
    expect run_command("recipes book x")
      == CommandResult { exit_code: 2, stderr: "pistachios: x: no such file or folder\n" }
    expect run_command("recipes book stock --waste x")
      == CommandResult { exit_code: 2, stderr: "pistachios: x: no such file or folder\n" }
    expect run_command(each("recipes book", "recipes book stock --tolerance 101")).exit_code == 2
  })
}

// Replaces the example with two flavors and their base. `book` and `stock` have no headers.
fn write_running_book(book: Str, stock: Str) {
  write_small_workshop(book, stock)
  write_file(
    "recipes",
    "base White base yields 10000 g\n  8000 g Milk\n  2000 g Sugar\n"
      + "flavor Pistachio\n  4500 g White base\n  500 g Pistachio paste\n"
      + "flavor Hazelnut\n  4500 g White base\n  500 g Hazelnut paste\n",
  )
}

// Replaces the example with those two flavors, and a count that's exact for two batches of
// Pistachio and one of Hazelnut, plus this much more milk and paste. `book` includes its header.
fn write_three_batches(book: Str, milk: Int = 0, paste: Int = 0) {
  write_running_book(
    "",
    "White base,0,,0\nMilk,{10_800 + milk},,0\nSugar,2700,,0\nPistachio paste,{1000 + paste},,0\n"
      + "Hazelnut paste,500,,0\n",
  )
  write_file("book", book)
}

const three_batches = "date,recipe,batches\n2027-01-04,Pistachio,2\n2027-01-04,Hazelnut,1\n"

test "an option that's given twice exits with 2, even with the same value" with scenarios {
  (option, first, other) = each(
    ("--waste", "kitchen", "counter"),
    ("--from", "2027-01-04", "2027-01-05"),
    ("--to", "2027-01-10", "2027-01-11"),
    ("--tolerance", "2", "5"),
    ("--precision", "10", "1"),
    ("--top", "3", "1"),
  )
  with_example(() => {
    write_three_batches(three_batches, milk: 1000, paste: 500)
    write_file("kitchen", "date,item,amount\nMon,Pistachio paste,500\n")
    write_file("counter", "date,item,amount\nMon,Milk,1 kg\n")
    for command in [
      "recipes book stock {option} {first} {option} {other}",
      "{option}={first} recipes book stock {option} {first}",
    ] {
      ran = run_command(command)
      expect ran.exit_code == 2 and ran.stdout == ""
      expect ran.stderr.contains("{option} was given twice")
    }
  })
}
