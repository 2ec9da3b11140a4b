// These tests run the real main on a simulated machine.
import server/scenarios { CommandResult, run_command, write_file }

const example_recipes: [u8] = embed "../example/recipes.txt"
const example_book: [u8] = embed "../example/book.csv"
const example_stock: [u8] = embed "../example/stock.csv"
const example_report: [u8] = embed "../example/report.txt"

// Each of these is a whole file, so a CSV file has its header.
pub data Files { recipes: Text, book: Text, stock: Text, waste: Text? = none }

// Runs main with exactly these arguments. Each file has the name of its field.
fn Files.run_arguments(self, arguments: Str) -> CommandResult {
  var ran = CommandResult {}
  scenarios.run(main, autostart: false, () => {
    write_file("recipes", @recipes)
    write_file("book", @book)
    write_file("stock", @stock)
    if @waste is some(waste) { write_file("waste", waste) }
    ran = run_command(arguments)
  })

  ran
}

// Runs main on all of these files, so `options` needn't name the waste log.
pub fn Files.run(self, options: Str = "") -> CommandResult {
  waste = if @waste is none { "" } else { "--waste waste" }
  @run_arguments("recipes book stock {waste} {options}")
}

// Returns the report, and fails the test if the program complains.
pub fn Files.report(self, options: Str = "") -> Text {
  ran = @run(options)
  expect ran.exit_code == 0 and ran.stderr == ""
  ran.stdout
}

pub fn Files.expect_report(self, report: Str, options: Str = "") {
  expect @report(options) == "{report}\n"
}

// Checks that there's no report, and that the complaint is about this file and line.
pub fn Files.expect_refusal(self, place: Str, words: Str, options: Str = "") {
  ran = @run(options)
  expect ran.exit_code == 1 and ran.stdout == ""
  expect ran.stderr.starts_with("pistachios: {place}: ") and ran.stderr.contains(words)
}

fn with_example(scene: fn()) {
  scenarios.run(main, autostart: false, () => {
    write_file("recipes", example_recipes)
    write_file("book", example_book)
    write_file("stock", example_stock)
    scene()
  })
}

// Replaces the example with a workshop that has one base and one flavor.
fn write_small_workshop(book: Str, stock: Str) {
  write_file("recipes", "base Base yields 1 kg\n1 kg Milk\nflavor Plain\n500 g Base")
  write_file("book", "date,recipe,batches\n{book}")
  write_file("stock", "item,opening,delivered,closing\n{stock}")
}

// Replaces the example with one flavor and its base. `book` and `stock` include their headers.
fn write_pistachio_workshop(book: Str, stock: Str) {
  write_file(
    "recipes",
    "base White base yields 10000 g\n  8000 g Milk\n  2000 g Sugar\n"
      + "flavor Pistachio\n  4500 g White base\n  500 g Pistachio paste\n",
  )
  write_file("book", book)
  write_file("stock", stock)
}

// What's left after one and a half batches of that flavor.
const stock_after_one_and_a_half = """
  item,opening,delivered,closing
  White base,0,0,3250
  Milk,12000,0,4000
  Sugar,5000,0,3000
  Pistachio paste,3500,0,2750
  """

fn expect_report(report: Str, options: Str = "") {
  expect run_command("recipes book stock {options}") == CommandResult { stdout: "{report}\n" }
}

// Checks that there's no report, and that the complaint is about this file and line.
fn expect_refusal(place: Str, words: Str, options: Str = "") {
  ran = run_command("recipes book stock {options}")
  expect ran.exit_code == 1 and ran.stdout == ""
  expect ran.stderr.starts_with("pistachios: {place}: ") and ran.stderr.contains(words)
}

test "prints the example's report" with scenarios {
  with_example(() => {
    expect run_command("recipes book stock")
      == CommandResult { stdout: example_report.utf8_lossy() }
  })
}

test "the options set which gaps are ordinary" with scenarios {
  with_example(() => {
    write_small_workshop("Mon,Plain,2", "Base,0,,0\nMilk,1030,,0")
    expect run_command("recipes book stock").stdout.contains("+30  short\n")
    option = each("--tolerance 3", "--precision 30")
    expect run_command("recipes book stock {option}").stdout.contains("+30\n")
  })
}

test "says so when there's nothing to explain, or nothing that explains it" with scenarios {
  with_example(() => {
    write_small_workshop("Mon,Plain,2", "Base,0,,0\nMilk,1010,,0")
    expect run_command("recipes book stock").stdout
      .ends_with("+10\n\nThe count agrees with the book, within tolerance.\n")

    write_small_workshop("Mon,Plain,2", "Base,0,,0\nMilk,1000,,0\nCones,50,,0")
    expect run_command("recipes book stock").stdout
      .ends_with("short\n\nNo likely explanation fits, so all of the gap remains unexplained.\n")
  })
}

test "--top limits the explanations" with scenarios {
  with_example(() => {
    printed = run_command("recipes book stock --top 1").stdout
    expect printed.contains("Best explanation") and not printed.contains("Explanation 2")
  })
}

test "an amount below zero comes with its reason" with scenarios {
  with_example(() => {
    write_small_workshop("", "Base,300,,0\nMilk,0,,0\nCones,0,,50")
    printed = run_command("recipes book stock").stdout
    expect printed.contains("300 g more Base left the refrigerator than the book explains.")
    expect printed.contains("There's more Cones than there could be. Is a delivery missing?")
  })
}

test "no delivery is asked about for what the scales can't show" with scenarios {
  with_example(() => {
    grams = each(10, 11)
    write_small_workshop("", "Base,0,,0\nMilk,0,,{grams}")
    expect run_command("recipes book stock").stdout.contains("delivery missing") == (grams > 10)
  })
}

test "a name can't send commands to the terminal" with scenarios {
  with_example(() => {
    write_small_workshop("", "Base,0,,0\nMilk,0,,0\n\u{1b}[2JCones,0,,50")
    printed = run_command("recipes book stock").stdout
    expect printed.contains("Cones") and not printed.contains("\u{1b}")
  })
}

test "a mistake in a file is reported with its line, and there's no report" with scenarios {
  with_example(() => {
    write_small_workshop("Mon,Plain,1\nTue,Plane,1", "Base,0,,0\nMilk,0,,0")
    expect run_command("recipes book stock")
      == CommandResult { exit_code: 1, stderr: "pistachios: book:3: there's no recipe for Plane\n" }
  })
}

test "a decimal comma can't turn the end of an amount into a note" with scenarios {
  with_example(() => {
    write_pistachio_workshop(
      "date,recipe,batches,note\nMon,Pistachio,1,5\n",
      stock_after_one_and_a_half,
    )
    expect_refusal("book:2", "decimal comma")

    write_pistachio_workshop(
      "date,recipe,batches,note\nMon,Pistachio,1.5,5 tubs\n",
      "item,opening,delivered,closing,Comments\nWhite base,0,,3250,\nMilk,12 kg,,4 kg,2 crates\n"
        + "Sugar,5 kg,,3 kg,\nPistachio paste,3500,,2,75 kg\n",
    )
    expect_refusal("stock:5", "decimal comma")
  })
}

test "a semicolon file may have commas in a heading, and numbers in its notes" with scenarios {
  with_example(() => {
    write_pistachio_workshop(
      "date;recipe;batches;note;who, when, why, how, where, what for\n"
        + "Mon;White base;1,5;;\nMon;Pistachio;1,5;5;\n",
      "item,opening,delivered,closing,price\nWhite base,0,,3250,\nMilk,12 kg,,4 kg,1\n"
        + "Sugar,5 kg,,3 kg,2\nPistachio paste,3500,,2750,75\n",
    )
    expect_report("""
      Base (grams)  Opening  Delivered    Made  Drawn  Closing
      White base          0          0  10,000  6,750    3,250  1.5 batches in the book

      Ingredient (grams)  Counted  Recorded  Gap
      Milk                  8,000     8,000    0
      Sugar                 2,000     2,000    0
      Pistachio paste         750       750    0

      The count agrees with the book, within tolerance.
      """)
  })
}

test "a missing column is reported at the header's line, after blank lines" with scenarios {
  with_example(() => {
    write_pistachio_workshop("\n\ndate,recipe\nMon,Pistachio\n", stock_after_one_and_a_half)
    expect_refusal("book:3", "the header has no column named batches")
  })
}

test "any line of the example stops the report if it's garbled" with scenarios {
  (name, contents) =
    each(("recipes", example_recipes), ("book", example_book), ("stock", example_stock))
  text = contents.utf8_lossy()
  with_example(() => {
    for at, line in text.lines() {
      if line.is_blank() or line.starts_with("#") { continue }
      var lines = text.lines().map(other => Text(other))
      lines[at] = if name == "recipes" { "?{line}" } else { "{line}?" }
      write_file(name, lines.join("\n"))
      ran = run_command("recipes book stock")
      expect ran.exit_code == 1 and ran.stdout == ""
      expect ran.stderr.starts_with("pistachios: {name}:{at + 1}: ")
    }
  })
}

test "amounts that are too large stop the report" with scenarios {
  with_example(() => {
    write_small_workshop("Mon,Plain,1000000", "Base,0,,0\nMilk,0,,0")
    write_file("recipes", "base Base yields 1 g\n1000 kg Milk\nflavor Plain\n500 g Base")
    expect run_command("recipes book stock") == CommandResult {
      exit_code: 1,
      stderr: "pistachios: the amounts are too large to work out; check the yields\n",
    }
  })
}

test "a missing file or a wrong option exits with 2" with scenarios {
  with_example(() => {
    expect run_command("recipes book x")
      == CommandResult { exit_code: 2, stderr: "pistachios: x: no such file or folder\n" }
    expect run_command("recipes book stock --waste x")
      == CommandResult { exit_code: 2, stderr: "pistachios: x: no such file or folder\n" }
    expect run_command(each("recipes book", "recipes book stock --tolerance 101")).exit_code == 2
  })
}

// Replaces the example with two flavors and their base. `book` and `stock` have no headers.
fn write_running_book(book: Str, stock: Str) {
  write_small_workshop(book, stock)
  write_file(
    "recipes",
    "base White base yields 10000 g\n  8000 g Milk\n  2000 g Sugar\n"
      + "flavor Pistachio\n  4500 g White base\n  500 g Pistachio paste\n"
      + "flavor Hazelnut\n  4500 g White base\n  500 g Hazelnut paste\n",
  )
}

// Replaces the example with those two flavors, and a count that's exact for two batches of
// Pistachio and one of Hazelnut, plus this much more milk and paste. `book` includes its header.
fn write_three_batches(book: Str, milk: Int = 0, paste: Int = 0) {
  write_running_book(
    "",
    "White base,0,,0\nMilk,{10_800 + milk},,0\nSugar,2700,,0\nPistachio paste,{1000 + paste},,0\n"
      + "Hazelnut paste,500,,0\n",
  )
  write_file("book", book)
}

const three_batches = "date,recipe,batches\n2027-01-04,Pistachio,2\n2027-01-04,Hazelnut,1\n"

test "ditto marks are refused on a line that leaves off its empty last cell" with scenarios {
  with_example(() => {
    write_three_batches(
      "date,recipe,batches,notes\n2027-01-04,Pistachio,1,\n\",Pistachio,1\n\",Hazelnut,1,rushed\n"
    )
    expect_refusal("book:3", "ditto marks")

    write_three_batches(
      "date,recipe,batches,shift,notes\n2027-01-02,Hazelnut,1,early,\n2027-01-03,Hazelnut,1,\"\n"
        + "2027-01-04,Pistachio,2,\",rushed\n2027-01-04,Hazelnut,1,late,\n"
    )
    expect_refusal("book:3", "ditto marks", "--from 2027-01-04")

    write_three_batches(three_batches, milk: 1000, paste: 450)
    write_file(
      "waste",
      "date,item,amount,reason\n2027-01-04,Pistachio paste,150,tasting\n\",Pistachio paste,300\n"
        + "\",Milk,1 kg,sour\n",
    )
    expect_refusal("waste:3", "ditto marks", "--waste waste")
  })
}

test "a heading over two lines is read as it is without the break" with scenarios {
  with_example(() => {
    write_three_batches(
      "date,recipe,batches,\"made\nby\",shift,notes\n2027-01-04,Pistachio,2,lab,am,\n"
        + "2027-01-04,Hazelnut,1,lab,am,\n"
    )
    expect_report("""
      Base (grams)  Opening  Delivered    Made   Drawn  Closing
      White base          0          0  13,500  13,500        0

      Ingredient (grams)  Counted  Recorded  Gap
      Milk                 10,800    10,800    0
      Sugar                 2,700     2,700    0
      Pistachio paste       1,000     1,000    0
      Hazelnut paste          500       500    0

      The count agrees with the book, within tolerance.
      """)
  })
}

test "an option that's given twice exits with 2, even with the same value" with scenarios {
  (option, first, other) = each(
    ("--waste", "kitchen", "counter"),
    ("--from", "2027-01-04", "2027-01-05"),
    ("--to", "2027-01-10", "2027-01-11"),
    ("--tolerance", "2", "5"),
    ("--precision", "10", "1"),
    ("--top", "3", "1"),
  )
  with_example(() => {
    write_three_batches(three_batches, milk: 1000, paste: 500)
    write_file("kitchen", "date,item,amount\nMon,Pistachio paste,500\n")
    write_file("counter", "date,item,amount\nMon,Milk,1 kg\n")
    for command in [
      "recipes book stock {option} {first} {option} {other}",
      "{option}={first} recipes book stock {option} {first}",
    ] {
      ran = run_command(command)
      expect ran.exit_code == 2 and ran.stdout == ""
      expect ran.stderr.contains("{option} was given twice")
    }
  })
}
