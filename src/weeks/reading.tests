// Reads a printed report back, as the family would.
import ../model { StandIn }

// The last line of a report that has no explanations.
pub table Verdict        | line: Str {
  agrees                 | "The count agrees with the book, within tolerance."
  only_ingredients_agree | "The ingredients agree with the book, within tolerance, but its lines for bases don't."
  nothing_fits           | "No likely explanation fits, so all of the gap remains unexplained."
}

// A report's sections, as they were printed. It ends with its explanations, or else with a verdict.
pub data Report {
  bases: Text?,
  ingredients: Text,
  waste: Text?,
  explanations: List<Text>,
  verdict: Verdict?,
} where explanations.is_empty() == (verdict is not none)

pub fn Report.best(self) -> Text { @explanations.first() else panic("there's no explanation") }

fn take_section(edit sections: List<Text>, start: Str) -> Text? {
  if sections[0].starts_with(start) { sections.remove(0) } else { none }
}

// Panics unless the sections are in their order.
pub fn read_report(printed: Str) -> Report {
  text = printed.strip_suffix("\n") else panic("a report ends with a line break")
  var rest = text.split_text("\n\n").map(section => Text(section))
  bases = take_section(edit rest, "Base (grams)")
  ingredients = take_section(edit rest, "Ingredient (grams)") else panic("it has ingredients")
  waste = take_section(edit rest, "Written off (grams)")
  verdict = Verdict.all.first_where(known => rest.size == 1 and rest[0] == known.line)
  if verdict is not none { rest.clear() }
  if not rest.all(section => section.contains("\nA. ")) { panic("the rest are explanations") }
  Report { bases, ingredients, waste, explanations: rest, verdict }
}

// Returns the numbers in each row of a section's table.
pub fn rows_of(section: Str) -> Map<Text, List<Int>> {
  var rows = Map<Text, List<Int>>()
  for line in section.lines() {
    (name, some(cells)) = line.cut_text("  ") else continue
    numbers = cells.words().filter_map(cell => cell.replace(",", "").to_int())
    if not numbers.is_empty() { rows[name] = numbers }
  }

  rows
}

// Returns the ingredients that a section's table marks as short or over.
pub fn marked_in(section: Str) -> List<Text> {
  marked = section.lines().filter(line => line.ends_with("  short") or line.ends_with("  over"))
  marked.map(line => Text(line.cut_text("  ").0))
}

// Returns the grams of each base in the lines that read "{opening}N g more BASE{closing}".
fn grams_by_base(section: Str, opening: Str, closing: Str) -> Map<Text, Int> {
  var by_base = Map<Text, Int>()
  for line in section.lines() {
    (start, some(_)) = line.cut_text(closing) else continue
    (grams, some(name)) = start.trim_prefix(opening).cut_text(" g more ") else continue
    by_base[name] = grams.replace(",", "").to_int() else panic("the note has a number")
  }

  by_base
}

// Returns the grams of each base that the section says left the refrigerator unexplained.
pub fn missing_in(section: Str) -> Map<Text, Int> {
  grams_by_base(section, "", " left the refrigerator")
}

// Returns the grams of each base that the section says are only in the book.
pub fn unmade_in(section: Str) -> Map<Text, Int> {
  grams_by_base(section, "The book has ", " than the flavors and the refrigerator account for.")
}

// Returns the items of which the section asks whether too much was written off.
pub fn doubted_in(section: Str) -> List<Text> {
  question = " is gone than the book and the waste log say. Was too much written off?"
  section.lines()
    .filter_map(line => Text(try (try line.strip_prefix("Less ")).strip_suffix(question)))
}

pub type Story = unwritten | base_gone | never_made | really(made: Text) | made_with(StandIn)

// What a finding says happened to some batches of a recipe. Only lost base has a weight.
pub data Sentence { batches: F64, recipe: Text, story: Story, grams: Int? = none }

// Reads a line such as "A. 2 batches of Lemon made but not written down".
fn read_sentence(line: Str) -> Sentence? {
  (amount, rest) = line.cut_text(" of ")
  batches = try (try amount.words().get(1)).to_float()
  what = try rest
  if what.strip_suffix(" made but not written down") is some(recipe) {
    return Sentence { batches, recipe, story: :unwritten }
  }

  if what.strip_suffix(" g) gone, but not into any written flavor") is some(weighed) {
    (recipe, weight) = weighed.cut_text(" (")
    grams = try (try weight).replace(",", "").to_int()
    return Sentence { batches, recipe, story: :base_gone, grams }
  }

  if what.strip_suffix(" written down but never made") is some(recipe) {
    return Sentence { batches, recipe, story: :never_made }
  }

  if what.cut_text(" written down as ") is (made, some(recipe)) {
    return Sentence { batches, recipe, story: :really(made) }
  }

  (recipe, swap) = what.cut_text(" made with ")
  (item, left_out) = (try swap).cut_text(" in place of ")
  Sentence { batches, recipe, story: :made_with(StandIn { item, in_place_of: try left_out }) }
}

// Returns an explanation's findings, in the order of their columns.
pub fn sentences_of(section: Str) -> List<Sentence> {
  lines = section.lines().filter(line => line.get(1) == '.')
  lines.map(line => read_sentence(line) else panic("a finding has one of these wordings"))
}

// Returns a section without its columns Recorded and Counted, which hold the write-offs.
pub fn without_uses(section: Str) -> List<List<Text>> {
  section.lines().map(line => {
    var cells =
      line.split_text("  ").map(cell => Text(cell.trim())).filter(cell => not cell.is_empty())
    if cells.size == 1 { return cells }
    counted = if section.starts_with("Ingredient") { 2 } else { sentences_of(section).size + 3 }
    cells.remove(counted)
    cells.remove(1)
    cells
  })
}
