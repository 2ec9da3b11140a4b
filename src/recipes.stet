// Reads the recipes file, in which each heading is followed by what goes into one batch:
//
//     base White base yields 9.7 kg
//       7 kg Milk
//     flavor Pistachio
//       4500 g White base
import unicode
import ./amounts { Weight, parse_weight }
import ./input { Mistake, NameKey, Source, is_line_break, key_of }

pub type Yield = Weight where it > 0
pub type Kind = flavor | base(Yield) | syrup(Yield)

pub data Part { name: Text, grams: Weight, line: Int }
pub data Recipe { name: Text, kind: Kind, parts: Map<NameKey, Part>, line: Int }

const number_chars = ascii_set("0123456789.,")
const blanks = ascii_set(" \t")

fn mistake(line: Int, take message: Text) -> Mistake { Source.recipes.mistake(line, message) }

// Returns the first word, and the rest of the text.
fn cut_word(text: Str) -> (Str, Str) {
  end = text.find_in(blanks) else text.size
  (text[..end], unicode.trim(text[end..]))
}

fn parse_heading(text: Str, line: Int) -> Recipe {
  (keyword, rest) = cut_word(text)
  match keyword.lower_ascii() {
    "flavor" if not rest.is_empty() => Recipe { name: rest, kind: :flavor, parts: Map(), line }
    "base" | "syrup" => {
      (name, some(weight)) = rest.cut_text(" yields ")
        else fail mistake(line, "expected a yield, as in \"base White base yields 9.7 kg\"")
      grams = parse_weight(weight.trim())
        else fail mistake(line, "\"{weight}\" isn't a weight in g or kg")
      batch_yield = Yield.of(grams) else fail mistake(line, "a yield has to be above zero")
      is_syrup = keyword.equals_no_case_ascii("syrup")
      kind: Kind = if is_syrup { :syrup(batch_yield) } else { :base(batch_yield) }
      Recipe { name: unicode.trim(name), kind, parts: Map(), line }
    }
    else => fail mistake(line, "expected \"flavor NAME\", \"base NAME yields WEIGHT\" or a weight")
  }
}

// The unit is required here, so that "3 eggs" can't be taken for three grams of them.
fn parse_part(text: Str, line: Int) -> Part {
  number_end = text.skip(0, number_chars)
  (unit, name) = cut_word(text[number_end..].trim())
  if unit.lower_ascii() is not "g" | "kg" or name.is_empty() {
    fail mistake(line, "expected a weight in g or kg and a name, as in \"500 g Sugar\"")
  }

  weight = "{text[..number_end]} {unit}"
  grams = parse_weight(weight) else fail mistake(line, "\"{weight}\" isn't a weight in whole grams")
  if grams == 0 {
    fail mistake(line, "a weight in a recipe has to be above zero")
  }

  Part { name, grams, line }
}

fn Recipe.add(edit self, take part: Part) {
  key = key_of(part.name)
  if @parts.has(key) { fail mistake(part.line, "{part.name} is in {@name} twice") }
  @parts[key] = part
}

pub fn parse(text: Str) -> Map<NameKey, Recipe> {
  var recipes = Map<NameKey, Recipe>(), current: NameKey? = none
  for index, untrimmed in text.trim_prefix("\u{feff}").lines() {
    line = index + 1
    content = unicode.trim(untrimmed)

    // In a comment, any other kind of line break would hide the next line.
    if content.chars.any(c => is_line_break(c)) {
      fail mistake(line, "a line has to end in LF or CR LF")
    }

    if content.is_empty() or content.starts_with("#") { continue }

    if content[0].is_digit() {
      key = current else fail mistake(line, "expected a flavor or a base before its ingredients")
      edit recipe = recipes.get(key) else panic("the current recipe was stored at its heading")
      recipe.add(parse_part(content, line))
    } else {
      recipe = parse_heading(content, line)
      key = key_of(recipe.name)
      if recipes.has(key) {
        fail mistake(line, "there are two recipes for {recipe.name}")
      }

      current = key
      recipes[key] = recipe
    }
  }

  for _, recipe in recipes {
    if recipe.parts.is_empty() {
      fail mistake(recipe.line, "{recipe.name} has no ingredients")
    }
  }

  recipes
}
