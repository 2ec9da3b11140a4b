// Lays out the report.
import printf
import unicode
import ./amounts { batches_text }
import ./tolerance { Tolerance }
import ./usage { Usage }
import ./workshop { Workshop }

// Names come from the files, so they may hold control characters.
fn sentence(text: Str) -> Text { "{printf.replace_control_chars(text)}\n" }

fn signed(grams: Int) -> Text {
  if grams > 0 { "+{grams.with_commas()}" } else { grams.with_commas() }
}

// The first column holds names and the rest numbers. A row may end with a remark, past the header.
fn format_table(header: List<Text>, rows: List<List<Text>>) -> Text {
  alignments = List.filled_by(header.size, at => if at == 0 { unicode.Align.left } else { :right })
  unicode.format_table([header] + rows, alignments)
}

fn remark(gap: Int, allowance: Int) -> Text {
  if gap > allowance { "short" } else if gap < -allowance { "over" } else { "" }
}

fn bases_section(shop: Workshop, usage: Usage) -> Text {
  var rows = List<List<Text>>(), notes = ""
  for at, base in shop.bases {
    count = base.item.count
    flow = usage.bases[at]
    written = base.recipe.written()
    amounts: List<Int> = [count.opening, count.delivered, flow.made, flow.drawn, count.closing]
    in_book = if written == 0 { "" } else { "{batches_text(written)} in the book" }
    rows.push([base.recipe.name] + amounts.map(grams => grams.with_commas()) + [in_book])
    if flow.made < 0 {
      notes.add(
        sentence(
          "{(-flow.made).with_commas()} g more {base.recipe.name} left the refrigerator than the "
            + "book explains. What was in it is taken off recorded use."
        )
      )
    }
  }

  format_table(["Base (grams)", "Opening", "Delivered", "Made", "Drawn", "Closing"], rows) + notes
}

fn ingredients_section(shop: Workshop, usage: Usage, tolerance: Tolerance) -> Text {
  var rows = List<List<Text>>(), notes = ""
  for at, use in usage.ingredients {
    name = shop.ingredients[at].count.name
    allowance = tolerance.allowance(use)
    rows.push([
      name,
      use.counted.with_commas(),
      use.recorded.with_commas(),
      signed(use.gap()),
      remark(use.gap(), allowance),
    ])
    if use.counted < -allowance {
      notes.add(sentence("There's more {name} than there could be. Is a delivery missing?"))
    }
  }

  format_table(["Ingredient (grams)", "Counted", "Recorded", "Gap"], rows) + notes
}

pub fn write(shop: Workshop, usage: Usage, tolerance: Tolerance) -> Text {
  var sections = List<Text>()
  if not shop.bases.is_empty() { sections.push(bases_section(shop, usage)) }
  sections.push(ingredients_section(shop, usage, tolerance))
  sections.join("\n")
}
