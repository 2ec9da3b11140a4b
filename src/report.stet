// Lays out the report.
import printf
import unicode
import ./amounts { batches_text }
import ./findings { Evidence, Finding }
import ./ledger
import ./search { Explanation }
import ./tolerance { Standing, Tolerance, standing_of }
import ./usage { Usage }
import ./workshop { Excerpt, Item, Recipe, Tally, Workshop }

// Names come from the files, so they may hold control characters.
fn sentence(text: Str) -> Text { "{printf.replace_control_chars(text)}\n" }

fn signed(grams: Int) -> Text {
  if grams > 0 { "+{grams.with_commas()}" } else { grams.with_commas() }
}

// The first column holds names and the rest numbers. A row may end with a remark, past the header.
fn format_table(header: List<Text>, rows: List<List<Text>>) -> Text {
  alignments = List.filled_by(header.size, at => if at == 0 { unicode.Align.left } else { :right })
  unicode.format_table([header] + rows, alignments)
}

table mark(standing: Standing) -> Str {
  :short    => "short"
  :over     => "over"
  :ordinary => ""
}

fn tally_text(tally: Tally) -> Text { "{tally.used.with_commas()} of {tally.total.with_commas()}" }

fn excerpt_section(excerpt: Excerpt, has_waste_log: Bool) -> Text {
  days = match (excerpt.period.from, excerpt.period.to) {
    (some(first), some(last)) => "from {first} to {last}"
    (some(first), none) => "from {first}"
    (none, some(last)) => "up to {last}"
    (none, none) => panic("a period has at least one end")
  }

  waste = if has_waste_log { ", {tally_text(excerpt.waste)} in the waste log" } else { "" }
  "Lines used {days}: {tally_text(excerpt.book)} in the book{waste}.\n"
}

fn bases_section(shop: Workshop, usage: Usage, tolerance: Tolerance) -> Text {
  var rows = List<List<Text>>(), notes = ""
  for at, base in shop.bases {
    count = base.item.count
    flow = usage.bases[at]
    written = base.recipe.written()
    var amounts: List<Int> = [count.opening, count.delivered, flow.made, flow.drawn]
    if shop.has_waste_log { amounts.push(flow.waste) }
    amounts.push(count.closing)
    in_book = if written == 0 { "" } else { "{batches_text(written)} in the book" }
    rows.push([base.recipe.name] + amounts.map(grams => grams.with_commas()) + [in_book])
    if flow.missing > 0 {
      notes.add(
        sentence(
          "{flow.missing.with_commas()} g more {base.recipe.name} left the refrigerator than the "
            + "book explains. What was in it, including any other base, is taken off recorded use."
        )
      )
    }

    if tolerance.unmade(base, flow) is some(grams) {
      notes.add(
        sentence(
          "The book has {grams.text().with_commas()} g more {base.recipe.name} than the flavors "
            + "and the refrigerator account for."
        )
      )
    }
  }

  var header: List<Text> = ["Base (grams)", "Opening", "Delivered", "Made", "Drawn"]
  if shop.has_waste_log { header.push("Waste") }
  format_table(header + ["Closing"], rows) + notes
}

fn ingredients_section(shop: Workshop, evidence: Evidence) -> Text {
  var rows = List<List<Text>>(), notes = ""
  for at, use in evidence.uses {
    name = shop.ingredients[at].count.name
    rows.push([
      name,
      use.counted.with_commas(),
      use.recorded.with_commas(),
      signed(use.gap()),
      mark(evidence.standing(at)),
    ])
    if use.counted < -evidence.allowances[at] {
      notes.add(sentence("There's more {name} than there could be. Is a delivery missing?"))
    }
  }

  format_table(["Ingredient (grams)", "Counted", "Recorded", "Gap"], rows) + notes
}

// Returns the reasons that the waste log gives for an item, once each and in order.
fn reasons_for(item: Item) -> Text {
  reasons = item.write_offs.map(write_off => write_off.reason)
  Set.of(reasons.filter(reason => not reason.is_blank())).keys().join(", ")
}

// An item in the waste log. If too much of it was written off, its `telltales` are over.
data Wasted { name: Str, item: read Item, telltales: List<Size> }

// Returns the waste log's items, in order of first mention.
fn wasted_items(shop: Workshop, evidence: Evidence) -> List<Wasted> {
  var items = List<Wasted>()
  for at, base in shop.bases {
    items.push(Wasted {
      name: base.recipe.name,
      item: base.item,
      telltales: evidence.bases[at].main,
    })
  }

  for at, item in shop.ingredients {
    items.push(Wasted { name: item.count.name, item, telltales: [at] })
  }

  items.retain(wasted => not wasted.item.write_offs.is_empty())
  items.sort_by(wasted => wasted.item.write_offs[0].line)
  items
}

fn waste_section(items: [Wasted], evidence: Evidence) -> Text {
  var rows = List<List<Text>>(), notes = ""
  for Wasted { name, item, telltales } in items {
    rows.push([name, item.written_off().with_commas(), reasons_for(item)])
    if not telltales.is_empty() and telltales.all(at => evidence.standing(at) is :over) {
      notes.add(
        sentence(
          "Less {name} is gone than the book and the waste log say. Was too much written off?"
        )
      )
    }
  }

  format_table(["Written off (grams)", "Amount"], rows) + notes
}

// Returns the dates on which the book has this recipe, to show where to look.
fn dates_of(recipe: Recipe) -> Text {
  dates = Set.of(recipe.entries.map(entry => entry.date).filter(date => not date.is_empty()))
  if dates.is_empty() { "" } else { " (see {dates.keys().join(", ")})" }
}

fn describe(finding: Finding, shop: Workshop, evidence: Evidence) -> Text {
  amount = batches_text(finding.batches)
  recipe = evidence.profile(finding.cause.recipe()).recipe
  name = recipe.name
  dates = dates_of(recipe)
  match finding.cause {
    :lost_base(base) => {
      grams = shop.bases[base].weight_of(finding.batches)
      "{amount} of {name} ({grams.text().with_commas()} g) gone, but not into any written flavor"
    }
    :unwritten(_) => "{amount} of {name} made but not written down"
    :wrong_flavor(_, made) => "{amount} of {shop.flavors[made].name} written down as {name}{dates}"
    :never_made(_) => "{amount} of {name} written down but never made{dates}"
    :substitution(swap) => {
      stand_in = shop.ingredients[swap.stand_in].count.name
      left_out = shop.ingredients[swap.left_out].count.name
      "{amount} of {name} made with {stand_in} in place of {left_out}{dates}"
    }
  }
}

// Findings are lettered from A.
fn letter(position: Size) -> Text { "{Char(u8('A' + position))}" }

// The table has the ingredients that the explanation touches, and those that still need explaining.
fn explanation_section(shop: Workshop, evidence: Evidence, findings: [Finding]) -> Text {
  var text = "", rows = List<List<Text>>(), unexplained = List<Text>()
  for at, finding in findings {
    text.add(sentence("{letter(at)}. {describe(finding, shop, evidence)}"))
  }

  for at, account in ledger.accounts(evidence.uses, findings) {
    name = shop.ingredients[at].count.name
    standing = standing_of(account.remainder, evidence.allowances[at])
    if standing is not :ordinary {
      unexplained.push("{name} {account.remainder.abs().with_commas()} g {mark(standing)}")
    } else if account.explained.all(grams => grams == 0) {
      continue
    }

    rows.push(
      [name, account.recorded.with_commas()]
        + account.explained.map(grams => signed(grams))
        + [signed(account.remainder), account.counted.with_commas(), mark(standing)]
    )
  }

  letters = List.filled_by(findings.size, at => letter(at))
  header: List<Text> = ["Ingredient (grams)", "Recorded"]
  text.add(format_table(header + letters + ["Remainder", "Counted"], rows))
  if unexplained.is_empty() { return text + "What remains is within tolerance.\n" }
  text + sentence("Still unexplained: {unexplained.join(", ")}.")
}

// Whether none of the book's lines for bases are questioned.
fn were_bases_made(shop: Workshop, usage: Usage, tolerance: Tolerance) -> Bool {
  every at, base in shop.bases { tolerance.unmade(base, usage.bases[at]) is none }
}

fn is_in_order(evidence: Evidence) -> Bool {
  every at in 0..evidence.uses.size { evidence.standing(at) is :ordinary }
}

// Returns a title for each explanation. It needs all of them, since those that won't be printed may
// tie with the best too.
fn titles_of(evidence: Evidence, explanations: [Explanation]) -> List<Text> {
  best = explanations.first() else return []
  is_tied = explanations.map(other => ledger.are_tied(evidence.uses, best.findings, other.findings))
  ties = is_tied[1..].count(tied => tied)
  List.filled_by(explanations.size, rank => match rank {
    0 if ties > 0 => "Best explanation (tied with {ties} more)"
    0 => "Best explanation"
    _ if is_tied[rank] => "Explanation {rank + 1} (tied with the best)"
    else => "Explanation {rank + 1}"
  })
}

// Only the first `top` of the explanations are printed.
pub fn write(
  shop: Workshop,
  usage: Usage,
  tolerance: Tolerance,
  evidence: Evidence,
  explanations: [Explanation],
  top: Int,
) -> Text {
  var sections = List<Text>()
  if shop.excerpt is some(excerpt) { sections.push(excerpt_section(excerpt, shop.has_waste_log)) }
  if not shop.bases.is_empty() { sections.push(bases_section(shop, usage, tolerance)) }
  sections.push(ingredients_section(shop, evidence))
  wasted = wasted_items(shop, evidence)
  if not wasted.is_empty() { sections.push(waste_section(wasted, evidence)) }
  titles = titles_of(evidence, explanations)
  for rank, explanation in explanations.first_items(top) {
    lost_base_last = explanation.findings.sorted_by(finding => finding.cause is :lost_base(_))
    sections.push("{titles[rank]}\n" + explanation_section(shop, evidence, lost_base_last))
  }

  if is_in_order(evidence) {
    sections.push(
      if were_bases_made(shop, usage, tolerance) {
        "The count agrees with the book, within tolerance.\n"
      } else {
        "The ingredients agree with the book, within tolerance, but its lines for bases don't.\n"
      }
    )
  } else if explanations.is_empty() {
    sections.push("No likely explanation fits, so all of the gap remains unexplained.\n")
  }

  sections.join("\n")
}
