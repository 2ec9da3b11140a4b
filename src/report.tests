// Prints the report for a week in the model's workshop, and tests its titles. The tests in
// src/weeks print theirs in the same way, and cover the rest of it.
import ./model { Week, example, invent }
import ./tolerance { Tolerance }
import ./weeks/making { Slips, Work, commit, honest_week }
import ./weeks/reading { Report, read_report, rows_of, sentences_of }

pub const usual = Tolerance { percent: 2, grams: 10 }

// With this, a small slip shows even in a busy week.
pub const strict = Tolerance { percent: 0, grams: 10 }

pub fn shop_of(week: Week) -> Workshop {
  workshop.read(week.cookbook.text, week.book_csv(), week.stock_csv(), week.waste_csv())
}

// Does all that main does, once the files have been read.
pub fn print_report(shop: Workshop, tolerance: Tolerance, top: Int = 5) -> Text {
  compared = usage.compare(shop)
  evidence = findings.gather(shop, compared, tolerance)
  write(shop, compared, tolerance, evidence, search.explain(evidence), top)
}

pub fn report_for(week: Week, tolerance: Tolerance) -> Report {
  read_report(print_report(shop_of(week), tolerance))
}

// Returns an explanation's number of findings, and its remainder for each of the ingredients in
// `compared`, the table of ingredients.
fn fit_of(section: Str, compared: Map<Text, List<Int>>) -> (Size, List<Int>) {
  printed = rows_of(section)
  findings = sentences_of(section).size
  remainders = compared.map((item, numbers) => {
    if printed.get(item) is some(row) { row[findings + 1] } else { numbers[2] }
  })

  (findings, remainders)
}

// Checks each title against the tables of all the explanations, and that a smaller --top only
// leaves off the later ones. Returns how many tie with the best.
fn check_titles(shop: Workshop, tolerance: Tolerance) -> Size {
  report = read_report(print_report(shop, tolerance, top: 1000))
  if report.explanations.is_empty() { return 0 }
  fits = report.explanations.map(section => fit_of(section, rows_of(report.ingredients)))
  ties = fits[1..].count(fit => fit == fits[0])
  for rank, section in report.explanations {
    expect section.lines()[0] == match rank {
      0 if ties == 0 => "Best explanation"
      0 => "Best explanation (tied with {ties} more)"
      _ if fits[rank] == fits[0] => "Explanation {rank + 1} (tied with the best)"
      else => "Explanation {rank + 1}"
    }
  }

  for top in 1..=2 {
    expect read_report(print_report(shop, tolerance, top))
      == Report { ..report, explanations: report.explanations.first_items(top) }
  }

  ties
}

test "whatever went wrong, the titles say just which explanations tie, whatever --top is" (
  seed: u64,
  work: Work,
  slips: Slips,
) {
  var week = honest_week(each(example(), invent(seed, :nearly_alike)), work)
  for slip in slips { commit(slip, edit week) }
  _ = check_titles(shop_of(week), usual)
}

test "explanations that rank equally tie only if they leave the same remainders" {
  // 500 g of cream is over, so each flavor's substitution is 5 g out, one way or the other.
  creams = [each(495, 505), each(495, 505), each(495, 505), each(495, 505)]
  var recipes = "", book = "date,recipe,batches\n"
  for flavor, cream in creams {
    recipes.add("flavor F{flavor}\n3 kg Milk\n{cream} g Cream\n")
    book.add(",F{flavor},1\n")
  }

  stock = "item,opening,delivered,closing\nMilk,12500,,0\nCream,{creams.sum() - 500},,0"
  expect check_titles(workshop.read(recipes, book, stock), usual)
    == creams[1..].count(cream => cream == creams[0])
}
