// pistachios RECIPES BOOK STOCK
import cli
import io
import system
import time { Date }
import ./findings
import ./input { Mistake, Source }
import ./period { Period, are_in_order }
import ./report
import ./search
import ./tolerance { Percent, Precision, Tolerance }
import ./usage { TooLarge }
import ./workshop

// Compares a batch book with a stock count, and looks for what explains the gap.
data Options {
  recipes: cli.File,          // what goes into each base and flavor
  book: cli.File,             // CSV with the columns date, recipe and batches
  stock: cli.File,            // CSV with the columns item, opening, delivered and closing
  waste: cli.File?,           // CSV with the columns date, item, amount and optionally reason
  from: Date?,                // use only the book's and waste log's lines from this day on
  to: Date?,                  // and only those up to this day, such as 2027-01-10
  tolerance: Percent = 2,     // a gap within this share of an ingredient's use is ordinary
  precision: Precision = 10,  // and so is a gap within this many grams
  top: Top = 3,               // print up to this many explanations
} where are_in_order(from, to), "--from is after --to"

type Top = Int where it >= 1

Options is cli.Cli {
  recipes as "RECIPES"
  book as "BOOK"
  stock as "STOCK"
  waste as "--waste FILE"
  from as "--from DATE"
  to as "--to DATE"
  tolerance as "--tolerance PERCENT"
  precision as "--precision GRAMS"
  top as "--top N"
}

fn Options.file_name(self, source: Source) -> Str {
  match source {
    :recipes => @recipes.text()
    :book => @book.text()
    :stock => @stock.text()
    :waste => @waste?.text() else panic("only a file that was read has mistakes")
  }
}

fn Options.period(self) -> Period? {
  if @from is none and @to is none { none } else { Period { from: @from, to: @to } }
}

fn investigate(options: Options) -> Text {
  shop = workshop.read(
    io.read_text(options.recipes.path()),
    io.read_text(options.book.path()),
    io.read_text(options.stock.path()),
    options.waste.map(file => io.read_text(file.path())),
    options.period(),
  )
  tolerance = Tolerance { percent: options.tolerance, grams: options.precision }
  compared = usage.compare(shop)
  evidence = findings.gather(shop, compared, tolerance)
  report.write(shop, compared, tolerance, evidence, search.explain(evidence), options.top)
}

fn report_error(exit_code: u8, message: Str) -> u8 {
  io.report(exit_code, "pistachios: {system.unquoted_line(message)}")
}

fn main() -> u8 {
  options = cli.read<Options>("pistachios", reject_repeats: true) catch e { return cli.report(e) }
  text = investigate(options) catch e {
    return match e {
      Mistake(m) => report_error(1, "{options.file_name(m.source)}:{m.line}: {m.message}")
      TooLarge(_) => report_error(1, "the amounts are too large to work out; check the yields")
      io.Error(reason) => report_error(2, reason.unquoted())
    }
  }

  io.with_stdout(add => add(text)) catch e { return report_error(3, "the report was lost: {e}") }

  0
}
