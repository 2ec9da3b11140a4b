// Reads the batch book, the stock count and the waste log, which are CSV files with a header.
import ./amounts { Batches, Weight, parse_batches, parse_count }
import ./input { NameKey, Source, key_of }
import ./period { Dated }
import ./rows { Layout, read_rows }

pub data Entry { date: Text, recipe: Text, batches: Batches, line: Int }
pub data Count { name: Text, opening: Weight, delivered: Weight, closing: Weight }
pub data WriteOff { date: Text, item: Text, grams: Weight, reason: Text, line: Int }

pub Entry is Dated {
  fn written_date(self) -> Str { @date }
  fn line_number(self) -> Int { @line }
}

pub WriteOff is Dated {
  fn written_date(self) -> Str { @date }
  fn line_number(self) -> Int { @line }
}

// This is below zero if more is there at the close than the opening count and deliveries explain.
pub fn Count.used(self) -> Int { @opening + @delivered - @closing }

const book_layout = Layout {
  source: :book,
  columns: ["date", "recipe", "batches"],
  amount: "batches",
  has_weights: false,
}

const stock_layout = Layout {
  source: :stock,
  columns: ["item", "opening", "delivered", "closing"],
  amount: "closing",
  has_weights: true,
}

const waste_layout = Layout {
  source: :waste,
  columns: ["date", "item", "amount"],
  amount: "amount",
  has_weights: true,
  own_note: "reason",
}

pub fn parse_book(text: Str) -> List<Entry> {
  read_rows(text, book_layout).map(row => {
    [date, recipe, amount] = row.cells else panic("a row has a cell for each column")
    if recipe.is_empty() { fail Source.book.mistake(row.line, "the recipe is blank") }
    batches = parse_batches(amount) else fail Source.book.mistake(
      row.line,
      "\"{amount}\" isn't a number of batches, such as 2 or 0.5",
    )

    Entry { date, recipe, batches, line: row.line }
  })
}

fn weight_in(cell: Str, column: Str, source: Source, line: Int) -> Weight {
  parse_count(cell)
    else fail source.mistake(line, "{column}: \"{cell}\" isn't a weight, such as 500 or 4.4 kg")
}

pub fn parse_stock(text: Str) -> Map<NameKey, Count> {
  var stock = Map<NameKey, Count>()
  for row in read_rows(text, stock_layout) {
    [name, opening, delivered, closing] = row.cells else panic("a row has a cell for each column")
    if name.is_empty() { fail Source.stock.mistake(row.line, "the item is blank") }
    key = key_of(name)
    if stock.has(key) {
      fail Source.stock.mistake(row.line, "{name} is counted twice")
    }

    // A blank count is refused, since taking it for zero would make a whole tub look used.
    stock[key] = Count {
      name,
      opening: weight_in(opening, "opening", :stock, row.line),
      delivered: if delivered.is_empty() {
        0
      } else {
        weight_in(delivered, "delivered", :stock, row.line)
      },
      closing: weight_in(closing, "closing", :stock, row.line),
    }
  }

  stock
}

pub fn parse_waste(text: Str) -> List<WriteOff> {
  read_rows(text, waste_layout).map(row => {
    [date, item, amount] = row.cells else panic("a row has a cell for each column")
    if item.is_empty() { fail Source.waste.mistake(row.line, "the item is blank") }
    grams = weight_in(amount, "amount", :waste, row.line)
    reason = row.note.replace("\r\n", " ").replace("\n", " ")
    WriteOff { date, item, grams, reason, line: row.line }
  })
}
