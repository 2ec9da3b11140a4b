// Reads the batch book, the stock count and the waste log, which are CSV files with a header.
import csv
import unicode
import ./amounts { Batches, Weight, is_bare_amount, parse_batches, parse_count }
import ./input { NameKey, Source, is_line_break, key_of }
import ./period { Dated }
import ./quotes { joins_lines }

pub data Entry { date: Text, recipe: Text, batches: Batches, line: Int }
pub data Count { name: Text, opening: Weight, delivered: Weight, closing: Weight }
pub data WriteOff { date: Text, item: Text, grams: Weight, reason: Text, line: Int }

pub Entry is Dated {
  fn written_date(self) -> Str { @date }
  fn line_number(self) -> Int { @line }
}

pub WriteOff is Dated {
  fn written_date(self) -> Str { @date }
  fn line_number(self) -> Int { @line }
}

// This is below zero if more is there at the close than the opening count and deliveries explain.
pub fn Count.used(self) -> Int { @opening + @delivered - @closing }

data Row { line: Int, cells: List<Text>, note: Text }

const joined = "a quotation mark joins this line to the next; write out any ditto marks"

fn has_columns(text: Str, separator: csv.Separator, columns: [Str]) -> Bool {
  var reader = csv.reader(text, separator)
  _ = reader.next() catch csv.ParseError(_) { return false }
  columns.all(column => reader.row.any(name => unicode.name_key(name) == column))
}

// The guess goes by counting, so a heading that's full of the other separator can mislead it.
fn separator_of(text: Str, columns: [Str]) -> csv.Separator {
  match (has_columns(text, ',', columns), has_columns(text, ';', columns)) {
    (true, false) => ','
    (false, true) => ';'
    else => csv.guess_separator(text)
  }
}

fn is_filler(c: Char) -> Bool {
  c is ',' | ';' | '|' or (c.is_space() and not is_line_break(c))
}

// A spreadsheet saves an empty top row as separators alone. Such lines are emptied, and not
// removed, so that the others keep their numbers.
fn empty_top_rows(text: Str) -> Text {
  var rest = text.trim_prefix("\u{feff}"), emptied = ""
  while rest.cut('\n') is (line, some(below)) {
    if not line.trim_suffix("\r").chars.all(c => is_filler(c)) { break }
    emptied.add("\n")
    rest = below
  }

  emptied + rest
}

// Between commas, 1,5 is two cells. The row still fits its header if the 5 lands in a note.
fn check_notes(reader: csv.Reader, source: Source, own_note: Str?) {
  for at, name in reader.names {
    if name is not "note" | "notes" | "comment" | "comments" and name != own_note { continue }
    note = unicode.trim(reader.row[at])
    if is_bare_amount(note) {
      fail source.mistake(
        reader.line,
        "{name}: \"{note}\" is only a number, so a decimal comma may have split an amount; "
          + "use a decimal point, or add a word to the note",
      )
    }
  }
}

// A bare weight is in grams, so one whose unit is in another column would be misread. This reads
// the header itself, since a named reader would first complain if there were two such columns.
fn check_no_units(text: Str, separator: csv.Separator, source: Source) {
  var header = csv.reader(text, separator)
  _ = header.next()
  if header.row.any(name => unicode.name_key(name) is "unit" | "units") {
    fail source.mistake(
      header.line,
      "a column of units isn't read; remove it, and write the unit with the number, as in 2 kg",
    )
  }
}

// Returns each row's cells in the order of `columns`, and its cell in the column `own_note`, which
// the file needn't have. Other columns and empty rows are left out. The last of `columns` has to be
// one that holds an amount.
fn read_rows(saved: Str, source: Source, columns: [Str], own_note: Str? = none) -> List<Row> {
  text = empty_top_rows(saved)
  var rows = List<Row>()
  {
    separator = separator_of(text, columns)
    if source is :stock | :waste { check_no_units(text, separator, source) }
    var reader = csv.named_reader(text, separator)
    amount_column = reader.names.find_where(name => unicode.name_key(name) == columns.last())
    if joins_lines(reader.names, separator, amount_column) {
      fail source.mistake(reader.line, joined)
    }

    reader.rename_columns(name => unicode.name_key(name))
    positions = columns.map(column => {
      reader.names.find_where(name => name == column)
        else fail source.mistake(reader.line, "the header has no column named {column}")
    })

    while reader.next() {
      if joins_lines(reader.row, separator, amount_column) {
        fail source.mistake(reader.line, joined)
      }

      if reader.row.all(cell => cell.is_blank()) { continue }
      if separator == ',' { check_notes(reader, source, own_note) }
      cells = positions.map(position => Text(unicode.trim(reader.row[position])))
      note = if own_note is some(name) { reader.get(name) else "" } else { "" }
      rows.push(Row { line: reader.line, cells, note: unicode.trim(note) })
    }
  } catch csv.ParseError(e) {
    fail source.mistake(e.line, "{e.kind.message()}")
  }

  rows
}

pub fn parse_book(text: Str) -> List<Entry> {
  read_rows(text, :book, ["date", "recipe", "batches"]).map(row => {
    [date, recipe, amount] = row.cells else panic("a row has a cell for each column")
    if recipe.is_empty() { fail Source.book.mistake(row.line, "the recipe is blank") }
    batches = parse_batches(amount) else fail Source.book.mistake(
      row.line,
      "\"{amount}\" isn't a number of batches, such as 2 or 0.5",
    )

    Entry { date, recipe, batches, line: row.line }
  })
}

fn weight_in(cell: Str, column: Str, source: Source, line: Int) -> Weight {
  parse_count(cell)
    else fail source.mistake(line, "{column}: \"{cell}\" isn't a weight, such as 500 or 4.4 kg")
}

pub fn parse_stock(text: Str) -> Map<NameKey, Count> {
  var stock = Map<NameKey, Count>()
  for row in read_rows(text, :stock, ["item", "opening", "delivered", "closing"]) {
    [name, opening, delivered, closing] = row.cells else panic("a row has a cell for each column")
    if name.is_empty() { fail Source.stock.mistake(row.line, "the item is blank") }
    key = key_of(name)
    if stock.has(key) {
      fail Source.stock.mistake(row.line, "{name} is counted twice")
    }

    // A blank count is refused, since taking it for zero would make a whole tub look used.
    stock[key] = Count {
      name,
      opening: weight_in(opening, "opening", :stock, row.line),
      delivered: if delivered.is_empty() {
        0
      } else {
        weight_in(delivered, "delivered", :stock, row.line)
      },
      closing: weight_in(closing, "closing", :stock, row.line),
    }
  }

  stock
}

pub fn parse_waste(text: Str) -> List<WriteOff> {
  read_rows(text, :waste, ["date", "item", "amount"], own_note: "reason").map(row => {
    [date, item, amount] = row.cells else panic("a row has a cell for each column")
    if item.is_empty() { fail Source.waste.mistake(row.line, "the item is blank") }
    grams = weight_in(amount, "amount", :waste, row.line)
    reason = row.note.replace("\r\n", " ").replace("\n", " ")
    WriteOff { date, item, grams, reason, line: row.line }
  })
}
