// Reads the rows of a CSV file, and refuses one in which a row or an amount could be misread.
import csv
import unicode
import ./amounts { is_bare_amount }
import ./input { Mistake, Source, is_line_break }
import ./quotes { joins_lines }

// All that makes a file a book, a count or a log.
pub data Layout {
  source: Source,
  columns: List<Text>,     // the columns that it has to have
  amount: Text,            // the one of those in which every row has a number
  has_weights: Bool,       // whether a bare number is in grams
  own_note: Text? = none,  // a column for notes that's read, though the file needn't have it
} where columns.has(amount)

// `cells` are in the order of the layout's `columns`, and `note` is from its `own_note`.
pub data Row { line: Int, cells: List<Text>, note: Text }

// Other columns and empty rows are left out.
pub fn read_rows(saved: Str, layout: Layout) -> List<Row> {
  text = empty_top_rows(saved)
  var rows = List<Row>()
  {
    var sheet = open_sheet(text, layout)
    sheet.check_header()
    columns = sheet.find_columns()
    while sheet.next_row() {
      sheet.check_quotes(columns.amount)
      if sheet.reader.row.all(cell => cell.is_blank()) { continue }
      sheet.check_notes(columns.notes)
      rows.push(sheet.row(columns))
    }
  } catch csv.ParseError(e) {
    fail layout.source.mistake(e.line, "{e.kind.message()}")
  }

  rows
}

fn is_filler(c: Char) -> Bool {
  c is ',' | ';' | '|' or (c.is_space() and not is_line_break(c))
}

// A spreadsheet saves an empty top row as separators alone. Such lines are emptied, and not
// removed, so that the others keep their numbers.
fn empty_top_rows(text: Str) -> Text {
  var rest = text.trim_prefix("\u{feff}"), emptied = ""
  while rest.cut('\n') is (line, some(below)) {
    if not line.trim_suffix("\r").chars.all(c => is_filler(c)) { break }
    emptied.add("\n")
    rest = below
  }

  emptied + rest
}

// A file whose header has been read. `names` are its headings, without regard to case or spacing.
// The reader's row is the header until `next_row` is called.
//
// This isn't a `csv.named_reader`, which would refuse a repeated heading before the separator is
// chosen, and before a column of units is complained of.
type OpenSheet { layout: Layout, reader: csv.Reader, separator: csv.Separator, names: List<Text> }

fn OpenSheet.mistake(self, take message: Text) -> Mistake {
  @layout.source.mistake(@reader.line, message)
}

fn read_header(text: Str, separator: csv.Separator, layout: Layout) -> OpenSheet {
  var reader = csv.reader(text, separator)
  _ = reader.next()
  names = reader.row.map(heading => unicode.name_key(heading))
  OpenSheet { layout, reader, separator, names }
}

// Returns none unless this separator gives the header all of the layout's columns.
fn read_complete_header(text: Str, separator: csv.Separator, layout: Layout) -> OpenSheet? {
  sheet = read_header(text, separator, layout) catch csv.ParseError(_) { return none }
  if layout.columns.all(column => sheet.names.has(column)) { sheet } else { none }
}

// The guess goes by counting, so a heading that's full of the other separator can mislead it.
fn open_sheet(text: Str, layout: Layout) -> OpenSheet {
  match (read_complete_header(text, ',', layout), read_complete_header(text, ';', layout)) {
    (some(sheet), none) | (none, some(sheet)) => sheet
    else => read_header(text, csv.guess_separator(text), layout)
  }
}

fn OpenSheet.check_header(self) {
  // A bare weight is in grams, so one whose unit is in another column would be misread.
  if @layout.has_weights and @names.any(name => name is "unit" | "units") {
    fail @mistake(
      "a column of units isn't read; remove it, and write the unit with the number, as in 2 kg"
    )
  }

  // Headings that are typed alike are complained of first, and those that only match by name last.
  @check_distinct(@reader.row)
  @check_quotes(@names.find(@layout.amount))
  @check_distinct(@names)
}

// Any number of columns may have no heading.
fn OpenSheet.check_distinct(self, headings: [Text]) {
  given = headings.filter(heading => not heading.is_empty())
  if Set.of(given).size < given.size {
    fail csv.ParseError { line: @reader.line, kind: :duplicate_column }
  }
}

// The positions of a layout's columns in one file, and of all the columns that hold notes.
data Columns { needed: List<Size>, amount: Size, own_note: Size?, notes: List<Size> }

fn OpenSheet.find_column(self, name: Text) -> Size {
  @names.find(name) else fail @mistake("the header has no column named {name}")
}

fn OpenSheet.find_columns(self) -> Columns {
  var own_note: Size? = none, notes = List<Size>()
  for at, name in @names {
    if name == @layout.own_note { own_note = at }
    if own_note == at or name is "note" | "notes" | "comment" | "comments" { notes.push(at) }
  }

  needed = @layout.columns.map(name => @find_column(name))
  Columns { needed, amount: @find_column(@layout.amount), own_note, notes }
}

// Reads the next row, which has to be as wide as the header. Returns false if there's none.
fn OpenSheet.next_row(edit self) -> Bool {
  @reader.max_cells = @names.size
  has_row = @reader.next() catch csv.ParseError { line, kind: :too_many_cells } {
    fail csv.ParseError { line, kind: :wrong_cell_count }
  }

  if has_row and @reader.row.size < @names.size {
    fail csv.ParseError { line: @reader.line, kind: :wrong_cell_count }
  }

  has_row
}

fn OpenSheet.check_quotes(self, amount_column: Size?) {
  if joins_lines(@reader.row, @separator, amount_column) {
    fail @mistake("a quotation mark joins this line to the next; write out any ditto marks")
  }
}

// Between commas, 1,5 is two cells. The row still fits its header if the 5 lands in a note.
fn OpenSheet.check_notes(self, note_columns: [Size]) {
  if @separator != ',' { return }
  for at in note_columns {
    note = @cell(at)
    if is_bare_amount(note) {
      fail @mistake(
        "{@names[at]}: \"{note}\" is only a number, so a decimal comma may have split an amount; "
          + "use a decimal point, or add a word to the note"
      )
    }
  }
}

fn OpenSheet.cell(self, column: Size) -> Str { unicode.trim(@reader.row[column]) }

fn OpenSheet.row(self, columns: Columns) -> Row {
  Row {
    line: @reader.line,
    cells: columns.needed.map(at => Text(@cell(at))),
    note: if columns.own_note is some(at) { @cell(at) } else { "" },
  }
}
