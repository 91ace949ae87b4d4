// Reads the inventory, the catalog and the offers, which are CSV files with a row of headings.
import csv
import unicode
import ./cell_text { is_only_marks, tidy }
import ./money { Amount, amount_form }
import ./notation { Feature }
import ./stamps { Cells, Demand, Entry, Finding, Listing, Lot, Offer, Slot }

pub data Mistake { line: Size, message: Text }

const inventory_columns: List<Text> = ["stamp", "perforation", "watermark", "quantity"]

const catalog_columns: List<Text> = [
  "set",
  "stamp",
  "description",
  "perforation",
  "watermark",
  "optional",
]

const offer_columns: List<Text> = ["dealer"] + inventory_columns + ["price"]

pub fn read_inventory(text: Str) -> List<Lot> {
  claim if succeeds {
    any read_rows(_, _) returned rows { result.size == rows.size }
  }

  claim if succeeds {
    every lot in result { is_name(lot.stamp) }
  }

  read_rows(text, inventory_columns).map(row => row.lot())
}

pub fn read_catalog(text: Str) -> List<Slot> {
  claim if succeeds {
    any read_rows(_, _) returned rows { result.size == rows.size }
  }

  claim if succeeds {
    every slot in result { is_name(slot.stamp) and is_name(slot.listing.set) }
  }

  var set_names = Spellings {}
  read_rows(text, catalog_columns).map(row => Slot {
    stamp: row.name("stamp"),
    perforation: row.demand(:perforation),
    watermark: row.demand(:watermark),
    is_optional: row.is_optional(),
    listing: Listing {
      line: row.line,
      set: set_names.first(row.name("set")),
      description: row.cell("description"),
      perforation: row.cell("perforation"),
      watermark: row.cell("watermark"),
    },
  })
}

pub fn read_offers(text: Str) -> List<Offer> {
  claim if succeeds {
    any read_rows(_, _) returned rows { result.size == rows.size }
  }

  claim if succeeds {
    every offer in result { is_name(offer.lot.stamp) and is_name(offer.dealer) }
  }

  var dealers = Spellings {}
  read_rows(text, offer_columns).map(row => Offer {
    dealer: dealers.first(row.name("dealer")),
    lot: row.lot(),
    price: row.price(),
    perforation: row.cell("perforation"),
    watermark: row.cell("watermark"),
  })
}

// Whether it can stand for a stamp, a set or a dealer, as a blank or a ditto mark can't.
spec fn is_name(text: Str) -> Bool { not text.is_empty() and not is_only_marks(text) }

// Names that differ only in case are one set or dealer, so all of its rows get the first one's
// name.
type Spellings { by_key: Map<Text, Text> = Map() }
  claim every _, name in @by_key { is_name(name) }

fn Spellings.first(edit self, name: Str) -> Text {
  proved require is_name(name)
  claim is_name(result)

  @by_key.get_or_insert(unicode.name_key(name), name)
}

type Row { line: Size, columns: [Text], cells: List<Text> }

fn Row.cell(self, column: Str) -> Str {
  @cells[@columns.find_where(name => name == column) else panic("only known columns are read")]
}

fn Row.mistake(self, take message: Text) -> Mistake { Mistake { line: @line, message } }

fn Row.required(self, column: Str) -> Str {
  cell = @cell(column)
  if cell.is_empty() { fail @mistake("the {column} is blank") }
  cell
}

fn Row.name(self, column: Str) -> Str {
  claim if succeeds { is_name(result) }

  cell = @required(column)
  if is_only_marks(cell) {
    fail @mistake("the {column} \"{cell}\" should be written out in full")
  }

  cell
}

fn Row.lot(self) -> Lot {
  claim if succeeds { is_name(result.stamp) }

  (perforation, perforation_words) = @finding(:perforation)
  (watermark, watermark_words) = @finding(:watermark)
  Lot {
    stamp: @name("stamp"),
    perforation,
    watermark,
    quantity: @quantity(),
    entry: Entry {
      line: @line,
      words: Cells { perforation: perforation_words, watermark: watermark_words },
    },
  }
}

fn Row.quantity(self) -> Size {
  cell = @required("quantity")
  if not cell.bytes.all(byte => byte.is_digit()) {
    fail @mistake("the quantity \"{cell}\" should be a whole number, 0 or more")
  }

  if cell.to_int() is some(number) and Size.of(number) is some(quantity) { return quantity }
  fail @mistake("the quantity {cell} is too large")
}

fn Row.price(self) -> Amount {
  cell = @required("price")
  money.read_amount(cell) else fail @mistake("the price \"{cell}\" should be {amount_form}")
}

// Also returns the cell, if it's compared as words.
fn Row.finding(self, feature: Feature) -> (Finding, Text?) {
  cell = @cell(feature.name)
  finding = notation.read_finding(feature, cell)
  words: Text? = if notation.is_words(feature, finding) { cell } else { none }
  (finding, words)
}

fn Row.demand(self, feature: Feature) -> Demand {
  cell = @cell(feature.name)
  notation.read_demand(feature, cell)
    else fail @mistake("the {feature.name} \"{cell}\" should be a variety, \"none\" or \"any\"")
}

fn Row.is_optional(self) -> Bool {
  cell = @cell("optional")
  match cell.lower_ascii() {
    "yes" => true
    "no" | "" => false
    else => fail @mistake("optional should be \"yes\", \"no\" or blank, and not \"{cell}\"")
  }
}

// Returns the rows below the headings, each with its cells tidied and in the order of `columns`.
fn read_rows(text: Str, columns: [Text]) -> List<Row> {
  claim if succeeds {
    any rows_to_end(_, _, _, _, _) returned rows { result.size == rows.size }
  }

  separator = find_separator(text, columns)
  var reader = csv.reader(text, separator)
  headings = next_cells(edit reader, separator) else List<Text>()
  positions = find_columns(headings.map(heading => heading.lower_ascii()), columns, reader.line)
  rows_to_end(edit reader, separator, headings, columns, positions)
}

fn rows_to_end(
  edit reader: csv.Reader,
  separator: csv.Separator,
  headings: [Text],
  columns: [Text],
  positions: [Size],
) -> List<Row> {
  from columns

  // It never stops short of the end, or goes on past a row that isn't valid CSV.
  claim if succeeds {
    last csv.Reader.next returned false and csv.Reader.next never failed
  }

  // No row is dropped or doubled: there's one for each call but the last, which finds the end.
  claim if succeeds { result.size == next_cells.calls.size - 1 }

  var rows = List<Row>()
  while next_cells(edit reader, separator) is some(cells) {
    invariant rows.size == next_cells.calls.size

    line = reader.line
    check_under_headings(cells, headings, line)
    rows.push(Row { line, columns, cells: positions.map(at => cells[at]) })
  }

  rows
}

// A cell with no heading wouldn't be read, and it could be what tells two stamps apart.
fn check_under_headings(cells: [Text], headings: [Text], line: Size) {
  claim succeeds
    == (cells.size == headings.size
      and every at, cell in cells { cell.is_empty() or not headings[at].is_empty() })

  if cells.size != headings.size {
    found = cells.size.with_noun("cell")
    fail Mistake { line, message: "this row has {found}, but there are {headings.size} headings" }
  }

  for at, cell in cells {
    if headings[at].is_empty() and not cell.is_empty() {
      problem = "\"{cell}\" is in column {at + 1}, which has no heading"
      fail Mistake { line, message: "{problem}; move it to a column that has one" }
    }
  }
}

const separators: List<csv.Separator> = [',', ';', '\t', '|']

// The headings decide. A guess from the rows can be misled by a blank or a wrong one, and then a
// good file is refused, or a mistake is blamed on the wrong line.
fn find_separator(text: Str, columns: [Text]) -> csv.Separator {
  var best: csv.Separator? = none, most = 0
  for separator in separators {
    headings = likely_headings(text, separator) catch _ { continue }
    known = headings.count(heading => columns.has(heading.lower_ascii()))
    if known > most { (best, most) = (separator, known) }
  }

  best else csv.guess_separator(text)
}

// Cuts the first row that isn't blank at every separator, even between quotes. A stray quote in the
// headings then can't hide the separator that shows it up.
fn likely_headings(text: Str, separator: csv.Separator) -> List<Text> {
  var reader = csv.reader(text, separator)
  while reader.next() {
    headings = reader.row.flat_map(cell => cell.split(separator).map(part => tidy(part)))
    if headings.any(heading => not heading.is_empty()) { return headings }
  }

  []
}

// Skips rows of blank cells, which is how a spreadsheet saves an empty row.
fn next_cells(edit reader: csv.Reader, separator: csv.Separator) -> List<Text>? {
  loop {
    has_row = reader.next() catch e { fail invalid_csv(e, reader.line) }
    if not has_row { return none }
    if reader.row.any(cell => may_be_several_rows(cell, separator)) {
      message = "a quote joins this row to the ones below; remove it, or put its cell on one line"
      fail Mistake { line: reader.line, message }
    }

    cells = reader.row.map(cell => tidy(cell))
    if cells.any(cell => not cell.is_empty()) { return cells }
  }
}

// A stray quote may only show where the next quote is, so the blame goes to the row's first line.
fn invalid_csv(error: csv.ParseError, line: Size) -> Mistake {
  detour = if error.line > line { "a quote runs on to line {error.line}, where " } else { "" }
  Mistake { line, message: "{detour}{error.kind.message()}" }
}

const line_breaks = ascii_set("\r\n")

// Two stray quotes, such as ditto marks, are valid CSV for one cell that holds the rows between
// them. Any such row has a separator, and a ditto mark that ends a line leaves a bare line break.
fn may_be_several_rows(cell: Str, separator: csv.Separator) -> Bool {
  if cell.find_in(line_breaks) is none { return false }
  inside = cell.trim_chars(" ")
  cell.has(separator) or (line_breaks.has(inside[0]) and line_breaks.has(inside[inside.size - 1]))
}

// Every column has to be there, and no other heading but notes. To overlook a "country" column, or
// a misspelled "watermark", would count a copy as something that it isn't.
fn find_columns(headings: [Text], columns: [Text], line: Size) -> List<Size> {
  for heading in headings {
    if heading.is_empty() or heading.starts_with("note") { continue }
    if not columns.has(heading) {
      fail bad_headings("unknown column \"{heading}\"", columns, line)
    }

    if headings.count(other => other == heading) > 1 {
      fail bad_headings("two \"{heading}\" columns", columns, line)
    }
  }

  columns.map(column => {
    headings.find(column) else fail bad_headings("no \"{column}\" column", columns, line)
  })
}

fn bad_headings(problem: Str, columns: [Text], line: Size) -> Mistake {
  Mistake { line, message: "{problem}; the headings should be {columns.join(", ")} and any notes" }
}
