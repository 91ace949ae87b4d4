// Writes an inventory, a catalog or offers for a test, in any layout, and says if they're accepted.
import ./sheets

pub const inventory_headings = "stamp,perforation,watermark,quantity\n"
pub const catalog_headings = "set,stamp,description,perforation,watermark,optional\n"
pub const offer_headings = "dealer,stamp,perforation,watermark,quantity,price\n"

pub table File | headings: Str {
  inventory    | inventory_headings
  catalog      | catalog_headings
  offers       | offer_headings
}

// Returns "accepted", or the line of the mistake and its message.
pub fn verdict(file: File, text: Str) -> Text {
  {
    match file {
      :inventory => _ = sheets.read_inventory(text)
      :catalog => _ = sheets.read_catalog(text)
      :offers => _ = sheets.read_offers(text)
    }
  } catch e {
    return "{e.line}: {e.message}"
  }

  "accepted"
}

pub table Separator | text: Str {
  comma             | ","
  semicolon         | ";"
  tab               | "\t"
  bar               | "|"
}

pub type NotesColumn = absent | next_to_last | last

pub data Layout {
  separator: Separator,
  notes: NotesColumn = :last,
  first_column: u8 = 0,  // The columns before this one are moved to the end.
  has_capital_headings: Bool = false,
  has_crlf: Bool = false,
  has_byte_order_mark: Bool = false,
  quotes_every_cell: Bool = false,
  ends_last_line: Bool = true,
}

pub fn File.columns(self, notes: NotesColumn) -> List<Text> {
  var columns = @headings.trim().split(',').map(column => copy column)
  match notes {
    :absent => {}
    :next_to_last => columns.insert(columns.size - 1, "notes")
    :last => columns.push("notes")
  }

  columns
}

// What comes before a row.
pub type Gap = no_gap | empty_line | spaces | blank_cells

// A file that's being written. Each row's cells are given in the order of `columns`.
pub data Sheet { file: File, layout: Layout, columns: List<Text>, text: Text = "" }

// Starts a file with its headings.
pub fn Sheet.new(file: File, layout: Layout, gap: Gap = :no_gap) -> Sheet {
  Sheet.with_columns(file, layout, gap, file.columns(layout.notes))
}

pub fn Sheet.with_columns(file: File, layout: Layout, gap: Gap, columns: List<Text>) -> Sheet {
  var sheet = Sheet { file, layout, columns }
  if layout.has_byte_order_mark { sheet.text.add("\u{feff}") }
  _ = sheet.add_row(
    gap,
    if layout.has_capital_headings { columns.map(capitalized) } else { columns },
  )
  sheet
}

fn capitalized(heading: Str) -> Text {
  first = heading.first_bytes(1)
  "{first.upper_ascii()}{heading[first.size..]}"
}

// Returns the line on which the row starts.
pub fn Sheet.add_row(edit self, gap: Gap, cells: [Text]) -> Size { @add_typed(gap, @typed(cells)) }

// The same, for a row that's already typed.
pub fn Sheet.add_typed(edit self, gap: Gap, row: Str) -> Size {
  match gap {
    :no_gap => {}
    :empty_line => @text.add("\n")
    :spaces => @text.add("  \n")
    :blank_cells => @text.add("{@layout.separator.text.repeat(@columns.size - 1)}\n")
  }

  line = @text.count("\n") + 1
  @text.add(row)
  line
}

// Returns the row as CSV, with its line break.
pub fn Sheet.typed(self, cells: [Text]) -> Text {
  first = Int(@layout.first_column) % cells.size
  written = (cells[first..] + cells[..first]).map(cell => @quoted(cell))
  "{written.join(@layout.separator.text)}\n"
}

pub fn Sheet.quoted(self, cell: Str) -> Text {
  needs_quotes = cell.contains(@layout.separator.text) or cell.has('"') or cell.has('\n')
  if needs_quotes or @layout.quotes_every_cell { "\"{cell.replace("\"", "\"\"")}\"" } else { cell }
}

// Returns the file's text, with any further rows that are already typed.
pub fn Sheet.saved(self, more: Str = "") -> Text {
  whole = "{@text}{more}"
  text = if @layout.ends_last_line { whole[..] } else { whole.trim_suffix("\n") }
  text.replace("\n", if @layout.has_crlf { "\r\n" } else { "\n" })
}

// Returns the cells with another one in this column.
pub fn Sheet.with_cell(self, take cells: List<Text>, column: Str, cell: Str) -> List<Text> {
  cells[@columns.find_where(name => name == column) else panic("the file has the column")] = cell
  cells
}

// A good row, which has this remark as any note and any description.
pub fn Sheet.plain_cells(self, remark: Str) -> List<Text> {
  @columns.map(column => match column {
    "set" => "A"
    "dealer" => "Adams"
    "stamp" => "GB 1"
    "quantity" => "0"
    "price" => "1"
    "description" | "notes" => copy remark
    else => ""
  })
}

// Something that's typed in a cell, and what it's read as.
pub table Words | typed: Str | tidied: Str {
  plain         | "GB 1"     | "GB 1"
  padded        | " GB  2 "  | "GB 2"
  commas        | "a, b, c"  | "a, b, c"
  semicolon     | "a; b"     | "a; b"
  tabbed        | "a\tb"     | "a b"
  quoted        | "a \"b\""  | "a \"b\""
  two_lines     | "a\n\nb"   | "a b"
  hash          | "#3"       | "#3"
  heading       | "stamp"    | "stamp"
}

// A good row of any of the three files, each of which uses the fields that it has columns for.
pub data DrawnRow {
  gap: Gap,
  set_or_dealer: Words,
  stamp: Words,
  description: Words,
  has_gauge: Bool,
  has_star: Bool,
  is_optional: Bool,
  quantity: u8,
  whole_price: u16,
  note: Words,
}

pub fn DrawnRow.cell(self, file: File, column: Str) -> Text {
  match column {
    "set" | "dealer" => @set_or_dealer.typed
    "stamp" => @stamp.typed
    "description" => @description.typed
    "perforation" => if @has_gauge { "12,5" } else { "" }
    "watermark" => if @has_star { "Star" } else if file is :catalog { "any" } else { "?" }
    "optional" => if @is_optional { "yes" } else { "no" }
    "quantity" => "{@quantity}"
    "price" => " {@whole_price},5"
    "notes" => @note.typed
    else => panic("no file has this column")
  }
}

pub fn Sheet.cells(self, row: DrawnRow) -> List<Text> {
  @columns.map(column => row.cell(@file, column))
}

pub fn Sheet.add(edit self, row: DrawnRow) -> Size { @add_row(row.gap, @cells(row)) }

// A cell that has a quote of its own, which a spreadsheet would have doubled. CELL stands for what
// the cell would have held.
pub table Stray     | typed: Str {
  ditto             | "\""
  ditto_then_spaces | "\"  "
  space_then_ditto  | " \""
  opening           | "\"wide margins"
  closing           | "block 2\""
  before_cell       | "\"CELL"
  after_cell        | "CELL\""
}

// A quote at the start of a cell, one at the end, and one that's both.
pub const basic_strays: List<Stray> = [:opening, :closing, :ditto]

// Types a row that has a stray quote in the cell at this position.
pub fn Sheet.typed_with_stray(self, take cells: List<Text>, at: Int, stray: Stray) -> Text {
  spoiled = stray.typed.replace("CELL", cells[at])
  cells[at] = "STRAY"
  @typed(cells).replace(@quoted("STRAY"), spoiled)
}
