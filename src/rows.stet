// Cuts a CSV file into the rows below its headings. What a cell means is up to sheets.stet.
import csv
import ./cell_text { tidy }

pub data Mistake { line: Size, message: Text }

// Its cells are tidied, and in the order of `columns`.
pub type Row { pub readonly line: Size, columns: [Text], cells: List<Text> }

pub fn Row.cell(self, column: Str) -> Str {
  @cells[@columns.find_where(name => name == column) else panic("only known columns are read")]
}

pub fn Row.mistake(self, take message: Text) -> Mistake { Mistake { line: @line, message } }

// Returns the rows of a file that has to have these columns.
pub fn read_rows(text: Str, columns: [Text]) -> List<Row> {
  claim if succeeds {
    any Cursor.rows_to_end(_, _, _) returned rows { result.size == rows.size }
  }

  separator = find_separator(text, columns)
  var cursor = Cursor { reader: csv.reader(text, separator), separator }
  written = cursor.next_cells() else List<Text>()
  headings = Headings(written, columns, cursor.reader.line)
  cursor.rows_to_end(headings, columns)
}

// A place in a file, which moves down it a row at a time.
type Cursor { reader: csv.Reader, separator: csv.Separator }

fn Cursor.rows_to_end(edit self, headings: Headings, columns: [Text]) -> List<Row> {
  from columns

  // It never stops short of the end, or goes on past a row that isn't valid CSV.
  claim if succeeds {
    last csv.Reader.next returned false and csv.Reader.next never failed
  }

  // No row is dropped or doubled: there's one for each call but the last, which finds the end.
  claim if succeeds { result.size == Cursor.next_cells.calls.size - 1 }

  var rows = List<Row>()
  while @next_cells() is some(cells) {
    invariant rows.size == Cursor.next_cells.calls.size

    line = @reader.line
    rows.push(Row { line, columns, cells: headings.pick(cells, line) })
  }

  rows
}

// Skips rows of blank cells, which is how a spreadsheet saves an empty row.
fn Cursor.next_cells(edit self) -> List<Text>? {
  loop {
    has_row = @reader.next() catch e { fail invalid_csv(e, @reader.line) }
    if not has_row { return none }
    if @reader.row.any(cell => may_be_several_rows(cell, @separator)) {
      message = "a quote joins this row to the ones below; remove it, or put its cell on one line"
      fail Mistake { line: @reader.line, message }
    }

    cells = @reader.row.map(cell => tidy(cell))
    if cells.any(cell => not cell.is_empty()) { return cells }
  }
}

// A stray quote may only show where the next quote is, so the blame goes to the row's first line.
fn invalid_csv(error: csv.ParseError, line: Size) -> Mistake {
  detour = if error.line > line { "a quote runs on to line {error.line}, where " } else { "" }
  Mistake { line, message: "{detour}{error.kind.message()}" }
}

const line_breaks = ascii_set("\r\n")

// Two stray quotes, such as ditto marks, are valid CSV for one cell that holds the rows between
// them. Any such row has a separator, and a ditto mark that ends a line leaves a bare line break.
fn may_be_several_rows(cell: Str, separator: csv.Separator) -> Bool {
  if cell.find_in(line_breaks) is none { return false }
  inside = cell.trim_chars(" ")
  cell.has(separator) or (line_breaks.has(inside[0]) and line_breaks.has(inside[inside.size - 1]))
}

// A file's first row, and where it has each of the columns that are read.
type Headings { written: List<Text>, positions: List<Size> }

// Every column has to be there, and no other heading but notes. To overlook a "country" column, or
// a misspelled "watermark", would count a copy as something that it isn't.
fn Headings.new(take written: List<Text>, columns: [Text], line: Size) -> Headings {
  names = written.map(heading => heading.lower_ascii())
  for name in names {
    if name.is_empty() or name.starts_with("note") { continue }
    if not columns.has(name) {
      fail bad_headings("unknown column \"{name}\"", columns, line)
    }

    if names.count(other => other == name) > 1 {
      fail bad_headings("two \"{name}\" columns", columns, line)
    }
  }

  positions: List<Size> = columns.map(column => {
    names.find(column) else fail bad_headings("no \"{column}\" column", columns, line)
  })

  Headings { written, positions }
}

fn bad_headings(problem: Str, columns: [Text], line: Size) -> Mistake {
  Mistake { line, message: "{problem}; the headings should be {columns.join(", ")} and any notes" }
}

// Returns those of a row's cells that are read, in the order of the columns. A cell with no heading
// is refused, since it could be what tells two stamps apart.
fn Headings.pick(self, cells: [Text], line: Size) -> List<Text> {
  claim succeeds
    == (cells.size == @written.size
      and every at, cell in cells { cell.is_empty() or not @written[at].is_empty() })

  if cells.size != @written.size {
    found = cells.size.with_noun("cell")
    fail Mistake { line, message: "this row has {found}, but there are {@written.size} headings" }
  }

  for at, cell in cells {
    if @written[at].is_empty() and not cell.is_empty() {
      problem = "\"{cell}\" is in column {at + 1}, which has no heading"
      fail Mistake { line, message: "{problem}; move it to a column that has one" }
    }
  }

  @positions.map(at => cells[at])
}

const separators: List<csv.Separator> = [',', ';', '\t', '|']

// The headings decide. A guess from the rows can be misled by a blank or a wrong one, and then a
// good file is refused, or a mistake is blamed on the wrong line.
fn find_separator(text: Str, columns: [Text]) -> csv.Separator {
  var best: csv.Separator? = none, most = 0
  for separator in separators {
    headings = likely_headings(text, separator) catch _ { continue }
    known = headings.count(heading => columns.has(heading.lower_ascii()))
    if known > most { (best, most) = (separator, known) }
  }

  best else csv.guess_separator(text)
}

// Cuts the first row that isn't blank at every separator, even between quotes. A stray quote in the
// headings then can't hide the separator that shows it up.
fn likely_headings(text: Str, separator: csv.Separator) -> List<Text> {
  var reader = csv.reader(text, separator)
  while reader.next() {
    headings = reader.row.flat_map(cell => cell.split(separator).map(part => tidy(part)))
    if headings.any(heading => not heading.is_empty()) { return headings }
  }

  []
}
