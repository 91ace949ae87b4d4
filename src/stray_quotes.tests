// Two stray quotes, such as ditto marks, are valid CSV for one cell that holds all that's between
// them. These tests check that no row is lost that way, and that honest cells are still read.
import ./sample_files {
  DrawnRow, File, Layout, NotesColumn, Separator, Sheet, Stray, basic_strays, catalog_headings,
  verdict,
}
import ./sheets { read_catalog, read_inventory }

const joined = "a quote joins this row to the ones below; remove it, or put its cell on one line"

// ---- Examples

test "ditto marks that would make one cell of several rows are refused" {
  noted = "stamp,perforation,watermark,quantity,notes\n"
  expect verdict(:inventory, "{noted}GB 1,,,1,used\nGB 2,,,1,\"\nGB 3,,,1,\"\n") == "3: {joined}"
  expect verdict(:catalog, "{catalog_headings}A,GB 1,1d,,,\nA,GB 2,\",14,,\nA,GB 3,\",16,,\n")
    == "3: {joined}"
  expect verdict(:inventory, "{noted}GB 1,\",,1,\nGB 2,\",,1,\"two\nlines\"\n") == "2: {joined}"
  expect verdict(:inventory, "stamp,perforation,watermark,quantity,\"notes\nGB 1,,,1,2\"\n")
    == "1: {joined}"
}

test "ditto marks are refused with either line end, also if the second row lacks a cell" {
  lines: List<Text> = [
    "stamp,perforation,watermark,quantity,notes", "US 3,,,1,\"", "US 4,,1,\"", "",
  ]
  expect verdict(:inventory, lines.join(each("\n", "\r\n"))) == "2: {joined}"
}

test "a space beside a ditto mark doesn't get it past" {
  noted = "stamp,perforation,watermark,quantity,notes\n"
  rows = each("US 3,,,1,\" \nUS 4,,1,\"\n", "US 3,,,1,\"\nUS 4,,1, \"\n")
  expect verdict(:inventory, "{noted}{rows}") == "2: {joined}"
}

test "a stray quote is blamed on its own row, and not on the next one that has a quote" {
  rows = "A,GB 1,\",,,\nA,GB 2,,,,\nA,GB 3,\"1d, red\",,,\n"
  expect verdict(:catalog, "{catalog_headings}{rows}")
    == "2: a quote runs on to line 4, where there's text after a cell's closing quote"
}

test "rows that end in a lone CR aren't swallowed either" {
  expect verdict(:inventory, "stamp,quantity,perforation,watermark,\"notes\rUS 4,1,,,\rUS 5,1,\",,")
    == "1: {joined}"
}

// ---- Stray quotes in every place
//
// Each of these tests adds one thing:
// - The first has drawn layouts and cells, which may have proper quotes of their own.
// - The second has spaces beside the quotes, in rows that may have the wrong number of cells.
// - The third may begin in the headings, and checks the message and its line.
// - The fourth has several stray quotes in one row.

// Returns every way to type one of these rows with one of these strays in one of its cells.
fn Sheet.stray_rows(self, rows: [List<Text>], strays: [Stray]) -> List<Text> {
  var typed = List<Text>()
  for cells in rows {
    for at in 0..cells.size {
      for stray in strays { typed.push(@typed_with_stray(cells, at, stray)) }
    }
  }

  typed
}

// Returns the row as it is, with a cell too few, and with a cell too many.
fn near_widths(cells: List<Text>, extra: Text) -> List<List<Text>> {
  [cells, cells[1..], cells + [extra]]
}

test "stray quotes in two rows never hide a row, whatever the layout and the other cells" (
  layouts: [Layout; 3],
  first: DrawnRow,
  between: DrawnRow?,
  last: DrawnRow,
) {
  sheet = Sheet(each(File.all), each(layouts), first.gap)
  middle = if between is some(row) { "\n{sheet.typed(sheet.cells(row))}" } else { "" }
  closings = sheet.stray_rows([sheet.cells(last)], basic_strays)
  for opening in sheet.stray_rows([sheet.cells(first)], basic_strays) {
    for closing in closings {
      expect verdict(sheet.file, sheet.saved("{opening}{middle}{closing}")) != "accepted"
    }
  }
}

test "ditto marks in adjacent rows never hide one, even with spaces or the wrong number of cells" {
  layout = Layout {
    separator: each(Separator.all),
    notes: each(NotesColumn.absent, :last),
    first_column: each(0, 4),
    has_capital_headings: true,
    has_crlf: each(false, true),
    ends_last_line: each(false, true),
  }

  sheet = Sheet(each(File.all), layout)
  rows = near_widths(sheet.columns.map(_ => "1"), extra: "1")
  dittos: List<Stray> = [:ditto, :ditto_then_spaces, :space_then_ditto]
  closings = sheet.stray_rows(rows, [each(dittos)])
  for opening in sheet.stray_rows(rows, [each(dittos)]) {
    for closing in closings {
      expect verdict(sheet.file, sheet.saved("{opening}{closing}")) != "accepted"
    }
  }
}

test "a whole row between stray quotes is reported at the first, even if that's in the headings" {
  layout = Layout { separator: each(Separator.all), has_crlf: each(false, true) }
  var sheet = Sheet(each(File.all), layout)
  row = sheet.plain_cells("mint")
  (first, line) = each((row, 2), (sheet.columns, 1))
  if line == 1 { sheet.text.clear() }  // The headings are typed below, with the stray.

  closings = sheet.stray_rows(near_widths(row, extra: ""), [:ditto, :after_cell])
  for opening in sheet.stray_rows(near_widths(first, extra: ""), [:ditto, :before_cell]) {
    for closing in closings {
      text = sheet.saved("{opening}{sheet.typed(row)}{closing}")
      expect verdict(sheet.file, text) == "{line}: {joined}"
    }
  }
}

test "two rows are refused whichever of their cells are ditto marks" {
  cells: List<Text> = ["A", "GB 1", "1d", "14", "Star", "no"]
  for marks in 1..(1 << 12) {
    typed = List.filled_by(12, at => if (marks >> at) % 2 == 1 { "\"" } else { cells[at % 6][..] })
    rows = "{typed[..6].join(",")}\n{typed[6..].join(",")}\n"
    expect verdict(:catalog, "{catalog_headings}{rows}") != "accepted"
  }
}

// ---- Cells that really have several lines

test "a note or a description may have several lines, unless it has the file's separator" {
  noted = "stamp|perforation|watermark|quantity|\"notes\n(private)\"\n"
  inventory = "{noted}GB 1|||1|\"used, torn, thin, faded, cut\nLondon, 1990, £2\""
  expect read_inventory(inventory.replace("|", ";")).size == 1
  expect verdict(:inventory, inventory.replace("|", ",")) == "3: {joined}"

  slot = "A|GB 1|\"1d, red, die II\nplates 1, 2, 3, 4\"|||"
  expect read_catalog("{catalog_headings.replace(",", "|")}{slot}").size == 1
  expect verdict(:catalog, "{catalog_headings}{slot.replace("|", ",")}") == "2: {joined}"
}

test "just the cells of several lines that have the separator, or a break at both ends, are refused" {
  separator = each(Separator.all)
  pieces: List<Text> = ["", "note", " ", "\n", "\r", ",", ";", "\t", "|"]
  pairs = pieces.flat_map(first => pieces.map(second => first + second))
  for cell in pairs.flat_map(first => pairs.map(second => first + second)) {
    lines = cell.replace("\r", "\n").split('\n').list()
    has_bare_ends = [lines[0], lines[lines.size - 1]].all(line => line.replace(" ", "") == "")
    is_refused = lines.size > 1 and (cell.contains(separator.text) or has_bare_ends)

    headings = File.inventory.columns(:absent).join(separator.text) + separator.text
    row = "GB 1,,,1,".replace(",", separator.text)
    expect verdict(:inventory, "{headings}notes\n{row}\"{cell}\"\n{row}")
      == if is_refused { "2: {joined}" } else { "accepted" }

    // The same goes for a heading, and for a row that has nothing else.
    expect (verdict(:inventory, "{headings}\"{cell}\"\n") == "1: {joined}") == is_refused
    expect (verdict(:inventory, "{headings}\n\"{cell}\"\n") == "2: {joined}") == is_refused
  }
}
