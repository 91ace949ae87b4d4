const inventory_headings = "stamp,perforation,watermark,quantity\n"
const catalog_headings = "set,stamp,description,perforation,watermark,optional\n"
const offer_headings = "dealer,stamp,perforation,watermark,quantity,price\n"
const joined = "a quote joins this row to the ones below; remove it, or put its cell on one line"

fn inventory_mistake(text: Str) -> Text {
  _ = read_inventory(text) catch e { return "{e.line}: {e.message}" }
  "accepted"
}

fn catalog_mistake(text: Str) -> Text {
  _ = read_catalog(text) catch e { return "{e.line}: {e.message}" }
  "accepted"
}

fn offers_mistake(text: Str) -> Text {
  _ = read_offers(text) catch e { return "{e.line}: {e.message}" }
  "accepted"
}

test "each row of the inventory is a lot" {
  expect read_inventory("{inventory_headings}GB  12a , 14½,Star,3\nGB 12A,,?,0") == [
    Lot {
      stamp: "GB 12a",
      perforation: :identified("14.5"),
      watermark: :identified("star"),
      quantity: 3,
      entry: Entry { line: 2, words: Cells { watermark: "Star" } },
    },
    Lot {
      stamp: "GB 12A",
      perforation: :unidentified,
      watermark: :unidentified,
      quantity: 0,
      entry: Entry { line: 3 },
    },
  ]
}

test "each row of the catalog is a slot, which keeps the catalog's words" {
  expect read_catalog("{catalog_headings}\nReds,GB 8,\"1d, red\",14½,,Yes\n") == [
    Slot {
      stamp: "GB 8",
      perforation: :exactly("14.5"),
      watermark: :whichever,
      is_optional: true,
      listing: Listing { line: 3, set: "Reds", description: "1d, red", perforation: "14½" },
    },
  ]
}

test "a spreadsheet's file is read, with its columns in any order" {
  separator = each(",", ";", "\t")
  text = "\u{feff}Quantity|Notes|Watermark|Stamp|Perforation|\r\n|||||\r\n2|torn|Star|GB 8|14|\r\n"
  expect read_inventory(text.replace("|", separator))
    == read_inventory("{inventory_headings}\nGB 8,14,Star,2")
}

test "any column that begins with \"note\" is ignored" {
  expect inventory_mistake("Note,notes,Note on condition,{inventory_headings}") == "accepted"
}

test "set names that differ only in case are one set, in any alphabet" {
  slots = read_catalog("{catalog_headings}Été,1,,,,\nEte,2,,,,\néTÉ,3,,,,")
  expect slots.map(slot => slot.listing.set) == ["Été", "Ete", "Été"]
}

test "the separator is that of the headings, whatever the other rows hold" {
  headings = "stamp;perforation;watermark;quantity\n"
  expect inventory_mistake("  \n{headings}") == "accepted"
  expect inventory_mistake("{headings}GB 1 14 Star 1\nGB 2, mint;;;1\nGB 3, used;;;1")
    == "2: this row has 1 cell, but there are 4 headings"
  expect inventory_mistake("  \nstamp;perforation;watermark;qty")
    .starts_with("2: unknown column \"qty\"")
  expect inventory_mistake(headings.replace(";", "|")) == "accepted"
}

test "wrong headings are refused" {
  advice = "the headings should be stamp, perforation, watermark, quantity and any notes"
  expect inventory_mistake("") == "1: no \"stamp\" column; {advice}"
  expect inventory_mistake("stamp,perforation,quantity") == "1: no \"watermark\" column; {advice}"
  expect inventory_mistake("\ncountry,{inventory_headings}")
    == "2: unknown column \"country\"; {advice}"
  expect inventory_mistake("Stamp,{inventory_headings}") == "1: two \"stamp\" columns; {advice}"
  expect inventory_mistake(inventory_headings) == "accepted"
}

test "a mistake in the inventory is reported with its line" {
  start = "{inventory_headings}GB 1,,,1\n"
  expect inventory_mistake("{start},,,1") == "3: the stamp is blank"
  expect inventory_mistake("{start}GB 2,,,") == "3: the quantity is blank"
  expect inventory_mistake("{start}GB 2,,1") == "3: this row has 3 cells, but there are 4 headings"
  expect inventory_mistake("{start}GB 2,12,5,,1")
    == "3: this row has 5 cells, but there are 4 headings"
  expect inventory_mistake("{start}\"GB 2,,,1") == "3: a quote isn't closed"
  expect inventory_mistake("{start}GB 2,,,99999999999999999999")
    == "3: the quantity 99999999999999999999 is too large"

  quantity = each("-1", "1.5", "two")
  expect inventory_mistake("{start}GB 2,,,{quantity}")
    == "3: the quantity \"{quantity}\" should be a whole number, 0 or more"
}

test "a mistake in the catalog is reported with its line" {
  expect catalog_mistake("{catalog_headings},GB 1,,,,") == "2: the set is blank"
  expect catalog_mistake("{catalog_headings}A,,,,,") == "2: the stamp is blank"
  expect catalog_mistake("{catalog_headings}A,GB 1,,,?,")
    == "2: the watermark \"?\" should be a variety, \"none\" or \"any\""
  expect catalog_mistake("{catalog_headings}A,GB 1,,,,maybe")
    == "2: optional should be \"yes\", \"no\" or blank, and not \"maybe\""
}

test "a mistake in the offers is reported with its line" {
  start = "{offer_headings}Adams,GB 1,,,1,5\n"
  expect offers_mistake("{start} ,GB 2,,,1,5") == "3: the dealer is blank"
  expect offers_mistake("{start}Adams,,,,1,5") == "3: the stamp is blank"
  expect offers_mistake("{start}Adams,GB 2,,,,5") == "3: the quantity is blank"
  expect offers_mistake("{start}Adams,GB 2,,,0,") == "3: the price is blank"
  expect offers_mistake("{start}Adams,GB 2,,,1,12,50")
    == "3: this row has 7 cells, but there are 6 headings"
  expect offers_mistake("dealer,{inventory_headings}").starts_with("1: no \"price\" column")

  price = each("£5", "1,250", "-1")
  expect offers_mistake("{start}Adams,GB 2,,,1,\"{price}\"")
    == "3: the price \"{price}\" should be 1 to 9 digits and at most 2 decimals, such as 12 or 12.50"
}

test "dealers that differ only in case are one, spelled as they first appear" {
  offers = read_offers("{offer_headings}Émile,1,,,0,1\nEmile,2,,,1,1\néMILE,3,,,1,1")
  expect offers.map(offer => offer.dealer) == ["Émile", "Emile", "Émile"]
}

test "ditto marks that would make one cell of several rows are refused" {
  noted = "stamp,perforation,watermark,quantity,notes\n"
  expect inventory_mistake("{noted}GB 1,,,1,used\nGB 2,,,1,\"\nGB 3,,,1,\"\n") == "3: {joined}"
  expect catalog_mistake("{catalog_headings}A,GB 1,1d,,,\nA,GB 2,\",14,,\nA,GB 3,\",16,,\n")
    == "3: {joined}"
  expect inventory_mistake("{noted}GB 1,\",,1,\nGB 2,\",,1,\"two\nlines\"\n") == "2: {joined}"
  expect inventory_mistake("stamp,perforation,watermark,quantity,\"notes\nGB 1,,,1,2\"\n")
    == "1: {joined}"
}

test "ditto marks are refused with either line end, also if the second row lacks a cell" {
  lines: List<Text> = [
    "stamp,perforation,watermark,quantity,notes", "US 3,,,1,\"", "US 4,,1,\"", "",
  ]
  expect inventory_mistake(lines.join(each("\n", "\r\n"))) == "2: {joined}"
}

test "a space beside a ditto mark doesn't get it past" {
  noted = "stamp,perforation,watermark,quantity,notes\n"
  rows = each("US 3,,,1,\" \nUS 4,,1,\"\n", "US 3,,,1,\"\nUS 4,,1, \"\n")
  expect inventory_mistake("{noted}{rows}") == "2: {joined}"
}

test "a stray quote is blamed on its own row, and not on the next one that has a quote" {
  rows = "A,GB 1,\",,,\nA,GB 2,,,,\nA,GB 3,\"1d, red\",,,\n"
  expect catalog_mistake("{catalog_headings}{rows}")
    == "2: a quote runs on to line 4, where there's text after a cell's closing quote"
}

test "two rows are refused whichever of their cells are ditto marks" {
  cells: List<Text> = ["A", "GB 1", "1d", "14", "Star", "no"]
  for marks in 1..(1 << 12) {
    typed = List.filled_by(12, at => if (marks >> at) % 2 == 1 { "\"" } else { cells[at % 6][..] })
    rows = "{typed[..6].join(",")}\n{typed[6..].join(",")}\n"
    expect catalog_mistake("{catalog_headings}{rows}") != "accepted"
  }
}

test "a note or a description may have several lines, unless it has the file's separator" {
  noted = "stamp|perforation|watermark|quantity|\"notes\n(private)\"\n"
  inventory = "{noted}GB 1|||1|\"used, torn, thin, faded, cut\nLondon, 1990, £2\""
  expect read_inventory(inventory.replace("|", ";")).size == 1
  expect inventory_mistake(inventory.replace("|", ",")) == "3: {joined}"

  slot = "A|GB 1|\"1d, red, die II\nplates 1, 2, 3, 4\"|||"
  expect read_catalog("{catalog_headings.replace(",", "|")}{slot}").size == 1
  expect catalog_mistake("{catalog_headings}{slot.replace("|", ",")}") == "2: {joined}"
}

test "rows that end in a lone CR aren't swallowed either" {
  expect inventory_mistake("stamp,quantity,perforation,watermark,\"notes\rUS 4,1,,,\rUS 5,1,\",,")
    == "1: {joined}"
}

// A soft hyphen, a joiner of accents, a zero-width space, joiners, direction marks, a variation
// selector and a byte-order mark.
const invisible = "\u{ad}\u{34f}\u{200b}\u{200c}\u{200d}\u{2060}\u{200e}\u{200f}\u{202a}\u{202c}\u{2066}\u{fe0f}\u{feff}"

// Returns the text with an invisible character put in, for each character and each place.
fn look_alikes(text: Str) -> List<Text> {
  places = unicode.char_indices(text).map(((at, _)) => at) + [text.size]
  places.flat_map(at => invisible.chars.map(unseen => "{text[..at]}{unseen}{text[at..]}"))
}

test "files that look the same are read the same" {
  inventory = "{inventory_headings}Co\u{302}te 1, 12 1/2 x 14,Crown CA,12\n\nGB 2,?,,1\n"
  for text in look_alikes(inventory) { expect read_inventory(text) == read_inventory(inventory) }

  catalog = "{catalog_headings}Reds,GB 1,1d red,imperf,any,yes\nReds,GB 2,,,none,\n"
  for text in look_alikes(catalog) { expect read_catalog(text) == read_catalog(catalog) }
}

test "a damaged file is read or refused, without a panic" (position: u8, damage: Text) {
  text = "{catalog_headings}A,GB 1,\"1d, red\",14 x 13 1/2,Star,no\nB,GB 2,,,,yes\n"
  at = Int(position) % text.size
  _ = catalog_mistake("{text[..at]}{damage}{text[at + 1..]}")
}

// The tests below write a file from drawn rows, in a drawn layout, and so know what it should give.
table Separator | text: Str {
  comma         | ","
  semicolon     | ";"
  tab           | "\t"
  bar           | "|"
}

data Layout {
  separator: Separator,
  first_column: u8,
  has_crlf: Bool,
  has_byte_order_mark: Bool,
  quotes_every_cell: Bool,
  ends_last_line: Bool,
}

// What comes before a row.
type Gap = no_gap | empty_line | spaces | blank_cells

// Something that's typed in a cell, and what it's read as.
table Words | typed: Str | tidied: Str {
  plain     | "GB 1"     | "GB 1"
  padded    | " GB  2 "  | "GB 2"
  commas    | "a, b, c"  | "a, b, c"
  semicolon | "a; b"     | "a; b"
  tabbed    | "a\tb"     | "a b"
  quoted    | "a \"b\""  | "a \"b\""
  two_lines | "a\n\nb"   | "a b"
  hash      | "#3"       | "#3"
  heading   | "stamp"    | "stamp"
}

type Sheet { layout: Layout, width: Size, text: Text = "" }

fn Sheet.new(layout: Layout, gap: Gap, headings: [Text]) -> Sheet {
  var sheet = Sheet { layout, width: headings.size }
  if layout.has_byte_order_mark { sheet.text.add("\u{feff}") }
  _ = sheet.add_row(gap, headings)
  sheet
}

// Returns the line on which the row starts.
fn Sheet.add_row(edit self, gap: Gap, cells: [Text]) -> Size {
  separator = @layout.separator.text
  match gap {
    :no_gap => {}
    :empty_line => @text.add("\n")
    :spaces => @text.add("  \n")
    :blank_cells => @text.add("{separator.repeat(@width - 1)}\n")
  }

  line = @text.count("\n") + 1
  first = Int(@layout.first_column) % cells.size
  written = (cells[first..] + cells[..first]).map(cell => @quoted(cell))
  @text.add("{written.join(separator)}\n")
  line
}

fn Sheet.quoted(self, cell: Str) -> Text {
  needs_quotes = cell.contains(@layout.separator.text) or cell.has('"') or cell.has('\n')
  if needs_quotes or @layout.quotes_every_cell { "\"{cell.replace("\"", "\"\"")}\"" } else { cell }
}

fn Sheet.saved(self) -> Text {
  text = if @layout.ends_last_line { @text[..] } else { @text.trim_suffix("\n") }
  text.replace("\n", if @layout.has_crlf { "\r\n" } else { "\n" })
}

data InventoryRow {
  gap: Gap,
  stamp: Words,
  has_gauge: Bool,
  has_star: Bool,
  quantity: u8,
  note: Words,
}

fn InventoryRow.cells(self) -> List<Text> {
  [
    @stamp.typed,
    if @has_gauge { "12,5" } else { "" },
    if @has_star { "Star" } else { "?" },
    "{@quantity}",
    @note.typed,
  ]
}

fn InventoryRow.lot(self, line: Size) -> Lot {
  Lot {
    stamp: @stamp.tidied,
    perforation: if @has_gauge { :identified("12.5") } else { :unidentified },
    watermark: if @has_star { :identified("star") } else { :unidentified },
    quantity: @quantity,
    entry: Entry { line, words: if @has_star { Cells { watermark: "Star" } } else { Cells {} } },
  }
}

fn inventory_sheet(layout: Layout, gap: Gap) -> Sheet {
  Sheet(layout, gap, ["Stamp", "Perforation", "Watermark", "Quantity", "Notes"])
}

data CatalogRow {
  gap: Gap,
  set: Words,
  stamp: Words,
  description: Words,
  has_gauge: Bool,
  has_star: Bool,
  is_optional: Bool,
}

fn CatalogRow.cells(self) -> List<Text> {
  [
    @set.typed,
    @stamp.typed,
    @description.typed,
    if @has_gauge { "12,5" } else { "" },
    if @has_star { "Star" } else { "any" },
    if @is_optional { "yes" } else { "no" },
  ]
}

fn CatalogRow.slot(self, line: Size) -> Slot {
  Slot {
    stamp: @stamp.tidied,
    perforation: if @has_gauge { :exactly("12.5") } else { :whichever },
    watermark: if @has_star { :exactly("star") } else { :whichever },
    is_optional: @is_optional,
    listing: Listing {
      line,
      set: @set.tidied,
      description: @description.tidied,
      perforation: @cells()[3],
      watermark: @cells()[4],
    },
  }
}

fn catalog_sheet(layout: Layout, gap: Gap) -> Sheet {
  Sheet(layout, gap, ["Set", "Stamp", "Description", "Perforation", "Watermark", "Optional"])
}

test "every row of a drawn inventory is exactly one lot, which knows its line" (
  layout: Layout,
  gap: Gap,
  rows: List<InventoryRow>,
) {
  var sheet = inventory_sheet(layout, gap), lots = List<Lot>()
  written = rows + rows  // Identical rows each count.
  for row in written { lots.push(row.lot(sheet.add_row(row.gap, row.cells()))) }
  expect read_inventory(sheet.saved()) == lots
}

test "every row of a drawn catalog is exactly one slot, which knows its line" (
  layout: Layout,
  gap: Gap,
  rows: List<CatalogRow>,
) {
  var sheet = catalog_sheet(layout, gap), slots = List<Slot>()
  for row in rows + rows { slots.push(row.slot(sheet.add_row(row.gap, row.cells()))) }
  expect read_catalog(sheet.saved()) == slots
}

data OfferRow { dealer: Words, copies: InventoryRow, whole_price: u16 }

fn OfferRow.cells(self) -> List<Text> {
  [copy @dealer.typed] + @copies.cells() + [" {@whole_price},5"]
}

fn OfferRow.offer(self, line: Size) -> Offer {
  Offer {
    dealer: @dealer.tidied,
    lot: @copies.lot(line),
    price: money.Money(@whole_price) + 0.5,
    perforation: @copies.cells()[1],
    watermark: @copies.cells()[2],
  }
}

fn offers_sheet(layout: Layout, gap: Gap) -> Sheet {
  Sheet(layout, gap, ["Dealer", "Stamp", "Perforation", "Watermark", "Quantity", "Notes", "Price"])
}

test "every row of drawn offers is exactly one offer, with the lot that the inventory would have" (
  layout: Layout,
  gap: Gap,
  rows: List<OfferRow>,
) {
  var sheet = offers_sheet(layout, gap), offers = List<Offer>()
  for row in rows + rows {
    offers.push(row.offer(sheet.add_row(row.copies.gap, row.cells())))
  }

  expect read_offers(sheet.saved()) == offers
}

type Slip = lost_cell | extra_cell | blank_first_cell | bad_value | stray_quote | stray_cell

// Adds a row that has a slip in it, and returns its line. The cell at `strict` can't be "maybe".
fn Sheet.add_wrong_row(
  edit self,
  gap: Gap,
  take cells: List<Text>,
  slip: Slip,
  strict: Int,
) -> Size {
  match slip {
    :lost_cell => cells.truncate(cells.size - 1)
    :extra_cell => cells.push("1")
    :blank_first_cell => cells[0] = " "
    :bad_value => cells[strict] = "maybe"
    :stray_quote => {
      @text.add("GB 1\"")
      return @add_row(:no_gap, cells)
    }
    :stray_cell => return @add_stray_row(cells, each(0..cells.size), each(Stray.all))
  }

  @add_row(gap, cells)
}

test "a wrong row anywhere in a drawn inventory is refused, with its line" (
  layout: Layout,
  above: List<InventoryRow>,
  wrong: InventoryRow,
  below: List<InventoryRow>,
) {
  var sheet = inventory_sheet(layout, wrong.gap)
  for row in above { _ = sheet.add_row(row.gap, row.cells()) }
  line = sheet.add_wrong_row(wrong.gap, wrong.cells(), each(Slip.all), 3)
  for row in below { _ = sheet.add_row(row.gap, row.cells()) }
  expect inventory_mistake(sheet.saved()).cut(':').0 == "{line}"
}

test "a wrong row anywhere in a drawn catalog is refused, with its line" (
  layout: Layout,
  above: List<CatalogRow>,
  wrong: CatalogRow,
  below: List<CatalogRow>,
) {
  var sheet = catalog_sheet(layout, wrong.gap)
  for row in above { _ = sheet.add_row(row.gap, row.cells()) }
  line = sheet.add_wrong_row(wrong.gap, wrong.cells(), each(Slip.all), 5)
  for row in below { _ = sheet.add_row(row.gap, row.cells()) }
  expect catalog_mistake(sheet.saved()).cut(':').0 == "{line}"
}

test "a wrong row anywhere in drawn offers is refused, with its line" (
  layout: Layout,
  above: List<OfferRow>,
  wrong: OfferRow,
  below: List<OfferRow>,
) {
  var sheet = offers_sheet(layout, wrong.copies.gap)
  for row in above { _ = sheet.add_row(row.copies.gap, row.cells()) }
  line = sheet.add_wrong_row(wrong.copies.gap, wrong.cells(), each(Slip.all), 6)
  for row in below { _ = sheet.add_row(row.copies.gap, row.cells()) }
  expect offers_mistake(sheet.saved()).cut(':').0 == "{line}"
}

type File = inventory | catalog | offers

fn File.headings(self) -> List<Text> {
  match self {
    :inventory => inventory_columns + ["notes"]
    :catalog => catalog_columns + ["notes"]
    :offers => offer_columns + ["notes"]
  }
}

// A good row, which has this remark as its note and any description.
fn File.row(self, remark: Str) -> List<Text> {
  match self {
    :inventory => ["GB 1", "", "", "0", remark]
    :catalog => ["A", "GB 1", remark, "", "", "", remark]
    :offers => ["Adams", "GB 1", "", "", "0", "1", remark]
  }
}

fn File.mistake(self, text: Str) -> Text {
  match self {
    :inventory => inventory_mistake(text)
    :catalog => catalog_mistake(text)
    :offers => offers_mistake(text)
  }
}

table NameColumn | file: File | heading: Str | position: Int {
  owned_stamp    | :inventory | "stamp"      | 0
  set            | :catalog   | "set"        | 0
  listed_stamp   | :catalog   | "stamp"      | 1
  dealer         | :offers    | "dealer"     | 0
  offered_stamp  | :offers    | "stamp"      | 1
}

// Reads a file whose line 3 has this name in the column.
fn NameColumn.verdict(self, layout: Layout, name: Str, remark: Str) -> Text {
  var sheet = Sheet(layout, :no_gap, @file.headings()), row = @file.row(remark)
  _ = sheet.add_row(:no_gap, row)
  row[@position] = name
  _ = sheet.add_row(:no_gap, row)
  @file.mistake(sheet.saved())
}

test "marks may be a remark or part of a name, but never all of a name" (
  layout: Layout,
  first: u8,
  rest: List<u8>,
) {
  kinds = "\"'“”„»\u{2033}\u{3003}`´^-–—−_.,;…/\\|*#~=+?()".char_list()
  drawn = ([first] + rest).map(at => "{kinds[Int(at) % kinds.size]}")
  marks = drawn.join(each("", " "))
  column = each(NameColumn.all)
  expect column.verdict(layout, " {marks}\u{200b}", "")
    == "3: the {column.heading} \"{marks}\" should be written out in full"
  for word in ["ditto", "do", "1", "½", "桜", "★", "£"] {
    expect column.verdict(layout, word, marks) == "accepted"
    expect column.verdict(layout, "{marks}{word}{marks}", marks) == "accepted"
  }
}

// The heading of a column that's none of the file's own.
table Spare | heading: Str      | is_for_notes: Bool {
  blank     | ""                | false
  spaces    | "  "              | false
  unseen    | "\u{200b}"        | false
  notes     | "Notes"           | true
  condition | "note: condition" | true
}

// What such a column has in each of three rows.
data SpareColumn { kind: Spare, position: u8, cells: [Words?; 3] }
type SpareColumns = List<SpareColumn> where it.size <= 3

fn spliced(take cells: List<Text>, spares: [SpareColumn], row: Int?) -> List<Text> {
  for spare in spares {
    cell = if row is some(at) { spare.cells[at]?.typed else " " } else { spare.kind.heading }
    cells.insert(Int(spare.position) % (cells.size + 1), cell)
  }

  cells
}

test "only a notes column may hold something that isn't read" (
  layout: Layout,
  spares: SpareColumns,
  owned: [InventoryRow; 3],
  listed: [CatalogRow; 3],
) {
  is_catalog = each(false, true)
  headings = if is_catalog { catalog_columns } else { inventory_columns + ["notes"] }
  var sheet = Sheet(layout, :no_gap, spliced(headings, spares, none)), unread = List<Size>()
  for at in 0..3 {
    cells = if is_catalog { listed[at].cells() } else { owned[at].cells() }
    line = sheet.add_row(owned[at].gap, spliced(cells, spares, at))
    if spares.any(spare => not spare.kind.is_for_notes and spare.cells[at] is not none) {
      unread.push(line)
    }
  }

  text = sheet.saved()
  verdict = if is_catalog { catalog_mistake(text) } else { inventory_mistake(text) }
  match unread.first() {
    some(line) => expect verdict.cut(':').0 == "{line}" and verdict.contains("no heading")
    none => expect verdict == "accepted"
  }
}

// A cell that has a quote of its own, which a spreadsheet would have doubled.
table Stray | typed: Str {
  ditto     | "\""
  opening   | "\"wide margins"
  closing   | "block 2\""
}

// Adds a row that has one in the given column, and returns its line.
fn Sheet.add_stray_row(edit self, take cells: List<Text>, column: Int, stray: Stray) -> Size {
  cells[column] = "STRAY"
  line = @add_row(:no_gap, cells)
  @text = @text.replace(@quoted("STRAY"), stray.typed)
  line
}

// Returns the sheet with the rows added, for each way to put a stray quote in the first and the
// last.
fn Sheet.with_strays(
  self,
  first: List<Text>,
  between: List<Text>?,
  last: List<Text>,
) -> List<Text> {
  var files = List<Text>()
  for first_column in 0..@width {
    for last_column in 0..@width {
      for first_stray in Stray.all {
        for last_stray in Stray.all {
          var sheet = copy self
          _ = sheet.add_stray_row(first, first_column, first_stray)
          if between is some(cells) { _ = sheet.add_row(:empty_line, cells) }
          _ = sheet.add_stray_row(last, last_column, last_stray)
          files.push(sheet.saved())
        }
      }
    }
  }

  files
}

test "stray quotes in two rows of a drawn inventory never hide a row" (
  layout: Layout,
  first: InventoryRow,
  between: InventoryRow?,
  last: InventoryRow,
) {
  sheet = inventory_sheet(layout, first.gap)
  for file in sheet.with_strays(first.cells(), between?.cells(), last.cells()) {
    expect inventory_mistake(file) != "accepted"
  }
}

test "stray quotes in two rows of a drawn catalog never hide a row" (
  layout: Layout,
  first: CatalogRow,
  between: CatalogRow?,
  last: CatalogRow,
) {
  sheet = catalog_sheet(layout, first.gap)
  for file in sheet.with_strays(first.cells(), between?.cells(), last.cells()) {
    expect catalog_mistake(file) != "accepted"
  }
}

test "stray quotes in two rows of drawn offers never hide a row" (
  layout: Layout,
  first: OfferRow,
  between: OfferRow?,
  last: OfferRow,
) {
  sheet = offers_sheet(layout, first.copies.gap)
  for file in sheet.with_strays(first.cells(), between?.cells(), last.cells()) {
    expect offers_mistake(file) != "accepted"
  }
}

// Returns the files of two rows that each have one ditto mark, at any place, and otherwise just
// ones. Either row may have a cell too few or too many.
fn Sheet.with_dittos(self, first_ditto: Str, last_ditto: Str) -> List<Text> {
  var files = List<Text>()
  for first in @ditto_rows(first_ditto) {
    for last in @ditto_rows(last_ditto) {
      files.push(Sheet { ..self, text: "{@text}{first}{last}" }.saved())
    }
  }

  files
}

fn Sheet.ditto_rows(self, ditto: Str) -> List<Text> {
  var rows = List<Text>()
  for width in @width - 1..=@width + 1 {
    for column in 0..width {
      cells = List.filled_by(width, at => if at == column { ditto } else { "1" })
      rows.push("{cells.join(@layout.separator.text)}\n")
    }
  }

  rows
}

test "ditto marks in two rows never hide a row, even if the rows have the wrong number of cells" {
  layout = Layout {
    separator: each(Separator.all),
    first_column: each(0, 4),
    has_crlf: each(false, true),
    has_byte_order_mark: false,
    quotes_every_cell: false,
    ends_last_line: each(false, true),
  }

  dittos: List<Text> = ["\"", "\"  ", " \""]
  (first, last) = (each(dittos), each(dittos))
  for file in inventory_sheet(layout, :no_gap).with_dittos(first, last) {
    expect inventory_mistake(file) != "accepted"
  }

  for file in catalog_sheet(layout, :no_gap).with_dittos(first, last) {
    expect catalog_mistake(file) != "accepted"
  }
}

fn Separator.layout(self, has_crlf: Bool = false) -> Layout {
  Layout {
    separator: self,
    first_column: 0,
    has_crlf,
    has_byte_order_mark: false,
    quotes_every_cell: false,
    ends_last_line: true,
  }
}

// Returns the ways to type these cells with a stray quote in one of them, and perhaps a cell too
// few or too many. The quote is a ditto mark, or is added to the cell by `spoil`.
fn Separator.stray_lines(self, cells: List<Text>, spoil: fn(Str) -> Text) -> List<Text> {
  var lines = List<Text>()
  for typed in [copy cells[1..], cells, cells + [""]] {
    for at, cell in typed {
      for stray in ["\"", spoil(cell)] {
        lines.push("{(typed[..at] + [stray] + typed[at + 1..]).join(@text)}\n")
      }
    }
  }

  lines
}

test "a whole row between stray quotes is never swallowed, whatever their own lines hold" {
  (file, separator) = (each(File.all), each(Separator.all))
  layout = separator.layout(has_crlf: each(false, true))
  row = file.row("mint")
  (start, first, line) = if each(false, true) {
    (Sheet(layout, :no_gap, file.headings()), row, 2)
  } else {
    (Sheet { layout, width: row.size }, file.headings(), 1)
  }

  for opening in separator.stray_lines(first, cell => "\"{cell}") {
    for closing in separator.stray_lines(row, cell => "{cell}\"") {
      text = "{start.text}{opening}{row.join(separator.text)}\n{closing}"
      expect file.mistake(Sheet { ..start, text }.saved()) == "{line}: {joined}"
    }
  }
}

test "just the cells of several lines that have the separator, or a break at both ends, are refused" {
  separator = each(Separator.all)
  pieces: List<Text> = ["", "note", " ", "\n", "\r", ",", ";", "\t", "|"]
  pairs = pieces.flat_map(first => pieces.map(second => first + second))
  for cell in pairs.flat_map(first => pairs.map(second => first + second)) {
    lines = cell.replace("\r", "\n").split('\n').list()
    has_bare_ends = [lines[0], lines[lines.size - 1]].all(line => line.replace(" ", "") == "")
    is_refused = lines.size > 1 and (cell.contains(separator.text) or has_bare_ends)

    headings = inventory_columns.join(separator.text) + separator.text
    row = "GB 1,,,1,".replace(",", separator.text)
    expect inventory_mistake("{headings}notes\n{row}\"{cell}\"\n{row}")
      == if is_refused { "2: {joined}" } else { "accepted" }

    // The same goes for a heading, and for a row that has nothing else.
    expect (inventory_mistake("{headings}\"{cell}\"\n") == "1: {joined}") == is_refused
    expect (inventory_mistake("{headings}\n\"{cell}\"\n") == "2: {joined}") == is_refused
  }
}
