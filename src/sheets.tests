import ./sample_files {
  DrawnRow, File, Gap, Layout, Sheet, Words, basic_strays, catalog_headings, inventory_headings,
  offer_headings, verdict,
}

test "each row of the inventory is a lot" {
  expect read_inventory("{inventory_headings}GB  12a , 14½,Star,3\nGB 12A,,?,0") == [
    Lot {
      stamp: "GB 12a",
      perforation: :identified("14.5"),
      watermark: :identified("star"),
      quantity: 3,
      entry: Entry { line: 2, spelling: Spelling { perforation: "14½", watermark: "Star" } },
    },
    Lot {
      stamp: "GB 12A",
      perforation: :unidentified,
      watermark: :unidentified,
      quantity: 0,
      entry: Entry { line: 3, spelling: Spelling { watermark: "?" } },
    },
  ]
}

test "each row of the catalog is a slot, which keeps the catalog's words" {
  expect read_catalog("{catalog_headings}\nReds,GB 8,\"1d, red\",14½,,Yes\n") == [
    Slot {
      stamp: "GB 8",
      perforation: :exactly("14.5"),
      watermark: :whichever,
      is_optional: true,
      listing: Listing {
        line: 3,
        set: "Reds",
        description: "1d, red",
        spelling: Spelling { perforation: "14½" },
      },
    },
  ]
}

test "a spreadsheet's file is read, with its columns in any order" {
  separator = each(",", ";", "\t")
  text = "\u{feff}Quantity|Notes|Watermark|Stamp|Perforation|\r\n|||||\r\n2|torn|Star|GB 8|14|\r\n"
  expect read_inventory(text.replace("|", separator))
    == read_inventory("{inventory_headings}\nGB 8,14,Star,2")
}

test "any column that begins with \"note\" is ignored" {
  expect verdict(:inventory, "Note,notes,Note on condition,{inventory_headings}") == "accepted"
}

test "set names that differ only in case are one set, in any alphabet" {
  slots = read_catalog("{catalog_headings}Été,1,,,,\nEte,2,,,,\néTÉ,3,,,,")
  expect slots.map(slot => slot.listing.set) == ["Été", "Ete", "Été"]
}

test "the separator is that of the headings, whatever the other rows hold" {
  headings = "stamp;perforation;watermark;quantity\n"
  expect verdict(:inventory, "  \n{headings}") == "accepted"
  expect verdict(:inventory, "{headings}GB 1 14 Star 1\nGB 2, mint;;;1\nGB 3, used;;;1")
    == "2: this row has 1 cell, but there are 4 headings"
  expect verdict(:inventory, "  \nstamp;perforation;watermark;qty")
    .starts_with("2: unknown column \"qty\"")
  expect verdict(:inventory, headings.replace(";", "|")) == "accepted"
}

test "wrong headings are refused" {
  advice = "the headings should be stamp, perforation, watermark, quantity and any notes"
  expect verdict(:inventory, "") == "1: no \"stamp\" column; {advice}"
  expect verdict(:inventory, "stamp,perforation,quantity") == "1: no \"watermark\" column; {advice}"
  expect verdict(:inventory, "\ncountry,{inventory_headings}")
    == "2: unknown column \"country\"; {advice}"
  expect verdict(:inventory, "Stamp,{inventory_headings}") == "1: two \"stamp\" columns; {advice}"
  expect verdict(:inventory, inventory_headings) == "accepted"
}

test "a mistake in the inventory is reported with its line" {
  start = "{inventory_headings}GB 1,,,1\n"
  expect verdict(:inventory, "{start},,,1") == "3: the stamp is blank"
  expect verdict(:inventory, "{start}GB 2,,,") == "3: the quantity is blank"
  expect verdict(:inventory, "{start}GB 2,,1")
    == "3: this row has 3 cells, but there are 4 headings"
  expect verdict(:inventory, "{start}GB 2,12,5,,1")
    == "3: this row has 5 cells, but there are 4 headings"
  expect verdict(:inventory, "{start}\"GB 2,,,1") == "3: a quote isn't closed"
  expect verdict(:inventory, "{start}GB 2,,,99999999999999999999")
    == "3: the quantity 99999999999999999999 is too large"

  quantity = each("-1", "1.5", "two")
  expect verdict(:inventory, "{start}GB 2,,,{quantity}")
    == "3: the quantity \"{quantity}\" should be a whole number, 0 or more"
}

test "a mistake in the catalog is reported with its line" {
  expect verdict(:catalog, "{catalog_headings},GB 1,,,,") == "2: the set is blank"
  expect verdict(:catalog, "{catalog_headings}A,,,,,") == "2: the stamp is blank"
  expect verdict(:catalog, "{catalog_headings}A,GB 1,,,?,")
    == "2: the watermark \"?\" should be a variety, \"none\" or \"any\""
  expect verdict(:catalog, "{catalog_headings}A,GB 1,,,,maybe")
    == "2: optional should be \"yes\", \"no\" or blank, and not \"maybe\""
}

test "a mistake in the offers is reported with its line" {
  start = "{offer_headings}Adams,GB 1,,,1,5\n"
  expect verdict(:offers, "{start} ,GB 2,,,1,5") == "3: the dealer is blank"
  expect verdict(:offers, "{start}Adams,,,,1,5") == "3: the stamp is blank"
  expect verdict(:offers, "{start}Adams,GB 2,,,,5") == "3: the quantity is blank"
  expect verdict(:offers, "{start}Adams,GB 2,,,0,") == "3: the price is blank"
  expect verdict(:offers, "{start}Adams,GB 2,,,1,12,50")
    == "3: this row has 7 cells, but there are 6 headings"
  expect verdict(:offers, "dealer,{inventory_headings}").starts_with("1: no \"price\" column")

  price = each("£5", "1,250", "-1")
  expect verdict(:offers, "{start}Adams,GB 2,,,1,\"{price}\"")
    == "3: the price \"{price}\" should be 1 to 9 digits and at most 2 decimals, such as 12 or 12.50"
}

test "dealers that differ only in case are one, spelled as they first appear" {
  offers = read_offers("{offer_headings}Émile,1,,,0,1\nEmile,2,,,1,1\néMILE,3,,,1,1")
  expect offers.map(offer => offer.dealer) == ["Émile", "Emile", "Émile"]
}

// A soft hyphen, a joiner of accents, a zero-width space, joiners, direction marks, a variation
// selector and a byte-order mark.
const invisible = "\u{ad}\u{34f}\u{200b}\u{200c}\u{200d}\u{2060}\u{200e}\u{200f}\u{202a}\u{202c}\u{2066}\u{fe0f}\u{feff}"

// Returns the text with an invisible character put in, for each character and each place.
fn look_alikes(text: Str) -> List<Text> {
  places = unicode.char_indices(text).map(((at, _)) => at) + [text.size]
  places.flat_map(at => invisible.chars.map(unseen => "{text[..at]}{unseen}{text[at..]}"))
}

test "files that look the same are read the same" {
  inventory = "{inventory_headings}Co\u{302}te 1, 12 1/2 x 14,Crown CA,12\n\nGB 2,?,,1\n"
  for text in look_alikes(inventory) { expect read_inventory(text) == read_inventory(inventory) }

  catalog = "{catalog_headings}Reds,GB 1,1d red,imperf,any,yes\nReds,GB 2,,,none,\n"
  for text in look_alikes(catalog) { expect read_catalog(text) == read_catalog(catalog) }
}

test "a damaged file is read or refused, without a panic" (position: u8, damage: Text) {
  text = "{catalog_headings}A,GB 1,\"1d, red\",14 x 13 1/2,Star,no\nB,GB 2,,,,yes\n"
  at = Int(position) % text.size
  _ = verdict(:catalog, "{text[..at]}{damage}{text[at + 1..]}")
}

// The tests below write a file from drawn rows, in a drawn layout, and so know what it should give.
fn DrawnRow.lot(self, line: Size) -> Lot {
  Lot {
    stamp: @stamp.tidied,
    perforation: if @has_gauge { :identified("12.5") } else { :unidentified },
    watermark: if @has_star { :identified("star") } else { :unidentified },
    quantity: @quantity,
    entry: Entry { line, spelling: @spelling(:inventory) },
  }
}

fn DrawnRow.spelling(self, file: File) -> Spelling {
  Spelling { perforation: @cell(file, "perforation"), watermark: @cell(file, "watermark") }
}

fn DrawnRow.slot(self, line: Size) -> Slot {
  Slot {
    stamp: @stamp.tidied,
    perforation: if @has_gauge { :exactly("12.5") } else { :whichever },
    watermark: if @has_star { :exactly("star") } else { :whichever },
    is_optional: @is_optional,
    listing: Listing {
      line,
      set: @set_or_dealer.tidied,
      description: @description.tidied,
      spelling: @spelling(:catalog),
    },
  }
}

// An offer has the lot that the inventory would have.
fn DrawnRow.offer(self, line: Size) -> Offer {
  Offer { dealer: @set_or_dealer.tidied, lot: @lot(line), price: money.Money(@whole_price) + 0.5 }
}

test "every row of a drawn file is exactly one lot, slot or offer, which knows its line" (
  layouts: [Layout; 7],
  gap: Gap,
  drawn: List<DrawnRow>,
) {
  var sheet = Sheet(each(File.all), each(layouts), gap)
  written = (drawn + drawn).map(row => (copy row, sheet.add(row)))  // Identical rows each count.
  text = sheet.saved()
  match sheet.file {
    :inventory => expect read_inventory(text) == written.map(((row, line)) => row.lot(line))
    :catalog => expect read_catalog(text) == written.map(((row, line)) => row.slot(line))
    :offers => expect read_offers(text) == written.map(((row, line)) => row.offer(line))
  }
}

type Slip = lost_cell | extra_cell | blank_name | bad_value | leading_quote | stray_cell

// A column that can't say "maybe".
table File.strict_column(self) -> Str {
  :inventory => "quantity"
  :catalog   => "optional"
  :offers    => "price"
}

fn Sheet.mistyped(self, cells: List<Text>, slip: Slip) -> Text {
  match slip {
    :lost_cell => @typed(cells[..cells.size - 1])
    :extra_cell => @typed(cells + ["1"])
    :blank_name => @typed(@with_cell(cells, @columns[0], " "))
    :bad_value => @typed(@with_cell(cells, @file.strict_column(), "maybe"))
    :leading_quote => "GB 1\"{@typed(cells)}"
    :stray_cell => @typed_with_stray(cells, each(0..cells.size), each(basic_strays))
  }
}

test "a wrong row anywhere in a drawn file is refused, with its line" (
  layout: Layout,
  above: List<DrawnRow>,
  wrong: DrawnRow,
  below: List<DrawnRow>,
) {
  var sheet = Sheet(each(File.all), layout, wrong.gap)
  for row in above { _ = sheet.add(row) }
  line = sheet.add_typed(wrong.gap, sheet.mistyped(sheet.cells(wrong), each(Slip.all)))
  for row in below { _ = sheet.add(row) }
  expect verdict(sheet.file, sheet.saved()).cut(':').0 == "{line}"
}

// Reads a file whose line 3 has this name in the column.
fn verdict_on_name(take sheet: Sheet, column: Str, name: Str, remark: Str) -> Text {
  cells = sheet.plain_cells(remark)
  _ = sheet.add_row(:no_gap, cells)
  _ = sheet.add_row(:no_gap, sheet.with_cell(cells, column, name))
  verdict(sheet.file, sheet.saved())
}

test "marks may be a remark or part of a name, but never all of a name" (
  layout: Layout,
  first: u8,
  rest: List<u8>,
) {
  kinds = "\"'“”„»\u{2033}\u{3003}`´^-–—−_.,;…/\\|*#~=+?()".char_list()
  drawn = ([first] + rest).map(at => "{kinds[Int(at) % kinds.size]}")
  marks = drawn.join(each("", " "))
  sheet = Sheet(each(File.all), layout)
  column = each(sheet.columns.filter(name => name is "stamp" | "set" | "dealer"))
  expect verdict_on_name(sheet, column, " {marks}\u{200b}", "")
    == "3: the {column} \"{marks}\" should be written out in full"
  for word in ["ditto", "do", "1", "½", "桜", "★", "£"] {
    expect verdict_on_name(sheet, column, word, marks) == "accepted"
    expect verdict_on_name(sheet, column, "{marks}{word}{marks}", marks) == "accepted"
  }
}

// The heading of a column that's none of the file's own.
table Spare | heading: Str      | is_for_notes: Bool {
  blank     | ""                | false
  spaces    | "  "              | false
  unseen    | "\u{200b}"        | false
  notes     | "Notes"           | true
  condition | "note: condition" | true
}

// What such a column has in each of three rows.
data SpareColumn { kind: Spare, position: u8, cells: [Words?; 3] }
type SpareColumns = List<SpareColumn> where it.size <= 3

fn spliced(take cells: List<Text>, spares: [SpareColumn], row: Int?) -> List<Text> {
  for spare in spares {
    cell = if row is some(at) { spare.cells[at]?.typed else " " } else { spare.kind.heading }
    cells.insert(Int(spare.position) % (cells.size + 1), cell)
  }

  cells
}

test "only a notes column may hold something that isn't read" (
  layout: Layout,
  spares: SpareColumns,
  drawn: [DrawnRow; 3],
) {
  file = each(File.all)
  columns = file.columns(layout.notes)
  var sheet = Sheet.with_columns(file, layout, :no_gap, spliced(columns, spares, none))
  var unread = List<Size>()
  for at, row in drawn {
    cells = columns.map(column => row.cell(file, column))
    line = sheet.add_row(row.gap, spliced(cells, spares, at))
    if spares.any(spare => not spare.kind.is_for_notes and spare.cells[at] is not none) {
      unread.push(line)
    }
  }

  outcome = verdict(file, sheet.saved())
  match unread.first() {
    some(line) => expect outcome.cut(':').0 == "{line}" and outcome.contains("no heading")
    none => expect outcome == "accepted"
  }
}
