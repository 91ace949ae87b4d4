// Says what each cell of the inventory, the catalog and the offers means.
import unicode
import ./cell_text { is_only_marks }
import ./money { Amount, amount_form }
import ./notation { Feature }
import ./rows { Row, read_rows }
import ./stamps { Demand, Entry, Finding, Listing, Lot, Offer, Slot, Spelling }

const inventory_columns: List<Text> = ["stamp", "perforation", "watermark", "quantity"]

const catalog_columns: List<Text> = [
  "set",
  "stamp",
  "description",
  "perforation",
  "watermark",
  "optional",
]

const offer_columns: List<Text> = ["dealer"] + inventory_columns + ["price"]

pub fn read_inventory(text: Str) -> List<Lot> {
  claim if succeeds {
    any read_rows(_, _) returned rows { result.size == rows.size }
  }

  claim if succeeds {
    every lot in result { is_name(lot.stamp) }
  }

  read_rows(text, inventory_columns).map(lot_in)
}

pub fn read_catalog(text: Str) -> List<Slot> {
  claim if succeeds {
    any read_rows(_, _) returned rows { result.size == rows.size }
  }

  claim if succeeds {
    every slot in result { is_name(slot.stamp) and is_name(slot.listing.set) }
  }

  var set_names = FirstNames {}
  read_rows(text, catalog_columns).map(row => Slot {
    stamp: name_in(row, "stamp"),
    perforation: demand_in(row, :perforation),
    watermark: demand_in(row, :watermark),
    is_optional: is_optional(row),
    listing: Listing {
      line: row.line,
      set: set_names.first(name_in(row, "set")),
      description: row.cell("description"),
      spelling: spelling_in(row),
    },
  })
}

pub fn read_offers(text: Str) -> List<Offer> {
  claim if succeeds {
    any read_rows(_, _) returned rows { result.size == rows.size }
  }

  claim if succeeds {
    every offer in result { is_name(offer.lot.stamp) and is_name(offer.dealer) }
  }

  var dealers = FirstNames {}
  read_rows(text, offer_columns).map(row => Offer {
    dealer: dealers.first(name_in(row, "dealer")),
    lot: lot_in(row),
    price: price_in(row),
  })
}

// Whether it can stand for a stamp, a set or a dealer, as a blank or a ditto mark can't.
spec fn is_name(text: Str) -> Bool { not text.is_empty() and not is_only_marks(text) }

// Names that differ only in case are one set or dealer, so all of its rows get the first one's
// name.
type FirstNames { by_key: Map<Text, Text> = Map() }
  claim every _, name in @by_key { is_name(name) }

fn FirstNames.first(edit self, name: Str) -> Text {
  proved require is_name(name)
  claim is_name(result)

  @by_key.get_or_insert(unicode.name_key(name), name)
}

fn required_cell(row: Row, column: Str) -> Str {
  cell = row.cell(column)
  if cell.is_empty() { fail row.mistake("the {column} is blank") }
  cell
}

fn name_in(row: Row, column: Str) -> Str {
  claim if succeeds { is_name(result) }

  cell = required_cell(row, column)
  if is_only_marks(cell) {
    fail row.mistake("the {column} \"{cell}\" should be written out in full")
  }

  cell
}

fn lot_in(row: Row) -> Lot {
  claim if succeeds { is_name(result.stamp) }

  Lot {
    stamp: name_in(row, "stamp"),
    perforation: finding_in(row, :perforation),
    watermark: finding_in(row, :watermark),
    quantity: quantity_in(row),
    entry: Entry { line: row.line, spelling: spelling_in(row) },
  }
}

fn spelling_in(row: Row) -> Spelling {
  Spelling { perforation: row.cell("perforation"), watermark: row.cell("watermark") }
}

fn quantity_in(row: Row) -> Size {
  cell = required_cell(row, "quantity")
  if not cell.bytes.all(byte => byte.is_digit()) {
    fail row.mistake("the quantity \"{cell}\" should be a whole number, 0 or more")
  }

  if cell.to_int() is some(number) and Size.of(number) is some(quantity) { return quantity }
  fail row.mistake("the quantity {cell} is too large")
}

fn price_in(row: Row) -> Amount {
  cell = required_cell(row, "price")
  money.read_amount(cell) else fail row.mistake("the price \"{cell}\" should be {amount_form}")
}

fn finding_in(row: Row, feature: Feature) -> Finding {
  notation.read_finding(feature, row.cell(feature.name))
}

fn demand_in(row: Row, feature: Feature) -> Demand {
  cell = row.cell(feature.name)
  notation.read_demand(feature, cell)
    else fail row.mistake("the {feature.name} \"{cell}\" should be a variety, \"none\" or \"any\"")
}

fn is_optional(row: Row) -> Bool {
  cell = row.cell("optional")
  match cell.lower_ascii() {
    "yes" => true
    "no" | "" => false
    else => fail row.mistake("optional should be \"yes\", \"no\" or blank, and not \"{cell}\"")
  }
}
