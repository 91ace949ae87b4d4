const inventory_headings = "stamp,perforation,watermark,quantity\n"
const catalog_headings = "set,stamp,description,perforation,watermark,optional\n"

fn inventory_mistake(text: Str) -> Text {
  _ = read_inventory(text) catch e { return "{e.line}: {e.message}" }
  "accepted"
}

fn catalog_mistake(text: Str) -> Text {
  _ = read_catalog(text) catch e { return "{e.line}: {e.message}" }
  "accepted"
}

test "each row of the inventory is a lot" {
  expect read_inventory("{inventory_headings}GB  12a , 14½,Star,3\nGB 12A,,?,0") == [
    Lot {
      stamp: "GB 12a",
      perforation: :identified("14.5"),
      watermark: :identified("star"),
      quantity: 3,
    },
    Lot { stamp: "GB 12A", perforation: :unidentified, watermark: :unidentified, quantity: 0 },
  ]
}

test "each row of the catalog is a slot, which keeps the catalog's words" {
  expect read_catalog("{catalog_headings}\nReds,GB 8,\"1d, red\",14½,,Yes\n") == [
    Slot {
      stamp: "GB 8",
      perforation: :exactly("14.5"),
      watermark: :whichever,
      is_optional: true,
      listing: Listing { line: 3, set: "Reds", description: "1d, red", perforation: "14½" },
    },
  ]
}

test "a spreadsheet's file is read, with its columns in any order" {
  separator = each(",", ";", "\t")
  text = "\u{feff}Quantity|Notes|Watermark|Stamp|Perforation|\r\n|||||\r\n2|torn|Star|GB 8|14|\r\n"
  expect read_inventory(text.replace("|", separator))
    == read_inventory("{inventory_headings}GB 8,14,Star,2")
}

test "wrong headings are refused" {
  advice = "the headings should be stamp, perforation, watermark, quantity and any notes"
  expect inventory_mistake("") == "1: no \"stamp\" column; {advice}"
  expect inventory_mistake("stamp,perforation,quantity") == "1: no \"watermark\" column; {advice}"
  expect inventory_mistake("\ncountry,{inventory_headings}")
    == "2: unknown column \"country\"; {advice}"
  expect inventory_mistake("Stamp,{inventory_headings}") == "1: two \"stamp\" columns; {advice}"
  expect inventory_mistake(inventory_headings) == "accepted"
}

test "a mistake in the inventory is reported with its line" {
  start = "{inventory_headings}GB 1,,,1\n"
  expect inventory_mistake("{start},,,1") == "3: the stamp is blank"
  expect inventory_mistake("{start}GB 2,,,") == "3: the quantity is blank"
  expect inventory_mistake("{start}GB 2,,1") == "3: this row has 3 cells, but there are 4 headings"
  expect inventory_mistake("{start}GB 2,12,5,,1")
    == "3: this row has 5 cells, but there are 4 headings"
  expect inventory_mistake("{start}\"GB 2,,,1") == "3: a quote isn't closed"
  expect inventory_mistake("{start}GB 2,,,99999999999999999999")
    == "3: the quantity 99999999999999999999 is too large"

  quantity = each("-1", "1.5", "two")
  expect inventory_mistake("{start}GB 2,,,{quantity}")
    == "3: the quantity \"{quantity}\" should be a whole number, 0 or more"
}

test "a mistake in the catalog is reported with its line" {
  expect catalog_mistake("{catalog_headings},GB 1,,,,") == "2: the set is blank"
  expect catalog_mistake("{catalog_headings}A,,,,,") == "2: the stamp is blank"
  expect catalog_mistake("{catalog_headings}A,GB 1,,,?,")
    == "2: the watermark \"?\" should be a variety, \"none\" or \"any\""
  expect catalog_mistake("{catalog_headings}A,GB 1,,,,maybe")
    == "2: optional should be \"yes\", \"no\" or blank, and not \"maybe\""
}

test "a damaged file is read or refused, without a panic" (position: u8, damage: Text) {
  text = "{catalog_headings}A,GB 1,\"1d, red\",14 x 13 1/2,Star,no\nB,GB 2,,,,yes\n"
  at = Int(position) % text.size
  _ = catalog_mistake("{text[..at]}{damage}{text[at + 1..]}")
}
