import ./sample_files { catalog_headings, inventory_headings, offer_headings }
import ./sheets
import ./stamps { Demand, Entry, Finding, Listing }

// Returns how many copies are bought from each row of the offers, in the file's order.
fn Purchase.copies_by_row(self) -> List<Size> {
  @items.sorted_by(item => item.offer.lot.entry.line).map(item => item.copies)
}

fn bought(owned: Str, listed: Str, offered: Str, budget: Amount? = none) -> List<Size> {
  before = Album(
    sheets.read_inventory("{inventory_headings}{owned}"),
    sheets.read_catalog("{catalog_headings}{listed}"),
  )

  offers = sheets.read_offers("{offer_headings}{offered}")
  Purchase(before, offers, budget).copies_by_row()
}

test "one slot gets one copy, the cheapest, and at the same price the earliest" {
  expect bought("", "A,1,,,,", "X,1,,,5,3\nX,1,,,5,2\nY,1,,,5,2") == [0, 1, 0]
}

test "a cheap variety is bought if it frees her own copy for the slot that demands a dear one" {
  expect bought("1,16,Crown,1", "A,1,,16,,\nB,1,,,Crown,", "X,1,14,Crown,1,40\nX,1,16,Star,1,3")
    == [0, 1]
}

test "one mandatory slot comes before any number of optional ones, which get what's left" {
  listed = "A,1,,,,\nA,2,,,,yes\nA,2,,,,yes"
  offered = "X,2,,,2,1\nX,1,,,1,10"
  expect bought("", listed, offered, 9.99) == [2, 0]
  expect bought("", listed, offered, 10) == [0, 1]
  expect bought("", listed, offered, 11.99) == [1, 1]
  expect bought("", listed, offered) == [2, 1]
}

test "a free copy is only bought if it fills a slot, and needs no money" {
  expect bought("1,,,1", "A,1,,,,\nA,2,,,,", "X,1,,,9,0\nX,2,,,9,0\nX,3,,,9,0", 0) == [0, 1, 0]
}

test "a sum may be larger than any one price" {
  offered = "X,1,,,72057594037927936,999999999.99"
  expect bought("", "A,1,,,,\n".repeat(3), offered) == [3]
  expect bought("", "A,1,,,,\n".repeat(3), offered, 999999999.99) == [1]
}

// The tests below try every purchase, and place its copies as if they were in the inventory.
type Trait = blank | first | second
type Quantity = Int where 0 <= it <= 2
type Cents = Int where 0 <= it <= 4
type BudgetCents = Int where 0 <= it <= 12
data Variety { is_other_stamp: Bool, perforation: Trait, watermark: Trait }
data Copies { variety: Variety, quantity: Quantity }
data Priced { copies: Copies, cents: Cents }
data Listed { variety: Variety, is_optional: Bool, is_favorite: Bool }

fn Trait.finding(self) -> Finding {
  if self == :blank { :unidentified } else { :identified(@name) }
}

fn Trait.demand(self) -> Demand {
  if self == :blank { :whichever } else { :exactly(@name) }
}

fn Copies.lot(self, stamps: Size, line: Size) -> Lot {
  Lot {
    stamp: "{Int(@variety.is_other_stamp) % stamps}",
    perforation: @variety.perforation.finding(),
    watermark: @variety.watermark.finding(),
    quantity: @quantity,
    entry: Entry { line },
  }
}

fn Listed.slot(self, stamps: Size, line: Size) -> Slot {
  Slot {
    stamp: "{Int(@variety.is_other_stamp) % stamps}",
    perforation: @variety.perforation.demand(),
    watermark: @variety.watermark.demand(),
    is_optional: @is_optional,
    is_favorite: @is_favorite,
    listing: Listing { line },
  }
}

// Each has a number of copies for each offer.
fn every_purchase(offers: [Offer]) -> List<List<Size>> {
  offer = offers.first() else return [[]]
  var purchases = List<List<Size>>()
  for rest in every_purchase(offers[1..]) {
    for copies in 0..=offer.lot.quantity { purchases.push([Size(copies)] + rest) }
  }

  purchases
}

fn missing_after(before: Album, offers: [Offer], copies: [Size]) -> List<Slot> {
  added = List.filled_by(offers.size, at => Lot { ..offers[at].lot, quantity: copies[at] })
  Album(added + before.lots, before.slots).missing()
}

fn cents_for(offers: [Offer], copies: [Size]) -> Int {
  List.filled_by(offers.size, at => offers[at].price.units * copies[at]).sum()
}

// The five rules of the choice, in their order.
fn best_purchase(before: Album, offers: [Offer], cents: Int?) -> List<Size> {
  affordable = every_purchase(offers)
    .filter(copies => not (cents is some(limit) and cents_for(offers, copies) > limit))
  affordable.min_by(copies => {
    missing = missing_after(before, offers, copies)
    (
      missing.count(slot => not slot.is_optional),
      missing.size,
      cents_for(offers, copies),
      copies.sum(),
      copies.map(count => -count),
    )
  }) else panic("buying nothing is affordable")
}

test "it's the best of all purchases, and each copy takes one slot off the want list" (
  owned: [Copies; 2],
  listed: [Listed; 7],
  offered: [Priced; 5],
  cents: BudgetCents?,
) {
  stamps = each(1, 2)
  before = Album(
    owned.map(copies => copies.lot(stamps, 0)),
    List.filled_by(listed.size, at => listed[at].slot(stamps, at)),
  )

  offers = List.filled_by(offered.size, at => Offer {
    dealer: "Adams",
    lot: offered[at].copies.lot(stamps, at),
    price: Money.units(offered[at].cents),
  })

  purchase = Purchase(before, offers, cents.map(limit => Amount(Money.units(limit))))
  copies = purchase.copies_by_row()
  expect copies == best_purchase(before, offers, cents)
  expect purchase.gained.size == copies.sum()
  expect missing_after(before, offers, copies)
    == before.missing().filter(slot => not purchase.gained.has(slot))
}
