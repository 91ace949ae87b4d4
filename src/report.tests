// Compares the printed list with a model that tries every way of placing the copies. The model is
// written from SPEC.md and README.md, and calls none of the program's code.
import ./favorites
import ./money { Amount, Money }
import ./sample_files { inventory_headings }
import ./sheets

type Trait = blank | first | second | third
type Quantity = Int where 0 <= it <= 2
data Variety { is_other_stamp: Bool, perforation: Trait, watermark: Trait }
type Naming = right | spaced | dotted | slashed
data Owned { variety: Variety, quantity: Quantity, naming: Naming }
type SetName = reds | blues | greens
data Listed { variety: Variety, set: SetName, is_in_capitals: Bool, is_optional: Bool }

fn Trait.spelled(self, blank: Str, first: Str, second: Str, third: Str) -> Text {
  match self {
    :blank => blank
    :first => first
    :second => second
    :third => third
  }
}

fn Variety.cells(self, blank: Str) -> List<Text> {
  [
    if @is_other_stamp { "12A" } else { "12a" },
    @perforation.spelled(blank, "14", "14x15", "wavy"),
    @watermark.spelled(blank, "Star", "none", "wavy"),
  ]
}

fn Variety.accepts(self, owned: Variety) -> Bool {
  @is_other_stamp == owned.is_other_stamp
    and (@perforation == :blank or @perforation == owned.perforation)
    and (@watermark == :blank or @watermark == owned.watermark)
}

fn Owned.stamp(self) -> Text {
  letter = if @variety.is_other_stamp { "A" } else { "a" }
  match @naming {
    :right => "12{letter}"
    :spaced => "12 {letter}"
    :dotted => "1.2-{letter}."
    :slashed => "12/{letter}"
  }
}

// The inventory spells each variety in another way than the catalog.
fn Owned.perforation(self) -> Text {
  @variety.perforation.spelled("", "Perf. 14", "P14 x p. 15", "Wavy")
}

fn Owned.watermark(self) -> Text { @variety.watermark.spelled("n/a", "STAR", "Unwmkd.", "WAVY") }

fn Owned.fits(self, wanted: Variety) -> Bool { @naming == :right and wanted.accepts(@variety) }

// What she might find if she examined a copy.
fn Trait.outcomes(self) -> List<Trait> {
  if self == :blank { [:first, :second, :third] } else { [self] }
}

fn Variety.could_turn_out_to_accept(self, owned: Variety) -> Bool {
  not @accepts(owned) and owned.perforation.outcomes().any(perforation => {
    owned.watermark.outcomes()
      .any(watermark => @accepts(Variety { ..owned, perforation, watermark }))
  })
}

fn Listed.set_cell(self) -> Text {
  if @is_in_capitals { @set.name.upper_ascii() } else { @set.name }
}

// Returns the slots that are filled, for each way of placing the copies in the slots from `at` on.
fn every_way(edit owned: List<Owned>, listed: [Listed], at: Int) -> Set<List<Int>> {
  if at == listed.size { return Set.of([List<Int>()]) }
  var ways = every_way(edit owned, listed, at + 1)
  for lot in 0..owned.size {
    if owned[lot].quantity == 0 or not owned[lot].fits(listed[at].variety) { continue }
    owned[lot].quantity -= 1
    for rest in every_way(edit owned, listed, at + 1) { ways.add([at] + rest) }
    owned[lot].quantity += 1
  }

  ways
}

// The best way has the most mandatory slots, then the most in all, then the most of the favorite's,
// and then wins the tie-breaks.
fn best_way(take owned: List<Owned>, listed: [Listed], favorite: SetName?) -> List<Int> {
  ways = every_way(edit owned, listed, 0).keys()
  ways.min_by(
    way => (
      -way.count(at => not listed[at].is_optional),
      -way.size,
      -way.count(at => listed[at].set == favorite),
      way.map(at => precedence(listed[at], at)).sorted(),
    )
  ) else panic("one way is to fill nothing")
}

fn precedence(slot: Listed, at: Int) -> (Bool, Int, Int) {
  blanks = [slot.variety.perforation, slot.variety.watermark].count(each => each == :blank)
  (slot.is_optional, blanks, at)
}

// Returns each way to fill just these slots, as the lot that each slot's copy comes from.
fn sources(edit owned: List<Owned>, listed: [Listed], filled: [Int]) -> List<List<Int>> {
  at = filled.first() else return [[]]
  var ways = List<List<Int>>()
  for lot in 0..owned.size {
    if owned[lot].quantity == 0 or not owned[lot].fits(listed[at].variety) { continue }
    owned[lot].quantity -= 1
    for rest in sources(edit owned, listed, filled[1..]) { ways.push([lot] + rest) }
    owned[lot].quantity += 1
  }

  ways
}

// The slot at `filled[n]` has a copy from the lot at `source[n]`.
data Model { owned: List<Owned>, listed: List<Listed>, filled: List<Int>, source: List<Int> }

fn Model.slots(self) -> List<Int> { List.filled_by(@listed.size, at => at) }

fn Model.set_name(self, at: Int) -> Text {
  first = @listed.first_where(slot => slot.set == @listed[at].set) else panic("`at` is in its set")
  first.set_cell()
}

fn Model.tally(self, slots: [Int]) -> Text {
  empty = slots.filter(at => not @filled.has(at))
  optional = slots.count(at => @listed[at].is_optional)
  empty_optional = empty.count(at => @listed[at].is_optional)
  of_mandatory = "{empty.size - empty_optional} of {slots.size - optional} mandatory"
  of_optional = "{empty_optional} of {optional} optional"
  if optional == 0 { return of_mandatory }
  if optional == slots.size { of_optional } else { "{of_mandatory}, {of_optional}" }
}

const counted_in = "What you own of this is counted in: "
const check_first = "Check before buying: a copy that you haven't fully identified could be this."

fn Model.entry(self, at: Int) -> List<Text> {
  wanted = @listed[at].variety
  cells = wanted.cells("any")
  mark = if @listed[at].is_optional { " (optional)" } else { "" }
  var lines: List<Text> = ["{cells[0]} #{at} {cells[1]} {cells[2]}{mark}"], rivals = Set<Text>()
  for n, lot in @source {
    if @owned[lot].fits(wanted) { rivals.add(@set_name(@filled[n])) }
  }

  if not rivals.is_empty() {
    lines.push("{counted_in}{rivals.keys().sorted().join("; ")}")
  }

  named_right = @owned.filter(lot => lot.quantity > 0 and lot.naming == :right)
  if named_right.any(lot => wanted.could_turn_out_to_accept(lot.variety)) {
    lines.push(check_first)
  }

  if @name_hint() is some(hint) { lines.push(hint) }
  if @spelling_hint(wanted) is some(hint) { lines.push(hint) }
  lines
}

// The two stamps differ only in case, so a name that's nearly one's is nearly the other's too.
fn Model.name_hint(self) -> Text? {
  for at, lot in @owned {
    is_listed = @listed.any(slot => slot.variety.cells("")[0] == lot.stamp())
    if lot.quantity > 0 and not is_listed and lot.naming != :slashed {
      return "Check the name: line {at + 2} of your inventory has \"{lot.stamp()}\"."
    }
  }

  none
}

fn Model.spelling_hint(self, wanted: Variety) -> Text? {
  for at, lot in @owned {
    if lot.quantity == 0 or lot.stamp() != wanted.cells("")[0] { continue }
    Variety { perforation, watermark, .. } = lot.variety
    odd_perforation =
      perforation == :third and @listed.all(slot => slot.variety.perforation != perforation)
    odd_watermark =
      watermark is :first | :third and @listed.all(slot => slot.variety.watermark != watermark)

    start = "Check the spelling: line {at + 2} of your inventory has"
    if odd_perforation
        and wanted.perforation != :blank
        and (odd_watermark or wanted.watermark.allows(watermark)) {
      return "{start} \"{lot.perforation()}\"."
    }

    if odd_watermark
        and wanted.watermark != :blank
        and (odd_perforation or wanted.perforation.allows(perforation)) {
      return "{start} \"{lot.watermark()}\"."
    }
  }

  none
}

// Whether what she has written meets this demand, or is unidentified.
fn Trait.allows(self, owned: Trait) -> Bool { self == :blank or owned == :blank or self == owned }

fn Model.lines(self) -> List<Text> {
  var lines = List<Text>()
  for set in Set.of(@listed.map(slot => slot.set)) {
    slots = @slots().filter(at => @listed[at].set == set)
    empty = slots.filter(at => not @filled.has(at))
    if empty.is_empty() { continue }
    lines.push("{@set_name(slots[0])}: missing {@tally(slots)}")
    lines.push("Stamp Description Perforation Watermark")
    for at in empty { lines.append(@entry(at)) }
    lines.push("")
  }

  lines + ["In all: missing {@tally(@slots())}"]
}

// Leaves out what the model has no say in: the spacing, and the order of the sets in a hint.
fn plain(line: Str) -> Text {
  spaced = line.words().list().join(" ")
  sets = spaced.strip_prefix(counted_in) else return spaced
  "{counted_in}{sets.split_text("; ").list().sorted().join("; ")}"
}

// Each case is tried without a favorite, and with one. It's the set of a row in the middle, so that
// other sets may come before and after it.
fn each_favorite(listed: [Listed]) -> SetName? {
  if each(false, true) { listed[listed.size / 2].set } else { none }
}

fn album_of(owned: [Owned], listed: [Listed], favorite: SetName?) -> Album {
  var inventory = "{inventory_headings}"
  for lot in owned {
    inventory.add("{lot.stamp()},{lot.perforation()},{lot.watermark()},{lot.quantity}\n")
  }

  var catalog = "set,stamp,perforation,watermark,optional,description\n"
  for at, slot in listed {
    optional = if slot.is_optional { "yes" } else { "" }
    catalog.add("{slot.set_cell()},{slot.variety.cells("").join(",")},{optional},#{at}\n")
  }

  slots = favorites.with_favorite(sheets.read_catalog(catalog), favorite.map(set => "{set.name}"))
    else panic("the favorite has a row")
  Album(sheets.read_inventory(inventory), slots)
}

fn expect_model(take owned: List<Owned>, listed: List<Listed>) {
  favorite = each_favorite(listed)
  printed = want_list(album_of(owned, listed, favorite)).lines().map(plain)

  // The rules settle which slots are filled, but not always by which copy, and a hint shows that.
  filled = best_way(owned, listed, favorite)
  allowed = sources(edit owned, listed, filled)
    .map(source => Model { owned, listed, filled, source }.lines())
  expect printed == (allowed.first_where(lines => lines == printed) else allowed[0])
}

test "the list, with its totals and hints, is that of a best placement" (
  owned: [Owned; 4],
  listed: [Listed; 7],
) {
  expect_model(owned.map(lot => Owned { ..lot, naming: :right }), listed.map(slot => slot))
}

fn expect_one_stamp(owned: [Owned], listed: [Listed]) {
  expect_model(
    owned.map(lot => Owned {
      ..lot,
      variety: Variety { ..lot.variety, is_other_stamp: false },
      naming: :right,
    }),
    listed.map(slot => Listed {
      ..slot,
      variety: Variety { ..slot.variety, is_other_stamp: false },
    }),
  )
}

test "the want list is that of a best placement when every slot competes for the same stamp" (
  owned: [Owned; 3],
  listed: [Listed; 6],
) {
  expect_one_stamp(owned, listed)
}

test "the want list has hints for her slips, which fill nothing" (
  owned: [Owned; 5],
  listed: [Listed; 3],
) {
  expect_model(owned.map(lot => lot), listed.map(slot => slot))
}

test "the want list has the right hints when one stamp has many rows, and few varieties are demanded" (
  owned: [Owned; 4],
  listed: [Listed; 2],
) {
  expect_one_stamp(owned, listed)
}

test "a long set has each missing stamp once, above its own hint" {
  var inventory = "{inventory_headings}"
  var catalog = "set,stamp,perforation,watermark,optional,description\n"
  var expected: List<Text> = [
    "A: missing 300 of 300 mandatory",
    "Stamp Description Perforation Watermark",
  ]
  for n in 0..300 {
    catalog.add("A,{n},14,,,#{n}\n")
    expected.push("{n} #{n} 14 any")
    if n % 7 == 0 {
      inventory.add("{n},?,,1\n")
      expected.push(check_first)
    }
  }

  album = Album(sheets.read_inventory(inventory), sheets.read_catalog(catalog))
  expect want_list(album).lines().map(plain)
    == expected + ["", "In all: missing 300 of 300 mandatory"]
}

// The model of the shopping list tries every purchase, and every way of placing its copies.
type Dealer = adams | baker
type Cents = Int where 0 <= it <= 3
type BudgetCents = Int where 0 <= it <= 6
data Offered { dealer: Dealer, is_in_capitals: Bool, lot: Owned, cents: Cents }

fn Offered.dealer_cell(self) -> Text {
  if @is_in_capitals { @dealer.name.upper_ascii() } else { @dealer.name }
}

fn in_money(cents: Int) -> Text { "{cents / 100}.{(cents % 100).zero_pad(2)}" }

// `copies` has how many are bought from each row.
data Basket { offered: List<Offered>, copies: List<Quantity> }

fn every_basket(offered: [Offered]) -> List<Basket> {
  var choices: List<List<Quantity>> = [[]]
  for offer in offered {
    counts: List<Quantity> = List.filled_by(offer.lot.quantity + 1, count => Quantity(count))
    choices = choices.flat_map(earlier => counts.map(count => earlier + [count]))
  }

  choices.map(copies => Basket { offered, copies })
}

fn Basket.rows(self) -> List<Int> { List.filled_by(@offered.size, row => row) }

fn Basket.cents(self, rows: [Int]) -> Int { rows.sum(row => @offered[row].cents * @copies[row]) }

fn Basket.lots(self) -> List<Owned> {
  @rows().map(row => Owned { ..@offered[row].lot, quantity: @copies[row] })
}

fn best_basket(owned: [Owned], listed: [Listed], offered: [Offered], budget: Int?) -> Basket {
  affordable = every_basket(offered)
    .filter(basket => not (budget is some(limit) and basket.cents(basket.rows()) > limit))
  affordable.min_by(basket => {
    // It has no say in the choice.
    filled = best_way(owned + basket.lots(), listed, favorite: none)
    (
      -filled.count(at => not listed[at].is_optional),
      -filled.size,
      basket.cents(basket.rows()),
      basket.copies.sum(count => Int(count)),
      basket.copies.map(count => -count),
    )
  }) else panic("buying nothing is affordable")
}

fn Basket.dealer_name(self, dealer: Dealer) -> Text {
  first = @offered.first_where(offer => offer.dealer == dealer) else panic("it has made an offer")
  first.dealer_cell()
}

fn Basket.dealer_lines(self) -> List<Text> {
  var lines = List<Text>()
  for dealer in Set.of(@offered.map(offer => offer.dealer)) {
    rows = @rows().filter(row => @offered[row].dealer == dealer and @copies[row] > 0)
    if rows.is_empty() { continue }
    lines.push("Buy from {@dealer_name(dealer)}: {in_money(@cents(rows))}")
    lines.push("Line Stamp Perforation Watermark Copies Each")
    for row in rows {
      Offered { lot, cents, .. } = @offered[row]
      perforation = if lot.variety.perforation == :blank { "?" } else { lot.perforation() }
      watermark = if lot.variety.watermark == :blank { "?" } else { lot.watermark() }
      lines.push(
        "{row + 2} {lot.stamp()} {perforation} {watermark} {@copies[row]} {in_money(cents)}"
      )
    }

    lines.push("")
  }

  lines
}

// Each offer is tried as the only row of the inventory, under each slot that's empty today.
fn Basket.look_lines(self, today: Model) -> List<Text> {
  empty = today.slots().filter(at => not today.filled.has(at))
  var lines = List<Text>()
  for row, offer in @offered {
    alone = Model { ..today, owned: [offer.lot], source: [] }
    if empty.any(at => alone.entry(at).any(line => line.starts_with("Check "))) {
      seller = "{@dealer_name(offer.dealer)} at {in_money(offer.cents)}"
      lines.push("Worth a look: line {row + 2}, {offer.lot.stamp()} from {seller}")
    }
  }

  if lines.is_empty() { lines } else { lines + [""] }
}

fn Basket.lines(self, today: Model, budget: Int?, favorite: SetName?) -> List<Text> {
  after = Model { ..today, filled: best_way(today.owned + @lots(), today.listed, favorite) }
  gained = after.filled.filter(at => not today.filled.has(at))
  expect today.filled.all(at => after.filled.has(at))
  expect gained.size == @copies.sum(count => Int(count))

  var lines = @dealer_lines()
  for set in Set.of(today.listed.map(slot => slot.set)) {
    slots = today.slots().filter(at => today.listed[at].set == set)
    shown = slots.filter(at => gained.has(at))
    if shown.is_empty() { continue }
    lines.push("{today.set_name(slots[0])}: gains {shown.size}, then missing {after.tally(slots)}")
    lines.push("Stamp Description Perforation Watermark")
    for at in shown { lines.append(today.entry(at)) }
    lines.push("")
  }

  lines.append(@look_lines(today))
  limit = if budget is some(cents) { " of {in_money(cents)}" } else { "" }
  is_empty = @copies.all(count => count == 0)
  lines.push(if is_empty { "Nothing to buy." } else { "Spend {in_money(@cents(@rows()))}{limit}" })
  lines + ["In all: gains {gained.size}, then missing {after.tally(today.slots())}"]
}

fn expect_shopping_model(
  take owned: List<Owned>,
  listed: List<Listed>,
  offered: [Offered],
  budget: BudgetCents?,
) {
  var offers = "dealer,price,stamp,perforation,watermark,quantity\n"
  for offer in offered {
    lot = offer.lot
    offers.add("{offer.dealer_cell()},{in_money(offer.cents)},")
    offers.add("{lot.stamp()},{lot.perforation()},{lot.watermark()},{lot.quantity}\n")
  }

  favorite = each_favorite(listed)
  album = album_of(owned, listed, favorite)
  amount = budget.map(cents => Amount(Money.units(cents)))
  printed = shopping_list(Purchase(album, sheets.read_offers(offers), amount)).lines().map(plain)

  basket = best_basket(owned, listed, offered, budget)
  filled = best_way(owned, listed, favorite)
  allowed = sources(edit owned, listed, filled)
    .map(source => basket.lines(Model { owned, listed, filled, source }, budget, favorite))
  expect printed == (allowed.first_where(lines => lines == printed) else allowed[0])
}

test "the shopping list, with its totals and hints, is that of the best purchase" (
  owned: [Owned; 2],
  listed: [Listed; 6],
  offered: [Offered; 4],
  budget: BudgetCents?,
) {
  expect_shopping_model(
    owned.map(lot => Owned { ..lot, naming: :right }),
    listed.map(slot => slot),
    offered.map(offer => Offered { ..offer, lot: Owned { ..offer.lot, naming: :right } }),
    budget,
  )
}

test "the shopping list is that of the best purchase when she and the dealers have made slips" (
  owned: [Owned; 3],
  listed: [Listed; 3],
  offered: [Offered; 4],
  budget: BudgetCents?,
) {
  expect_shopping_model(owned.map(lot => lot), listed.map(slot => slot), offered, budget)
}
