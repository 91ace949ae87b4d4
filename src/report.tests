// Compares the printed list with a model that tries every way of placing the copies. The model is
// written from SPEC.md and README.md, and calls none of the program's code.
import ./sheets

type Trait = blank | first | second
type Quantity = Int where 0 <= it <= 2
data Variety { is_other_stamp: Bool, perforation: Trait, watermark: Trait }
data Owned { variety: Variety, quantity: Quantity }
data Listed { variety: Variety, is_in_second_set: Bool, is_optional: Bool }

fn Trait.spelled(self, first: Str, second: Str) -> Text {
  match self {
    :blank => ""
    :first => first
    :second => second
  }
}

fn Variety.cells(self) -> Text {
  stamp = if @is_other_stamp { "12A" } else { "12a" }
  "{stamp},{@perforation.spelled("14", "14x15")},{@watermark.spelled("Star", "none")}"
}

fn Variety.accepts(self, owned: Variety) -> Bool {
  @is_other_stamp == owned.is_other_stamp
    and (@perforation == :blank or @perforation == owned.perforation)
    and (@watermark == :blank or @watermark == owned.watermark)
}

fn Listed.set(self) -> Str {
  if @is_in_second_set { "A" } else { "B" }
}

// Returns the slots that are filled, for each way of placing the copies in the slots from `at` on.
fn every_way(edit owned: List<Owned>, listed: [Listed], at: Int) -> Set<List<Int>> {
  if at == listed.size { return Set.of([List<Int>()]) }
  var ways = every_way(edit owned, listed, at + 1)
  for lot in 0..owned.size {
    if owned[lot].quantity == 0 or not listed[at].variety.accepts(owned[lot].variety) { continue }
    owned[lot].quantity -= 1
    for rest in every_way(edit owned, listed, at + 1) { ways.add([at] + rest) }
    owned[lot].quantity += 1
  }

  ways
}

// The best way has the most mandatory slots, then the most in all, and then wins the tie-breaks.
fn best_way(take owned: List<Owned>, listed: [Listed]) -> List<Int> {
  ways = every_way(edit owned, listed, 0).keys()
  ways.min_by(
    way => (
      -way.count(at => not listed[at].is_optional),
      -way.size,
      way.map(at => precedence(listed[at], at)).sorted(),
    )
  ) else panic("one way is to fill nothing")
}

fn precedence(slot: Listed, at: Int) -> (Bool, Int, Int) {
  blanks = [slot.variety.perforation, slot.variety.watermark].count(each => each == :blank)
  (slot.is_optional, blanks, at)
}

// Each slot's description is # and its position. Returns those of the list, each after its set.
fn entries(list: Str) -> List<Text> {
  var found = List<Text>(), set = ""
  for line in list.lines() {
    if not line.starts_with(" ") { set = line.cut(':').0 }
    for word in line.words() {
      if word.starts_with("#") { found.push("{set} {word}") }
    }
  }

  found
}

test "the list has just the slots that the best placement leaves empty" (
  owned: [Owned; 4],
  listed: [Listed; 7],
) {
  var inventory = "stamp,perforation,watermark,quantity\n"
  for lot in owned { inventory.add("{lot.variety.cells()},{lot.quantity}\n") }

  var catalog = "set,stamp,perforation,watermark,optional,description\n"
  for at, slot in listed {
    optional = if slot.is_optional { "yes" } else { "" }
    catalog.add("{slot.set()},{slot.variety.cells()},{optional},#{at}\n")
  }

  filled = best_way(owned.map(lot => lot), listed)
  var expected = List<Text>()
  for set in Set.of(listed.map(slot => copy slot.set())) {
    for at, slot in listed {
      if slot.set() == set and not filled.has(at) { expected.push("{set} #{at}") }
    }
  }

  album = Album(sheets.read_inventory(inventory), sheets.read_catalog(catalog))
  expect entries(want_list(album)) == expected
}
