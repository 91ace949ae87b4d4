// Finds the row of the inventory that may be a missing stamp, but for a slip in how it's written.
import unicode
import ./stamps { Lot, Slot }

// The rows whose stamp is in no catalog row.
pub type Strays {
  pub readonly lots: [Lot],
  pub readonly slots: [Slot],
  first_by_name: Map<Text, Size>,
}
  claim every name: Text {
    @first_by_name.get(name) == @lots.find_where(lot => is_stray(lot, name, @slots))
  }

spec fn is_stray(lot: Lot, name: Str, slots: [Slot]) -> Bool {
  lot.quantity > 0
    and (every slot in slots { slot.stamp != lot.stamp })
    and bare_name(lot.stamp) == name
}

pub fn Strays.new(lots: [Lot], slots: [Slot]) -> Strays {
  claim result.lots == lots, result.slots == slots

  listed = Set.of(slots.map(slot => slot.stamp))
  var first_by_name = Map<Text, Size>()
  for at, lot in lots {
    invariant every name: Text {
      first_by_name.get(name) == lots[..at].find_where(done => is_stray(done, name, slots))
    }

    if lot.quantity > 0 and not listed.has(lot.stamp) {
      _ = first_by_name.get_or_insert(bare_name(lot.stamp), at)
    }
  }

  Strays { lots, slots, first_by_name }
}

// Returns the position of the first row that nearly has the missing stamp's name.
pub fn Strays.find(self, missing: Slot) -> Size? {
  claim result == @lots.find_where(lot => is_stray(lot, bare_name(missing.stamp), @slots))

  @first_by_name.get(bare_name(missing.stamp))
}

// A stamp's name without its letter case, spaces, hyphens and full stops.
fn bare_name(stamp: Str) -> Text {
  parts = unicode.split_where(stamp, c => c is ' ' | '.' | '-' | '\u{2010}' | '\u{2011}')
  unicode.name_key(parts.join(""))
}

expect bare_name("G.B.-1 a") == bare_name("gb\u{2011}1A")
expect bare_name("CÔTE 1") == bare_name("côte1")
expect bare_name("Cote 1") != bare_name("Côte 1")
expect bare_name("GB 1/2") != bare_name("GB 12")
