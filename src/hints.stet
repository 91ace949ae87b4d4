// Explains why a stamp is on the list although she owns one that is, or may be, just like it.
import ./album { Album, is_index, positions_by_stamp }
import ./slips { Oddities, Strays }
import ./stamps { Lot, Slot }

const most_sets_named = 3

pub type Hints {
  album: read Album,
  by_stamp: Map<Text, List<Size>>,
  sets_using: List<Set<Text>>,  // For each lot, the sets that its copies are counted in.
  strays: Strays,
  oddities: Oddities,
}
  claim is_index(@by_stamp, @album.lots), @sets_using.size == @album.lots.size
  claim @strays.lots == @album.lots, @strays.slots == @album.slots
  claim @oddities.lots == @album.lots, @oddities.slots == @album.slots
  claim every lot, sets in @sets_using {
    every set: Text {
      sets.has(set) == is_counted_in(@album, lot, set, @album.slots.size)
    }
  }

// Whether one of the first `count` slots is in this set, and has a copy from this lot.
spec fn is_counted_in(album: Album, lot: Int, set: Str, count: Int) -> Bool {
  any at in 0..count {
    album.lot_of.get(at) is some(some(used)) and used == lot and album.slots[at].listing.set == set
  }
}

pub fn Hints.new(album: Album) -> Hints {
  claim identical(result.album, album)

  var sets_using = List.filled(album.lots.size, Set<Text>())
  for at, slot in album.slots {
    invariant every lot, sets in sets_using {
      every set: Text { sets.has(set) == is_counted_in(album, lot, set, at) }
    }

    if album.lot_of[at] is some(lot) { sets_using[lot].add(slot.listing.set) }
  }

  Hints {
    album,
    by_stamp: positions_by_stamp(album.lots),
    sets_using,
    strays: Strays(album.lots, album.slots),
    oddities: Oddities(album.lots, album.slots),
  }
}

// Returns the sets that hold a copy which would fit the missing slot.
fn Hints.rivals(self, missing: Slot) -> Set<Text> {
  claim every set: Text {
    result.has(set) == any at, slot in @album.slots {
      slot.listing.set == set and @album.lot_of[at] is some(lot) and @album.lots[lot].fits(missing)
    }
  }

  var rivals = Set<Text>()
  positions = @by_stamp.get(missing.stamp) else return rivals
  for done, at in positions {
    invariant every set: Text {
      rivals.has(set) == any lot in positions[..done] {
        @album.lots[lot].fits(missing) and @sets_using[lot].has(set)
      }
    }

    if @album.lots[at].fits(missing) { rivals.add_all(@sets_using[at]) }
  }

  rivals
}

fn Hints.might_own(self, missing: Slot) -> Bool {
  claim result == any lot in @album.lots { lot.quantity > 0 and lot.might_fit(missing) }

  positions = @by_stamp.get(missing.stamp) else return false
  positions.any(at => may_turn_out_to_fit(@album.lots[at], missing))
}

pub fn Hints.about(self, missing: Slot) -> List<Text> {
  rivals = @rivals(missing)
  var hints = List<Text>()
  if not rivals.is_empty() {
    hints.push("What you own of this is counted in: {names(rivals)}")
  }

  if @might_own(missing) {
    hints.push("Check before buying: a copy that you haven't fully identified could be this.")
  }

  if @strays.find(missing) is some(at) {
    hints.push("Check the name: {quotation(@album.lots[at], @album.lots[at].stamp)}")
  }

  if @oddities.find(missing) is some((at, cell)) {
    hints.push("Check the spelling: {quotation(@album.lots[at], cell)}")
  }

  hints
}

// For each offered lot, whether as a row of the inventory it would qualify for a "Check" hint.
pub fn are_worth_a_look(offered: [Lot], album: Album) -> List<Bool> {
  missing = album.missing()
  missing_by_stamp = missing.group_by(slot => slot.stamp)
  is_misnamed = slips.are_misnamed(offered, album.slots, missing)
  oddities = Oddities(offered, album.slots)
  List.filled_by(offered.size, at => {
    lot = offered[at]
    is_misnamed[at]
      or (missing_by_stamp.get(lot.stamp) is some(slots)
        and slots.any(slot => may_turn_out_to_fit(lot, slot) or oddities.may_misspell(at, slot)))
  })
}

fn may_turn_out_to_fit(lot: Lot, missing: Slot) -> Bool {
  lot.quantity > 0 and lot.might_fit(missing)
}

fn quotation(lot: Lot, cell: Str) -> Text {
  "line {lot.entry.line} of your inventory has \"{cell}\"."
}

fn names(sets: Set<Text>) -> Text {
  named = sets.keys().first_items(most_sets_named).join("; ")
  if sets.size > most_sets_named {
    "{named}; and {sets.size - most_sets_named} more"
  } else {
    named
  }
}

expect names(Set.of(["A", "B", "C"])) == "A; B; C"
expect names(Set.of(["A", "B", "C", "D", "E"])) == "A; B; C; and 2 more"
