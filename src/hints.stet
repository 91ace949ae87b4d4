// Explains why a stamp is on the list although she owns one that is, or may be, just like it.
import ./album { Album, positions_by_stamp }
import ./stamps { Lot, Slot }

const most_sets_named = 3

pub type Hints {
  lots: [Lot],
  by_stamp: Map<Text, List<Size>>,
  sets_using: List<Set<Text>>,  // For each lot, the sets that its copies are counted in.
}

pub fn Hints.new(album: Album) -> Hints {
  var sets_using = List.filled(album.lots.size, Set<Text>())
  for at, slot in album.slots {
    if album.lot_of[at] is some(lot) { sets_using[lot].add(slot.listing.set) }
  }

  Hints { lots: album.lots, by_stamp: positions_by_stamp(album.lots), sets_using }
}

pub fn Hints.about(self, missing: Slot) -> List<Text> {
  positions = @by_stamp.get(missing.stamp) else return []
  var rivals = Set<Text>(), hints = List<Text>()
  for at in positions {
    if @lots[at].fits(missing) { rivals.add_all(@sets_using[at]) }
  }

  if not rivals.is_empty() {
    hints.push("What you own of this is counted in: {names(rivals)}")
  }

  if positions.any(at => @lots[at].quantity > 0 and @lots[at].might_fit(missing)) {
    hints.push("Check before buying: a copy that you haven't fully identified could be this.")
  }

  hints
}

fn names(sets: Set<Text>) -> Text {
  named = sets.keys().first_items(most_sets_named).join("; ")
  if sets.size > most_sets_named {
    "{named}; and {sets.size - most_sets_named} more"
  } else {
    named
  }
}

expect names(Set.of(["A", "B", "C"])) == "A; B; C"
expect names(Set.of(["A", "B", "C", "D", "E"])) == "A; B; C; and 2 more"
