// Finds the row of the inventory that may be a missing stamp, but for a slip in how it's written.
import unicode
import ./notation { Feature, is_words }
import ./stamps { Demand, Finding, Lot, Slot }

// The rows whose stamp is in no catalog row.
pub type Strays {
  pub readonly lots: [Lot],
  pub readonly slots: [Slot],
  first_by_name: Map<Text, Size>,
}
  claim every name: Text {
    @first_by_name.get(name) == @lots.find_where(lot => is_stray(lot, name, @slots))
  }

spec fn is_stray(lot: Lot, name: Str, slots: [Slot]) -> Bool {
  lot.quantity > 0
    and (every slot in slots { slot.stamp != lot.stamp })
    and bare_name(lot.stamp) == name
}

pub fn Strays.new(lots: [Lot], slots: [Slot]) -> Strays {
  claim result.lots == lots, result.slots == slots

  is_unlisted = are_unlisted(lots, slots)
  var first_by_name = Map<Text, Size>()
  for at, lot in lots {
    invariant every name: Text {
      first_by_name.get(name) == lots[..at].find_where(done => is_stray(done, name, slots))
    }

    if is_unlisted[at] { _ = first_by_name.get_or_insert(bare_name(lot.stamp), at) }
  }

  Strays { lots, slots, first_by_name }
}

// Returns the position of the first row that nearly has the missing stamp's name.
pub fn Strays.find(self, missing: Slot) -> Size? {
  claim result == @lots.find_where(lot => is_stray(lot, bare_name(missing.stamp), @slots))

  @first_by_name.get(bare_name(missing.stamp))
}

// For each lot, whether it's in no catalog row but nearly has the name of a missing stamp.
pub fn are_misnamed(lots: [Lot], slots: [Slot], missing: [Slot]) -> List<Bool> {
  claim result.size == lots.size
  claim every at, lot in lots {
    result[at] == any slot in missing { is_stray(lot, bare_name(slot.stamp), slots) }
  }

  is_unlisted = are_unlisted(lots, slots)
  names = Set.of(missing.map(slot => bare_name(slot.stamp)))
  List.filled_by(lots.size, at => is_unlisted[at] and names.has(bare_name(lots[at].stamp)))
}

// For each lot, whether it has copies of a stamp that's in no catalog row.
fn are_unlisted(lots: [Lot], slots: [Slot]) -> List<Bool> {
  listed = Set.of(slots.map(slot => slot.stamp[..]))
  lots.map(lot => lot.quantity > 0 and not listed.has(lot.stamp))
}

// A stamp's name without its letter case, spaces, hyphens and full stops.
fn bare_name(stamp: Str) -> Text {
  parts = unicode.split_where(stamp, c => c is ' ' | '.' | '-' | '\u{2010}' | '\u{2011}')
  unicode.name_key(parts.join(""))
}

expect bare_name("G.B.-1 a") == bare_name("gb\u{2011}1A")
expect bare_name("CÔTE 1") == bare_name("côte1")
expect bare_name("Cote 1") != bare_name("Côte 1")
expect bare_name("GB 1/2") != bare_name("GB 12")

// Which of a row's two varieties are unfamiliar: compared as words, and demanded by no slot, for
// any stamp, in the same column.
data Unfamiliar { in_perforation: Bool = false, in_watermark: Bool = false }

// The rows that have an unfamiliar variety.
pub type Oddities {
  pub readonly lots: [Lot],
  pub readonly slots: [Slot],
  unfamiliar: List<Unfamiliar>,     // For each lot.
  by_stamp: Map<Text, List<Size>>,  // The positions of just the lots that have any.
}
  claim @unfamiliar.size == @lots.size, lists_oddities(@by_stamp, @lots, @unfamiliar, @lots.size)
  claim every at, lot in @lots { are_unfamiliar(@unfamiliar[at], lot, @slots) }

spec fn lists_oddities(
  by_stamp: Map<Text, List<Size>>,
  lots: [Lot],
  unfamiliar: [Unfamiliar],
  count: Int,
) -> Bool {
  (every _, positions in by_stamp {
    positions.is_sorted() and every at in positions { at < count }
  })
    and (every at in 0..count {
      if unfamiliar[at] != Unfamiliar {} {
        by_stamp.get(lots[at].stamp) is some(positions) and positions.has(at)
      }
    })
}

pub fn Oddities.new(lots: [Lot], slots: [Slot]) -> Oddities {
  claim result.lots == lots, result.slots == slots

  unfamiliar = find_unfamiliar(lots, slots)
  var by_stamp = Map<Text, List<Size>>()
  for at, lot in lots {
    invariant lists_oddities(by_stamp, lots, unfamiliar, at)

    if unfamiliar[at] != Unfamiliar {} { by_stamp.get_or_insert(lot.stamp, []).push(at) }
  }

  Oddities { lots, slots, unfamiliar, by_stamp }
}

// Returns the position of the first row that may misspell the missing variety, and that cell.
pub fn Oddities.find(self, missing: Slot) -> (Size, Text)? {
  claim if result is some((at, cell)) {
    at < @lots.size and misspelled_cell(@lots[at], @unfamiliar[at], missing) == cell
  }

  claim every at, lot in @lots {
    if misspelled_cell(lot, @unfamiliar[at], missing) is not none {
      result is some((first, _)) and first <= at
    }
  }

  for at in try @by_stamp.get(missing.stamp) {
    if misspelled_cell(@lots[at], @unfamiliar[at], missing) is some(cell) { return (at, cell) }
  }

  none
}

// Whether the row at this position may misspell the missing variety, even if it isn't the first.
pub fn Oddities.may_misspell(self, at: Size, missing: Slot) -> Bool {
  misspelled_cell(@lots[at], @unfamiliar[at], missing) is not none
}

fn find_unfamiliar(lots: [Lot], slots: [Slot]) -> List<Unfamiliar> {
  claim result.size == lots.size
  claim every at, lot in lots { are_unfamiliar(result[at], lot, slots) }

  var perforations = Set<Demand>(), watermarks = Set<Demand>()
  for at, slot in slots {
    invariant every demand: Demand {
      perforations.has(demand) == any done in slots[..at] { done.perforation == demand }
    }

    invariant every demand: Demand {
      watermarks.has(demand) == any done in slots[..at] { done.watermark == demand }
    }

    perforations.add(slot.perforation)
    watermarks.add(slot.watermark)
  }

  lots.map(lot => Unfamiliar {
    in_perforation: is_unfamiliar(:perforation, lot.perforation, perforations),
    in_watermark: is_unfamiliar(:watermark, lot.watermark, watermarks),
  })
}

fn is_unfamiliar(feature: Feature, finding: Finding, demands: Set<Demand>) -> Bool {
  if finding is :identified(key) and demands.has(:exactly(key)) { return false }
  is_words(feature, finding)
}

spec fn are_unfamiliar(found: Unfamiliar, lot: Lot, slots: [Slot]) -> Bool {
  knows_perforation = any slot in slots {
    slot.perforation is :exactly(key) and lot.perforation == :identified(key)
  }

  knows_watermark = any slot in slots {
    slot.watermark is :exactly(key) and lot.watermark == :identified(key)
  }

  found.in_perforation == (not knows_perforation and is_words(:perforation, lot.perforation))
    and found.in_watermark == (not knows_watermark and is_words(:watermark, lot.watermark))
}

// Returns the unfamiliar cell that may be all that keeps these copies out of the slot.
fn misspelled_cell(lot: Lot, unfamiliar: Unfamiliar, missing: Slot) -> Text? {
  // She's never pointed to another stamp, or to one that she doesn't have.
  claim if result is not none { lot.stamp == missing.stamp and lot.quantity > 0 }

  cell = if missing.perforation is :exactly(_) and unfamiliar.in_perforation {
    lot.entry.spelling.perforation
  } else if missing.watermark is :exactly(_) and unfamiliar.in_watermark {
    lot.entry.spelling.watermark
  } else {
    return none
  }

  could_fit = lot.quantity > 0
    and (unfamiliar.in_perforation or missing.perforation.could_be_met_by(lot.perforation))
    and (unfamiliar.in_watermark or missing.watermark.could_be_met_by(lot.watermark))
    and lot.stamp == missing.stamp
  if could_fit { cell } else { none }
}
