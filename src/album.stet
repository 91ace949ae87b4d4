// Places a collection's copies in a catalog's slots.
import ./matching
import ./stamps { Lot, Slot }

pub type Album {
  pub readonly lots: List<Lot>,
  pub readonly slots: List<Slot>,    // In order of rank.
  pub readonly lot_of: List<Size?>,  // For each slot, the position of the lot that fills it.
}

pub fn Album.new(take lots: List<Lot>, take slots: List<Slot>) -> Album {
  slots.sort_by_int(rank)
  problem = matching.Problem {
    candidates: fitting_lots(lots, slots),
    quantities: lots.map(lot => lot.quantity),
  }

  Album { lots, slots, lot_of: matching.assign(problem) }
}

// When there aren't enough copies, the lower rank wins, and then the earlier line of the catalog.
// A slot that demands more goes first, so that what's left to buy is the one that's easier to find.
fn rank(slot: Slot) -> Int {
  freedom = Int(slot.perforation is :whichever) + Int(slot.watermark is :whichever)
  if slot.is_optional { 3 + freedom } else { freedom }
}

// Returns, for each slot, the positions of the lots that fit it.
fn fitting_lots(lots: [Lot], slots: [Slot]) -> List<List<Size>> {
  by_stamp = positions_by_stamp(lots)
  slots.map(slot => lots_that_fit(slot, lots, by_stamp))
}

fn lots_that_fit(slot: Slot, lots: [Lot], by_stamp: Map<Text, List<Size>>) -> List<Size> {
  positions = by_stamp.get(slot.stamp) else return []
  positions.filter(at => lots[at].fits(slot))
}

pub fn positions_by_stamp(lots: [Lot]) -> Map<Text, List<Size>> {
  var by_stamp = Map<Text, List<Size>>()
  for at, lot in lots { by_stamp.get_or_insert(lot.stamp, []).push(at) }
  by_stamp
}

// Returns the slots that no copy fills, in order of rank.
pub fn Album.missing(self) -> List<Slot> {
  var missing = List<Slot>()
  for at, slot in @slots {
    if @lot_of[at] is none { missing.push(slot) }
  }

  missing
}
