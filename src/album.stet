// Places a collection's copies in a catalog's slots.
part proofs/album

import ./matching { copies_used, filled_count, filled_from_first }
import ./stamps { Demand, Lot, Slot }

pub type Album {
  pub readonly lots: List<Lot>,
  pub readonly slots: List<Slot>,    // In order of rank.
  pub readonly lot_of: List<Size?>,  // For each slot, the position of the lot that fills it.
}
  claim is_placement(@lots, @slots, @lot_of), is_in_rank_order(@slots)

  // No other placement fills more mandatory slots, or more slots in all.
  claim every other: List<Size?> {
    if is_placement(@lots, @slots, other) {
      mandatory_filled(@slots, other) <= mandatory_filled(@slots, @lot_of)
        and filled_count(other) <= filled_count(@lot_of)
    }
  }

  // Nor does any fill more of the slots that rank at least as high as a given one. So a slot is
  // only ever left empty for the sake of those that it doesn't outrank.
  claim every other: List<Size?> {
    if is_placement(@lots, @slots, other) {
      every last in @slots {
        filled_down_to(last, @slots, other) <= filled_down_to(last, @slots, @lot_of)
      }
    }
  }

  // Her favorite set never goes without a copy that it could just as well have had. To fill more of
  // its slots, another placement has to fill fewer mandatory ones.
  claim every other: List<Size?> {
    if is_placement(@lots, @slots, other) {
      favorite_filled(@slots, other) <= favorite_filled(@slots, @lot_of)
        or mandatory_filled(@slots, other) < mandatory_filled(@slots, @lot_of)
    }
  }

  // She's never sent to buy a stamp that she has to spare.
  claim every at, slot in @slots {
    if @lot_of[at] is none { not has_spare(@lots, @lot_of, slot) }
  }

  // If she's sent to buy one that she owns, her copy is in a slot that no spare copy would fill,
  // and that has as good a right to it.
  claim every empty, wanted in @slots {
    every holder, filler in @lot_of {
      if @lot_of[empty] is none and filler is some(lot) and @lots[lot].fits(wanted) {
        not has_spare(@lots, @lot_of, @slots[holder]) and not outranks(wanted, @slots[holder])
      }
    }
  }

// Each slot is empty or has a copy that fits it, and no lot fills more slots than it has copies.
pub spec fn is_placement(lots: [Lot], slots: [Slot], lot_of: [Size?]) -> Bool {
  lot_of.size == slots.size
    and (every at, filler in lot_of {
      if filler is some(lot) { lot < lots.size and lots[lot].fits(slots[at]) }
    })
    and (every at, lot in lots { copies_used(lot_of, at) <= lot.quantity })
}

pub spec fn mandatory_filled(slots: [Slot], lot_of: [Size?]) -> Int {
  range_list(0, slots.size)
    .count(at => not slots[at].is_optional and lot_of.get(at) is some(some(_)))
}

pub spec fn favorite_filled(slots: [Slot], lot_of: [Size?]) -> Int {
  range_list(0, slots.size).count(at => slots[at].is_favorite and lot_of.get(at) is some(some(_)))
}

pub spec fn has_spare(lots: [Lot], lot_of: [Size?], slot: Slot) -> Bool {
  any at, lot in lots { lot.fits(slot) and copies_used(lot_of, at) < lot.quantity }
}

// README.md's order: mandatory first, then the favorite set's, then the slot that demands more,
// then the earlier row.
pub spec fn outranks(slot: Slot, other: Slot) -> Bool {
  if slot.is_optional != other.is_optional { return other.is_optional }
  if slot.is_favorite != other.is_favorite { return slot.is_favorite }
  if demands(slot) != demands(other) { return demands(slot) > demands(other) }
  slot.listing.line < other.listing.line
}

pub spec fn is_in_rank_order(slots: [Slot]) -> Bool {
  every later in 0..slots.size {
    every earlier in 0..later { not outranks(slots[later], slots[earlier]) }
  }
}

pub spec fn demands(slot: Slot) -> Int {
  match (slot.perforation, slot.watermark) {
    (:exactly(_), :exactly(_)) => 2
    (:whichever, :whichever) => 0
    else => 1
  }
}

// Counts the filled slots among `last` and all that rank as high or higher.
pub spec fn filled_down_to(last: Slot, slots: [Slot], lot_of: [Size?]) -> Int {
  range_list(0, slots.size)
    .count(at => not outranks(last, slots[at]) and lot_of.get(at) is some(some(_)))
}

pub fn Album.new(take lots: List<Lot>, take slots: List<Slot>) -> Album {
  claim result.lots == old lots, is_permutation(result.slots, old slots)
  claim if is_in_rank_order(old slots) { result.slots == old slots }

  slots.sort_by_int(rank)
  problem = matching_problem(lots, slots)
  lot_of = matching.assign(problem)

  proof fills_most_mandatory(lots, slots, lot_of)
  proof fills_most_by_rank(lots, slots, lot_of)
  proof fills_most_favorites(lots, slots, lot_of)

  Album { lots, slots, lot_of }
}

// The four groups of slots, in the order that they get copies.
table group(is_optional: Bool, is_favorite: Bool) -> Int {
  false | true  => 0
  false | false => 1
  true  | true  => 2
  true  | false => 3
}

const tiers_per_group = 3       // A slot leaves 0, 1 or 2 of its features open.
const lines_per_tier = 1 << 57  // More than any Size.

// When there aren't enough copies, the lower rank wins. Mandatory slots come before optional ones,
// and within each of those the favorite's come first. Next, a slot that demands more goes first, so
// that what's left to buy is the one that's easier to find. Last, the earlier line wins.
//
// The group, the open features and the line are packed like the digits of one number, since that
// sorts faster than a tuple.
fn rank(slot: Slot) -> Int {
  open_features = Int(slot.perforation is :whichever) + Int(slot.watermark is :whichever)
  tier = group(slot.is_optional, slot.is_favorite) * tiers_per_group + open_features
  tier * lines_per_tier + slot.listing.line
}

spec fn lists_what_fits(positions: [Size], lots: [Lot], slot: Slot) -> Bool {
  (every at in positions { at < lots.size and lots[at].fits(slot) })
    and (every at, lot in lots {
      if lot.fits(slot) { positions.has(at) }
    })
}

pub spec fn is_index(by_stamp: Map<Text, List<Size>>, lots: [Lot]) -> Bool {
  (every _, positions in by_stamp {
    every at in positions { at < lots.size }
  })
    and (every at, lot in lots {
      by_stamp.get(lot.stamp) is some(positions) and positions.has(at)
    })
}

// All that decides which copies fit a slot.
type Kind = (Text, Demand, Demand)

fn kind(slot: Slot) -> Kind { (slot.stamp, slot.perforation, slot.watermark) }

fn matching_problem(lots: [Lot], slots: [Slot]) -> matching.Problem {
  claim result.is_well_formed(), result.kind_of.size == slots.size
  claim result.quantities == lots.map(lot => lot.quantity)
  claim every at, slot in slots { lists_what_fits(result.candidates(at), lots, slot) }

  by_stamp = positions_by_stamp(lots)
  var kinds = Map<Kind, Size>(), kind_of = List<Size>(), fitting = List<List<Size>>()
  for done, slot in slots {
    invariant kind_of.size == done

    invariant every at, known in kind_of {
      known < fitting.size and lists_what_fits(fitting[known], lots, slots[at])
    }

    invariant every other: Slot {
      if kinds.get(kind(other)) is some(known) {
        known < fitting.size and lists_what_fits(fitting[known], lots, other)
      }
    }

    known = kinds.get_or_insert(kind(slot), fitting.size)
    if known == fitting.size { fitting.push(lots_that_fit(slot, lots, by_stamp)) }
    kind_of.push(known)
  }

  matching.Problem { kind_of, fitting, quantities: lots.map(lot => lot.quantity) }
}

fn lots_that_fit(slot: Slot, lots: [Lot], by_stamp: Map<Text, List<Size>>) -> List<Size> {
  proved require is_index(by_stamp, lots)
  claim lists_what_fits(result, lots, slot)

  positions = by_stamp.get(slot.stamp) else return []
  positions.filter(at => lots[at].fits(slot))
}

pub fn positions_by_stamp(lots: [Lot]) -> Map<Text, List<Size>> {
  claim is_index(result, lots)

  var by_stamp = Map<Text, List<Size>>()
  for at, lot in lots {
    invariant is_index(by_stamp, lots[..at])

    by_stamp.get_or_insert(lot.stamp, []).push(at)
  }

  by_stamp
}

// Brings in the lots one after another, and returns how many more slots can be filled with each.
pub fn useful_copies(lots: [Lot], slots: [Slot]) -> List<Size> {
  claim result.size == lots.size, every at, lot in lots { result[at] <= lot.quantity }

  // No placement fills more slots from the lots before `end`, whatever `end` is.
  claim every other: List<Size?> {
    if is_placement(lots, slots, other) {
      every end in 0..=lots.size { filled_from_first(other, end) <= result[..end].sum() }
    }
  }

  matching.useful_copies(matching_problem(lots, slots))
}

// Returns the slots that no copy fills, in order of rank.
pub fn Album.missing(self) -> List<Slot> {
  claim result == range_list(0, @slots.size).filter(at => @lot_of[at] is none).map(at => @slots[at])

  var missing = List<Slot>()
  for at, slot in @slots {
    if @lot_of[at] is none { missing.push(slot) }
  }

  missing
}
