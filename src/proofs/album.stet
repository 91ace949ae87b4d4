// Why a matching of the slots in order of rank is the best placement, in each of Album's senses.
part of album

// No placement fills more of the first `count` slots, whatever `count` is.
spec fn is_fullest(lots: [Lot], slots: [Slot], lot_of: [Size?]) -> Bool {
  every other: List<Size?> {
    if is_placement(lots, slots, other) {
      every count in 0..=slots.size {
        filled_count(other[..count]) <= filled_count(lot_of[..count])
      }
    }
  }
}

// The mandatory slots come first.
proof fn fills_most_mandatory(lots: [Lot], slots: [Slot], lot_of: [Size?]) {
  require is_in_rank_order(slots), lot_of.size == slots.size, is_fullest(lots, slots, lot_of)
  claim every other: List<Size?> {
    if is_placement(lots, slots, other) {
      mandatory_filled(slots, other) <= mandatory_filled(slots, lot_of)
        and filled_count(other) <= filled_count(lot_of)
    }
  } by {
    spec mandatory = slots.find_where(slot => slot.is_optional) else slots.size

    // It's the fullest as far as the end of the mandatory slots.
    prove filled_count(other[..mandatory]) <= filled_count(lot_of[..mandatory])
    mandatory_come_first(slots, other, mandatory)
    mandatory_come_first(slots, lot_of, mandatory)
  }
}

// The slots that rank at least as high as a given one come first.
proof fn fills_most_by_rank(lots: [Lot], slots: [Slot], lot_of: [Size?]) {
  require is_in_rank_order(slots), lot_of.size == slots.size, is_fullest(lots, slots, lot_of)
  claim every other: List<Size?> {
    if is_placement(lots, slots, other) {
      every last in slots {
        filled_down_to(last, slots, other) <= filled_down_to(last, slots, lot_of)
      }
    }
  } by {
    prove every last in slots {
      filled_down_to(last, slots, other) <= filled_down_to(last, slots, lot_of)
    } by {
      spec count = slots.find_where(slot => outranks(last, slot)) else slots.size
      higher_come_first(last, slots, other, count)
      higher_come_first(last, slots, lot_of, count)
    }
  }
}

// The favorite's slots come first among the mandatory ones, and again among the optional ones.
proof fn fills_most_favorites(lots: [Lot], slots: [Slot], lot_of: [Size?]) {
  require is_in_rank_order(slots), lot_of.size == slots.size, is_fullest(lots, slots, lot_of)
  claim every other: List<Size?> {
    if is_placement(lots, slots, other) {
      favorite_filled(slots, other) <= favorite_filled(slots, lot_of)
        or mandatory_filled(slots, other) < mandatory_filled(slots, lot_of)
    }
  } by {
    spec mandatory = slots.find_where(slot => slot.is_optional) else slots.size
    spec first_end =
      slots.find_where(slot => slot.is_optional or not slot.is_favorite) else slots.size
    spec second_end =
      slots.find_where(slot => slot.is_optional and not slot.is_favorite) else slots.size

    // The favorite's slots are just two runs.
    prove every at, slot in slots {
      slot.is_favorite == (at < first_end or mandatory <= at < second_end)
    }

    // It's the fullest as far as the end of each of those two runs.
    prove filled_count(other[..first_end]) <= filled_count(lot_of[..first_end])
      and filled_count(other[..second_end]) <= filled_count(lot_of[..second_end])
    mandatory_come_first(slots, other, mandatory)
    mandatory_come_first(slots, lot_of, mandatory)
    favorites_come_first(slots, other, first_end, mandatory, second_end)
    favorites_come_first(slots, lot_of, first_end, mandatory, second_end)
  }
}

proof fn favorites_come_first(
  slots: [Slot],
  lot_of: [Size?],
  first_end: Int,
  mandatory: Int,
  second_end: Int,
) {
  require lot_of.size == slots.size, 0 <= first_end <= mandatory <= second_end <= slots.size
  require every at, slot in slots {
    slot.is_favorite == (at < first_end or mandatory <= at < second_end)
  }

  claim favorite_filled(slots, lot_of)
    == filled_count(lot_of[..first_end])
      + filled_count(lot_of[..second_end])
      - filled_count(lot_of[..mandatory])

  prove every end in 0..=slots.size {
    range_list(0, end).count(at => slots[at].is_favorite and lot_of.get(at) is some(some(_)))
      == filled_count(lot_of[..min(end, first_end)])
        + filled_count(lot_of[..min(end, second_end)])
        - filled_count(lot_of[..min(end, mandatory)])
  }
}

proof fn higher_come_first(last: Slot, slots: [Slot], lot_of: [Size?], count: Int) {
  require lot_of.size == slots.size, 0 <= count <= slots.size
  require every at, slot in slots { outranks(last, slot) == (at >= count) }
  claim filled_down_to(last, slots, lot_of) == filled_count(lot_of[..count])

  prove every end in 0..=slots.size {
    range_list(0, end)
        .count(at => not outranks(last, slots[at]) and lot_of.get(at) is some(some(_)))
      == filled_count(lot_of[..min(end, count)])
  }
}

pub proof fn mandatory_come_first(slots: [Slot], lot_of: [Size?], mandatory: Int) {
  require lot_of.size == slots.size, 0 <= mandatory <= slots.size
  require every at, slot in slots { slot.is_optional == (at >= mandatory) }
  claim mandatory_filled(slots, lot_of) == filled_count(lot_of[..mandatory])

  prove every end in 0..=slots.size {
    range_list(0, end).count(at => not slots[at].is_optional and lot_of.get(at) is some(some(_)))
      == filled_count(lot_of[..min(end, mandatory)])
  }
}
