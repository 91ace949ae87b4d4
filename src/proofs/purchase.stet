// Why buying the cheapest useful copies first fills as many slots as the budget can.
part of purchase

// Each of the first `end` items has all of its useful copies, unless one more was too dear by then.
spec fn is_greedy(items: [Item], useful: [Size], budget: Amount?, end: Int) -> Bool {
  every at in 0..end {
    items[at].copies == useful[at]
      or (budget is some(limit)
        and limit.units < cents(items[..at + 1]) + items[at].offer.price.units)
  }
}

spec fn count_of_copies(items: [Item]) -> Int { items.sum(item => item.copies) }

spec fn is_cheapest_first(items: [Item]) -> Bool {
  every later in 0..items.size {
    every earlier in 0..later { items[earlier].offer.price <= items[later].offer.price }
  }
}

// `ours` has what was bought for the first `mandatory` slots, and `useful` is for just those slots.
proof fn no_rival_fills_more(
  before: Album,
  ours: [Item],
  useful: [Size],
  mandatory: Int,
  budget: Amount?,
) {
  spec owned = before.lots.size
  spec available = before.lots + ours.map(item => item.offer.lot)

  require 0 <= mandatory <= before.slots.size, useful.size == owned + ours.size
  require every at, slot in before.slots { slot.is_optional == (at >= mandatory) }
  require is_cheapest_first(ours), is_greedy(ours, useful[owned..], budget, ours.size)
  require every other: List<Size?> {
    if is_placement(available, before.slots[..mandatory], other) {
      every end in 0..=useful.size { filled_from_first(other, end) <= useful[..end].sum() }
    }
  }

  claim every rival: List<Item> {
    every lot_of: List<Size?> {
      if have_same_offers(rival, ours)
          and is_allowed(rival, budget)
          and is_placement(before.lots + rival.map(item => item.lot()), before.slots, lot_of) {
        mandatory_filled(before.slots, lot_of) <= useful[..owned].sum() + count_of_copies(ours)
      }
    }
  } by {
    spec theirs = lot_of[..mandatory]
    spec lots = before.lots + rival.map(item => item.lot())
    album.mandatory_come_first(before.slots, lot_of, mandatory)
    prove every at, lot in lots { copies_used(theirs, at) <= lot.quantity }
    prove every at, item in rival { copies_used(theirs, owned + at) <= item.copies }

    prove is_placement(available, before.slots[..mandatory], theirs)
    cheapest_fill_most(ours, useful, owned, rival, theirs, budget)
  }
}

// `theirs` places her own lots, which are the first `owned`, and those of a rival purchase. From no
// first lots does it fill more slots than they have useful copies.
spec fn is_rival(ours: [Item], useful: [Size], owned: Int, rival: [Item], theirs: [Size?]) -> Bool {
  have_same_offers(rival, ours)
    and 0 <= owned
    and useful.size == owned + ours.size
    and is_cheapest_first(ours)
    and (every at, item in rival { copies_used(theirs, owned + at) <= item.copies })
    and (every end in 0..=useful.size { filled_from_first(theirs, end) <= useful[..end].sum() })
}

// Take the first item that we couldn't afford in full. Each slot that the rival fills beyond ours
// costs it at least that item's price, and we have less than that left.
proof fn cheapest_fill_most(
  ours: [Item],
  useful: [Size],
  owned: Int,
  rival: [Item],
  theirs: [Size?],
  budget: Amount?,
) {
  require is_rival(ours, useful, owned, rival, theirs), is_allowed(rival, budget)
  require is_greedy(ours, useful[owned..], budget, ours.size)
  claim filled_from_first(theirs, useful.size) <= useful[..owned].sum() + count_of_copies(ours)

  short = range_list(0, ours.size).find_where(at => ours[at].copies != useful[owned + at])
  if short is some(at) {
    price = ours[at].offer.price.units
    cheaper_part(ours, useful, owned, rival, theirs, at, price)
    dearer_part(ours, useful, owned, rival, theirs, at, ours.size)
    prove price * (filled_from_first(theirs, useful.size) - useful[..owned + at].sum())
      < price * (ours[at].copies + 1)
  } else {
    cheaper_part(ours, useful, owned, rival, theirs, ours.size, 99_999_999_999)
  }
}

// On the items that we bought in full, the rival saves at most `price` for each slot that it lacks.
proof fn cheaper_part(
  ours: [Item],
  useful: [Size],
  owned: Int,
  rival: [Item],
  theirs: [Size?],
  end: Int,
  price: Int,
) {
  require is_rival(ours, useful, owned, rival, theirs), 0 <= end <= ours.size, price >= 0
  require every at in 0..end {
    ours[at].copies == useful[owned + at] and ours[at].offer.price.units <= price
  }

  claim useful[..owned + end].sum() == useful[..owned].sum() + count_of_copies(ours[..end])
  claim cents(ours[..end]) - cents(rival[..end])
    <= price * (useful[..owned + end].sum() - filled_from_first(theirs, owned + end))

  if end > 0 {
    last = ours[end - 1].offer.price.units
    cheaper_part(ours, useful, owned, rival, theirs, end - 1, last)
    one_more_source(theirs, owned + end - 1)
    prove cents(ours[..end]) - cents(rival[..end])
      <= last * (useful[..owned + end].sum() - filled_from_first(theirs, owned + end))
  }
}

// From `start` on, the rival pays at least that item's price for each slot.
proof fn dearer_part(
  ours: [Item],
  useful: [Size],
  owned: Int,
  rival: [Item],
  theirs: [Size?],
  start: Int,
  end: Int,
) {
  require is_rival(ours, useful, owned, rival, theirs), 0 <= start < ours.size
  require start <= end <= ours.size
  claim cents(rival[..end]) - cents(rival[..start])
    >= ours[start].offer.price.units
      * (filled_from_first(theirs, owned + end) - filled_from_first(theirs, owned + start))

  if end > start {
    dearer_part(ours, useful, owned, rival, theirs, start, end - 1)
    one_more_source(theirs, owned + end - 1)
  }
}

proof fn one_more_source(lot_of: [Size?], lot: Int) {
  claim filled_from_first(lot_of, lot + 1)
    == filled_from_first(lot_of, lot) + copies_used(lot_of, lot)
}
