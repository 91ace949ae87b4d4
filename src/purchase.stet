// Chooses what to buy from the dealers' offers.
//
// The sets of copies that can all be placed form a matroid, so it's best to go through the offers
// from the cheapest up, and to buy each copy that fills one more slot. That's done for the
// mandatory slots, and then for all of them with the money that's left.
part proofs/purchase

import ./album { Album, is_placement, mandatory_filled, useful_copies }
import ./matching { copies_used, filled_count, filled_from_first }
import ./money { Amount, Money }
import ./stamps { Lot, Offer, Slot }

// An offer, and how many of its copies to buy, which may be none.
pub data Item { offer: Offer, copies: Size = 0 }

pub type Purchase {
  pub readonly items: List<Item>,  // One for each offer, the cheapest first.
  pub readonly budget: Amount?,
  pub readonly before: read Album,
  pub readonly after: Album,
  pub readonly gained: List<Slot>,  // The slots that only `after` has filled.
}
  claim is_allowed(@items, @budget)

  // `after` is what she would have with those copies in her inventory.
  claim @after.lots == @before.lots + @items.map(item => item.lot()), @after.slots == @before.slots

  // It has emptied no slot, and filled one more for each copy.
  claim every at, filler in @before.lot_of { filler is none or @after.lot_of[at] is not none }
  claim @gained == newly_filled(@before, @after), @gained.size == @items.sum(item => item.copies)

  // No other purchase that's allowed fills more mandatory slots, however its copies are placed.
  claim every rival: List<Item> {
    every lot_of: List<Size?> {
      if have_same_offers(rival, @items)
          and is_allowed(rival, @budget)
          and is_placement(@before.lots + rival.map(item => item.lot()), @before.slots, lot_of) {
        mandatory_filled(@before.slots, lot_of) <= mandatory_filled(@before.slots, @after.lot_of)
      }
    }
  }

// No more than a dealer has, and for no more than the budget.
pub spec fn is_allowed(items: [Item], budget: Amount?) -> Bool {
  (every item in items { item.copies <= item.offer.lot.quantity })
    and (if budget is some(limit) { cents(items) <= limit.units })
}

pub spec fn cents(items: [Item]) -> Int { items.sum(item => item.offer.price.units * item.copies) }

pub spec fn have_same_offers(items: [Item], others: [Item]) -> Bool {
  items.size == others.size and every at, item in items { item.offer == others[at].offer }
}

pub spec fn newly_filled(before: Album, after: Album) -> [Slot] {
  range_list(0, before.slots.size)
    .filter(at => before.lot_of[at] is none and after.lot_of.get(at) is some(some(_)))
    .map(at => before.slots[at])
}

pub fn Purchase.new(before: Album, offers: [Offer], budget: Amount?) -> Purchase {
  claim identical(result.before, before), result.budget == budget
  claim is_permutation(result.items.map(item => item.offer), offers)

  // The sort is stable, so at the same price the earlier row is bought first.
  var items = offers.sorted_by(offer => offer.price).map(offer => Item { offer })
  available = before.lots + items.map(item => item.offer.lot)
  owned = before.lots.size
  mandatory = before.slots.find_where(slot => slot.is_optional) else before.slots.size
  useful = useful_copies(available, before.slots[..mandatory])
  buy_up_to(edit items, useful[owned..], budget)
  most_mandatory = useful[..owned].sum() + copies(items)
  proof no_rival_fills_more(before, items, useful, mandatory, budget)
  buy_up_to(edit items, useful_copies(available, before.slots)[owned..], budget)

  after = Album(before.lots + items.map(item => item.lot()), before.slots)
  gained = gained_slots(before, after)
  proof album.mandatory_come_first(before.slots, after.lot_of, mandatory)

  // That the copies really fill as many slots as was counted isn't proved, so it's checked.
  if gained.size != copies(items)
      or after.lot_of[..mandatory].count(filler => filler is not none) < most_mandatory {
    panic("each copy fills the slot that it was bought for")
  }

  Purchase { items, budget, before, after, gained }
}

// Raises each item's copies to its number in `useful`, or as near to it as the budget allows.
fn buy_up_to(edit items: List<Item>, useful: [Size], budget: Amount?) {
  proved require is_allowed(items, budget), useful.size == items.size
  proved require every at, item in items { useful[at] <= item.offer.lot.quantity }
  claim is_allowed(items, budget), have_same_offers(items, old items)
  claim if old count_of_copies(items) == 0 { is_greedy(items, useful, budget, items.size) }

  var spent = cost(items)
  for at in 0..items.size {
    invariant spent.units == cents(items), is_allowed(items, budget)
    invariant if old count_of_copies(items) == 0 {
      spent.units == cents(items[..at]) and is_greedy(items, useful, budget, at)
    }

    price = items[at].offer.price
    var more = Size(useful[at] - items[at].copies)
    if budget is some(limit) and price > 0 { more = min(more, (limit - spent).units / price.units) }
    items[at].copies += more
    spent += price * more
  }
}

pub fn cost(items: [Item]) -> Money {
  claim result.units == cents(items)

  items.sum(item => item.offer.price * item.copies)
}

fn copies(items: [Item]) -> Int { items.sum(item => item.copies) }

// The row that she would add to her inventory.
pub fn Item.lot(self) -> Lot { Lot { ..@offer.lot, quantity: @copies } }

fn gained_slots(before: Album, after: Album) -> List<Slot> {
  proved require after.slots == before.slots
  claim result == newly_filled(before, after)
  claim every at, filler in before.lot_of { filler is none or after.lot_of[at] is not none }

  var gained = List<Slot>()
  for at, slot in before.slots {
    match (before.lot_of[at], after.lot_of[at]) {
      (none, some(_)) => gained.push(slot)
      (some(_), none) => panic("more copies never empty a slot")
      else => {}
    }
  }

  gained
}
