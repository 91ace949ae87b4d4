// Chooses what to buy from the dealers' offers.
//
// The sets of copies that can all be placed form a matroid, so it's best to go through the offers
// from the cheapest up, and to buy each copy that fills one more slot. That's done for the
// mandatory slots, and then for all of them with the money that's left.
import ./album { Album, useful_copies }
import ./money { Amount, Money }
import ./stamps { Lot, Offer, Slot }

// An offer, and how many of its copies to buy, which may be none.
pub data Item { offer: Offer, copies: Size = 0 }

pub type Purchase {
  pub readonly items: List<Item>,  // One for each offer, the cheapest first.
  pub readonly budget: Amount?,
  pub readonly before: read Album,
  pub readonly after: Album,
  pub readonly gained: List<Slot>,  // The slots that only `after` has filled.
}

pub fn Purchase.new(before: Album, offers: [Offer], budget: Amount?) -> Purchase {
  // The sort is stable, so at the same price the earlier row is bought first.
  var items = offers.sorted_by(offer => offer.price).map(offer => Item { offer })
  available = before.lots + items.map(item => item.offer.lot)
  mandatory = before.slots.filter(slot => not slot.is_optional)
  buy_up_to(edit items, useful_copies(available, mandatory)[before.lots.size..], budget)
  buy_up_to(edit items, useful_copies(available, before.slots)[before.lots.size..], budget)

  after = Album(before.lots + items.map(item => item.lot()), before.slots)
  Purchase { items, budget, before, after, gained: gained_slots(before, after) }
}

// Raises each item's copies to its number in `useful`, or as near to it as the budget allows.
fn buy_up_to(edit items: List<Item>, useful: [Size], budget: Amount?) {
  var spent = cost(items)
  for at, edit item in items {
    price = item.offer.price
    var more = useful[at] - item.copies
    if budget is some(limit) and price > 0 { more = min(more, (limit - spent).units / price.units) }
    item.copies += more
    spent += price * more
  }
}

pub fn cost(items: [Item]) -> Money { items.sum(item => item.offer.price * item.copies) }

// The row that she would add to her inventory.
fn Item.lot(self) -> Lot { Lot { ..@offer.lot, quantity: @copies } }

fn gained_slots(before: Album, after: Album) -> List<Slot> {
  var gained = List<Slot>()
  for at, slot in before.slots {
    if before.lot_of[at] is none and after.lot_of[at] is not none { gained.push(slot) }
  }

  gained
}
