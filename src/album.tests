import ./stamps { Listing }

fn lot(watermark: Str, quantity: Size = 1) -> Lot {
  Lot { stamp: "GB 1", perforation: :unidentified, watermark: :identified(watermark), quantity }
}

fn any_variety(set: Str) -> Slot {
  Slot { stamp: "GB 1", perforation: :whichever, watermark: :whichever, listing: Listing { set } }
}

fn demanding(watermark: Str, set: Str) -> Slot {
  Slot { ..any_variety(set), watermark: :exactly(watermark) }
}

fn optional(slot: Slot) -> Slot { Slot { ..slot, is_optional: true } }

fn sets_left_short(lots: List<Lot>, slots: List<Slot>) -> List<Text> {
  Album(lots, slots).missing().map(slot => slot.listing.set)
}

test "the rare watermark isn't spent on a slot that the common copy would satisfy" {
  var lots: List<Lot> = [lot("rare"), lot("common")]
  var slots: List<Slot> = [any_variety("A"), demanding("rare", "B")]
  if each(false, true) { lots.reverse() }
  if each(false, true) { slots.reverse() }
  expect sets_left_short(lots, slots).is_empty()
}

test "when sets compete for a copy, the earlier slot wins" {
  slots: List<Slot> = [any_variety("A"), any_variety("B"), any_variety("C")]
  expect sets_left_short([lot("common")], slots) == ["B", "C"]
  expect sets_left_short([lot("common", 2)], slots) == ["C"]
}

test "a slot that demands the variety beats one that accepts any" {
  expect sets_left_short([lot("rare")], [any_variety("A"), demanding("rare", "B")]) == ["A"]
}

fn on_line(line: Size, slot: Slot) -> Slot {
  Slot { ..slot, listing: Listing { ..slot.listing, line } }
}

test "a slot that demands both features beats one that demands one, and then the earlier row wins" {
  owned = Lot { ..lot("rare"), perforation: :identified("14") }
  var slots: List<Slot> = [
    on_line(2, any_variety("Neither")),
    on_line(3, demanding("rare", "Watermark")),
    on_line(4, Slot { ..any_variety("Perforation"), perforation: :exactly("14") }),
    on_line(5, demanding("rare", "Watermark again")),
    on_line(6, Slot { ..demanding("rare", "Both"), perforation: :exactly("14") }),
  ]

  if each(false, true) { slots.reverse() }
  if each(false, true) { slots = slots.map(optional) }
  winners: List<Text> = ["Both", "Watermark", "Perforation", "Watermark again", "Neither"]
  quantity = each(0..6)
  expect sets_left_short([Lot { ..owned, quantity }], slots) == winners[quantity..]
}

test "an optional slot only gets a copy that the mandatory ones can do without" {
  slots: List<Slot> = [optional(demanding("rare", "A")), any_variety("B")]
  expect sets_left_short([lot("rare")], slots) == ["A"]
  expect sets_left_short([lot("rare"), lot("common")], slots).is_empty()
}

fn favorite(slot: Slot) -> Slot { Slot { ..slot, is_favorite: true } }

test "the favorite's slots beat all others, and on each side the usual order decides" {
  owned = Lot { ..lot("rare"), perforation: :identified("14") }
  var slots: List<Slot> = [
    on_line(2, any_variety("Early")),
    on_line(3, Slot { ..demanding("rare", "Both"), perforation: :exactly("14") }),
    on_line(4, favorite(any_variety("Favorite, early"))),
    on_line(5, favorite(any_variety("Favorite, late"))),
    on_line(6, favorite(demanding("rare", "Favorite, rare"))),
    on_line(7, any_variety("Late")),
  ]

  if each(false, true) { slots.reverse() }
  if each(false, true) { slots = slots.map(optional) }
  winners: List<Text> = [
    "Favorite, rare", "Favorite, early", "Favorite, late", "Both", "Early", "Late",
  ]
  quantity = each(0..7)
  expect sets_left_short([Lot { ..owned, quantity }], slots) == winners[quantity..]
}

test "the favorite's optional slot never costs another set a mandatory one" {
  slots: List<Slot> = [favorite(optional(demanding("rare", "A"))), any_variety("B")]
  expect sets_left_short([lot("rare")], slots) == ["A"]
  expect sets_left_short([lot("rare"), lot("common")], slots).is_empty()
}

test "the favorite leaves the rare watermark to another set, if the common copy will do" {
  var lots: List<Lot> = [lot("rare"), lot("common")]
  if each(false, true) { lots.reverse() }
  expect sets_left_short(lots, [favorite(any_variety("A")), demanding("rare", "B")]).is_empty()
}

test "an empty collection or a lot of none fills nothing, and an empty catalog lacks nothing" {
  expect sets_left_short([], [any_variety("A")]) == ["A"]
  expect sets_left_short([lot("common", 0)], [any_variety("A")]) == ["A"]
  expect sets_left_short([lot("common")], []).is_empty()
}
