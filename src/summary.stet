// What a list says about the sets, before it's put into words: some slots, set by set, with totals.
import ./album { Album }
import ./purchase { Purchase }
import ./stamps { Slot }

// The part of a list that's about one set. The want list shows the slots that are missing, and the
// shopping list those that are gained.
pub data Section { set: Text, shown: List<Slot>, tally: Tally }

pub data Summary { sections: List<Section>, tally: Tally }
pub data Tally { mandatory: Count, optional: Count }
pub data Count { missing: Size, total: Size }

pub spec fn in_set(slots: [Slot], set: Str) -> [Slot] {
  slots.filter(slot => slot.listing.set == set)
}

pub spec fn is_in_catalog_order(slots: [Slot]) -> Bool {
  slots.sorted((a, b) => a.listing.line < b.listing.line)
}

pub spec fn Tally.is_of(self, missing: [Slot], slots: [Slot]) -> Bool {
  @mandatory.missing == missing.count(slot => not slot.is_optional)
    and @mandatory.total == slots.count(slot => not slot.is_optional)
    and @optional.missing == missing.count(slot => slot.is_optional)
    and @optional.total == slots.count(slot => slot.is_optional)
}

// A section has just its set's slots from `shown`, each once and in the catalog's order, and the
// set's totals.
pub spec fn Section.is_right(self, shown: [Slot], missing: [Slot], slots: [Slot]) -> Bool {
  not @shown.is_empty()
    and is_permutation(@shown, in_set(shown, @set))
    and is_in_catalog_order(@shown)
    and @tally.is_of(in_set(missing, @set), in_set(slots, @set))
}

// Every section is right, and so are the totals. Each shown slot's set has a section, and only one.
pub spec fn Summary.is_right(self, shown: [Slot], missing: [Slot], slots: [Slot]) -> Bool {
  (every section in @sections { section.is_right(shown, missing, slots) })
    and (every slot in shown {
      any section in @sections { section.set == slot.listing.set }
    })
    and (every later, section in @sections {
      every earlier in 0..later { @sections[earlier].set != section.set }
    })
    and @tally.is_of(missing, slots)
}

// Returns the slots that are empty, with today's totals.
pub fn Summary.of_missing(album: Album) -> Summary {
  claim result.is_right(album.missing(), album.missing(), album.slots)

  missing = album.missing()
  missing_by_set = BySet(missing)
  summarize(missing_by_set, missing_by_set, BySet(album.slots))
}

// Returns the slots that a purchase fills, with the totals for after the purchase.
pub fn Summary.of_gains(purchase: Purchase) -> Summary {
  claim result.is_right(purchase.gained, purchase.after.missing(), purchase.after.slots)

  missing = purchase.after.missing()
  summarize(BySet(purchase.gained), BySet(missing), BySet(purchase.after.slots))
}

fn summarize(shown: BySet, missing: BySet, catalog: BySet) -> Summary {
  proved require every slot in shown.slots { catalog.slots.has(slot) }
  claim result.is_right(shown.slots, missing.slots, catalog.slots)

  var sections = List<Section>()
  for set, slots in catalog.groups {
    invariant every section in sections { not _rest.has(section.set) }
    invariant every slot in shown.slots {
      _rest.has(slot.listing.set) or any section in sections { section.set == slot.listing.set }
    }

    listed = shown.groups.get(set) else continue
    empty = missing.group(set)
    next = Section { set, shown: listed, tally: tally(empty, slots) }

    // The groups are sorted, which changes no count.
    proof order_keeps_tally(
      next.tally,
      empty,
      slots,
      in_set(missing.slots, set),
      in_set(catalog.slots, set),
    )

    sections.push(next)
  }

  Summary { sections, tally: tally(missing.slots, catalog.slots) }
}

// Some slots, and a group of them for each set. The sets are in the order that the slots' rows
// first name them.
type BySet { slots: [Slot], groups: Map<Text, List<Slot>> }
  claim every slot in @slots { @groups.has(slot.listing.set) }
  claim every set, group in @groups {
    not group.is_empty()
      and is_permutation(group, in_set(@slots, set))
      and is_in_catalog_order(group)
  }

fn BySet.new(slots: [Slot]) -> BySet {
  claim result.slots == slots

  in_order = slots.sorted_by(slot => slot.listing.line)
  groups = in_order.group_by(slot => slot.listing.set)
  prove every set, group in groups { is_in_catalog_order(group) } by {
    set_keeps_order(in_order, set)
  }

  BySet { slots, groups }
}

fn BySet.group(self, set: Str) -> [Slot] {
  from self
  claim is_permutation(result, in_set(@slots, set))

  @groups.get(set) else return []
}

fn tally(missing: [Slot], slots: [Slot]) -> Tally {
  claim result.is_of(missing, slots)

  Tally { mandatory: count(missing, slots, false), optional: count(missing, slots, true) }
}

fn count(missing: [Slot], slots: [Slot], is_optional: Bool) -> Count {
  Count {
    missing: missing.count(slot => slot.is_optional == is_optional),
    total: slots.count(slot => slot.is_optional == is_optional),
  }
}

proof fn order_keeps_tally(
  totals: Tally,
  missing: [Slot],
  slots: [Slot],
  same_missing: [Slot],
  same_slots: [Slot],
) {
  require totals.is_of(missing, slots)
  require is_permutation(missing, same_missing), is_permutation(slots, same_slots)
  claim totals.is_of(same_missing, same_slots)
}

proof fn set_keeps_order(slots: [Slot], set: Str) {
  require is_in_catalog_order(slots)
  claim is_in_catalog_order(in_set(slots, set))
}
