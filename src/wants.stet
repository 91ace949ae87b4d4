// What the want list says, before it's put into words: the empty slots set by set, with totals.
import ./album { Album }
import ./stamps { Slot }

// The part of the list that's about one set.
pub data Section { set: Text, wanted: List<Slot>, tally: Tally }

pub data Wants { sections: List<Section>, tally: Tally }
pub data Tally { mandatory: Count, optional: Count }
pub data Count { missing: Size, total: Size }

pub spec fn in_set(slots: [Slot], set: Str) -> [Slot] {
  slots.filter(slot => slot.listing.set == set)
}

pub spec fn is_in_catalog_order(slots: [Slot]) -> Bool {
  slots.sorted((a, b) => a.listing.line < b.listing.line)
}

pub spec fn Tally.is_of(self, missing: [Slot], slots: [Slot]) -> Bool {
  @mandatory.missing == missing.count(slot => not slot.is_optional)
    and @mandatory.total == slots.count(slot => not slot.is_optional)
    and @optional.missing == missing.count(slot => slot.is_optional)
    and @optional.total == slots.count(slot => slot.is_optional)
}

// A section has just its set's slots from `shown`, each once and in the catalog's order, and the
// set's totals.
pub spec fn Section.is_right(self, shown: [Slot], missing: [Slot], slots: [Slot]) -> Bool {
  not @wanted.is_empty()
    and is_permutation(@wanted, in_set(shown, @set))
    and is_in_catalog_order(@wanted)
    and @tally.is_of(in_set(missing, @set), in_set(slots, @set))
}

pub fn Wants.new(album: Album) -> Wants {
  claim every section in result.sections {
    section.is_right(album.missing(), album.missing(), album.slots)
  }

  // Every empty slot's set has a section, and only one.
  claim every slot in album.missing() {
    any section in result.sections { section.set == slot.listing.set }
  }

  claim every later, section in result.sections {
    every earlier in 0..later { result.sections[earlier].set != section.set }
  }

  claim result.tally.is_of(album.missing(), album.slots)

  missing = album.missing()
  missing_by_set = by_set(missing)
  slots_by_set = by_set(album.slots)
  var sections = List<Section>()
  for set, slots in slots_by_set {
    invariant every section in sections { not _rest.has(section.set) }
    invariant every slot in missing {
      _rest.has(slot.listing.set) or any section in sections { section.set == slot.listing.set }
    }

    wanted = missing_by_set.get(set) else continue
    next = Section { set, wanted, tally: tally(wanted, slots) }

    // The groups are sorted, which changes no count.
    proof order_keeps_tally(
      next.tally,
      wanted,
      slots,
      in_set(missing, set),
      in_set(album.slots, set),
    )

    sections.push(next)
  }

  Wants { sections, tally: tally(missing, album.slots) }
}

// The part of the want list that a purchase takes off it, with the totals for after the purchase.
pub fn Wants.met(gained: [Slot], after: Album) -> Wants {
  claim every section in result.sections { section.is_right(gained, after.missing(), after.slots) }

  // Every gained slot's set has a section, and only one.
  claim every slot in gained {
    if after.slots.has(slot) {
      any section in result.sections { section.set == slot.listing.set }
    }
  }

  claim every later, section in result.sections {
    every earlier in 0..later { result.sections[earlier].set != section.set }
  }

  claim result.tally.is_of(after.missing(), after.slots)

  missing = after.missing()
  missing_by_set = by_set(missing)
  gained_by_set = by_set(gained)
  slots_by_set = by_set(after.slots)
  var sections = List<Section>()
  for set, slots in slots_by_set {
    invariant every section in sections { not _rest.has(section.set) }
    invariant every slot in gained {
      if after.slots.has(slot) {
        _rest.has(slot.listing.set) or any section in sections { section.set == slot.listing.set }
      }
    }

    wanted = gained_by_set.get(set) else continue
    still_missing = missing_by_set.get(set) else List<Slot>()
    next = Section { set, wanted, tally: tally(still_missing, slots) }
    proof order_keeps_tally(
      next.tally,
      still_missing,
      slots,
      in_set(missing, set),
      in_set(after.slots, set),
    )
    sections.push(next)
  }

  Wants { sections, tally: tally(missing, after.slots) }
}

// The sets are in the order that the catalog first names them.
fn by_set(slots: [Slot]) -> Map<Text, List<Slot>> {
  claim every slot in slots { result.has(slot.listing.set) }
  claim every set, group in result {
    not group.is_empty()
      and is_permutation(group, in_set(slots, set))
      and is_in_catalog_order(group)
  }

  in_order = slots.sorted_by(slot => slot.listing.line)
  groups = in_order.group_by(slot => slot.listing.set)
  prove every set, group in groups { is_in_catalog_order(group) } by {
    set_keeps_order(in_order, set)
  }

  groups
}

fn tally(missing: [Slot], slots: [Slot]) -> Tally {
  claim result.is_of(missing, slots)

  Tally { mandatory: count(missing, slots, false), optional: count(missing, slots, true) }
}

fn count(missing: [Slot], slots: [Slot], is_optional: Bool) -> Count {
  Count {
    missing: missing.count(slot => slot.is_optional == is_optional),
    total: slots.count(slot => slot.is_optional == is_optional),
  }
}

proof fn order_keeps_tally(
  totals: Tally,
  missing: [Slot],
  slots: [Slot],
  same_missing: [Slot],
  same_slots: [Slot],
) {
  require totals.is_of(missing, slots)
  require is_permutation(missing, same_missing), is_permutation(slots, same_slots)
  claim totals.is_of(same_missing, same_slots)
}

proof fn set_keeps_order(slots: [Slot], set: Str) {
  require is_in_catalog_order(slots)
  claim is_in_catalog_order(in_set(slots, set))
}
