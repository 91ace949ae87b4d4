// Finds the set that `--favorite` names. What first pick means is up to `rank`, in album.stet.
import unicode
import ./cell_text { tidy }
import ./stamps { Slot }

// Marks the slots of the set that she names, if she names one. Returns none if there's no such set.
pub fn with_favorite(take slots: List<Slot>, favorite: Text?) -> List<Slot>? {
  claim if favorite is none { result == some(old slots) }
  claim if favorite is some(name) {
    (result is not none) == any slot in old slots { is_in_set_named(slot, name) }
  }

  claim if favorite is some(name) and result is some(marked) {
    marked == (old slots).map(slot => Slot { ..slot, is_favorite: is_in_set_named(slot, name) })
  }

  name = favorite else return slots
  key = unicode.name_key(tidy(name))
  for edit slot in slots { slot.is_favorite = unicode.name_key(slot.listing.set) == key }
  if slots.any(slot => slot.is_favorite) { slots } else { none }
}

pub spec fn is_in_set_named(slot: Slot, name: Str) -> Bool {
  unicode.name_key(slot.listing.set) == unicode.name_key(tidy(name))
}
