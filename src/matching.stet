// Shares out lots of copies among slots, both known here only by their positions. It's a maximum
// bipartite matching by augmenting paths. Slots are filled in order, and a filled slot may swap its
// copy for another but is never emptied, so the earlier slot wins when there isn't enough for both.

pub data Problem {
  candidates: List<List<Size>>,  // For each slot, the lots that fit it.
  quantities: List<Size>,        // For each lot, how many copies it has.
}

type Matching {
  lot_of: List<Size?>,       // For each slot so far, the lot that fills it.
  holders: List<Set<Size>>,  // For each lot, the slots that it fills.

  // For each lot, the slot whose search showed that none of its copies can ever be freed.
  closed_by: List<Size?>,
}

// `wanted_by` has each lot that the search reached, with the slot that would take a copy from it.
// The search stops at the first lot that has a copy to spare.
type Search { wanted_by: Map<Size, Size>, spare: Size? }

// Returns the lot that fills each slot, or none for a slot that stays empty.
pub fn assign(problem: Problem) -> List<Size?> {
  var matching = Matching {
    lot_of: [],
    holders: List.filled(problem.quantities.size, Set<Size>()),
    closed_by: List.filled(problem.quantities.size, none),
  }

  for _ in 0..problem.candidates.size { matching.add_slot(problem) }

  matching.lot_of
}

// Adds the problem's next slot, and fills it if that can be done without emptying another.
fn Matching.add_slot(edit self, problem: Problem) {
  slot = @lot_of.size
  @lot_of.push(none)
  search = @search(problem, slot)
  match search.spare {
    some(lot) => @shift_copies(search.wanted_by, lot)
    none => for lot, _ in search.wanted_by { @closed_by[lot] = slot }
  }
}

// Looks for a spare copy that fits `start`, or that fits a slot whose copy does, and so on.
fn Matching.search(self, problem: Problem, start: Size) -> Search {
  var wanted_by = Map<Size, Size>(), queue: List<Size> = [start], done = 0
  while done < queue.size {
    slot = queue[done]
    for lot in problem.candidates[slot] {
      if @closed_by[lot] is not none or wanted_by.has(lot) { continue }
      wanted_by[lot] = slot
      if @holders[lot].size < problem.quantities[lot] { return Search { wanted_by, spare: lot } }
      queue.append(@holders[lot].keys())
    }

    done += 1
  }

  Search { wanted_by, spare: none }
}

// Gives the spare copy to the slot that wants it, and that slot's old copy to the next, until one
// goes to the slot that was empty.
fn Matching.shift_copies(edit self, wanted_by: Map<Size, Size>, spare: Size) {
  var lot = spare
  loop { lot = @move(wanted_by[lot], lot) else return }
}

// Fills the slot from this lot, and returns the lot that gets a copy back.
fn Matching.move(edit self, slot: Size, lot: Size) -> Size? {
  previous = @lot_of[slot]
  if previous is some(freed) { @holders[freed].swap_remove(slot) }
  @holders[lot].add(slot)
  @lot_of[slot] = lot
  previous
}
