// What holds of a matching as it grows, and why it ends up as full as it can be.
part of matching

// The placement is allowed, and `holders` agrees with it.
spec fn Matching.is_consistent(self, problem: Problem) -> Bool {
  problem.is_well_formed()
    and problem.allows(@lot_of)
    and @holders.size == problem.quantities.size
    and @closed_by.size == problem.quantities.size
    and (every lot, slots in @holders { slots.size == copies_used(@lot_of, lot) })
    and (every lot, slots in @holders {
      every slot: Size {
        slots.has(slot) == (slot < @lot_of.size and @lot_of[slot] == some(lot))
      }
    })
}

// Nothing is to be gained from a closed lot. It's used up, by earlier slots that have only closed
// lots to turn to, and an empty slot has only closed lots too.
spec fn Matching.is_settled(self, problem: Problem) -> Bool {
  (every lot, closer in @closed_by {
    if closer is some(slot) {
      slot < @lot_of.size and @holders[lot].size == problem.quantities[lot]
    }
  }) and (every slot in 0..@lot_of.size { @is_slot_settled(problem, slot) })
}

spec fn Matching.is_slot_settled(self, problem: Problem, slot: Int) -> Bool {
  match @lot_of[slot] {
    none => @are_closed(problem.candidates(slot), slot)
    some(lot) => if @closed_by[lot] is some(closer) {
      slot < closer and @are_closed(problem.candidates(slot), closer)
    }
  }
}

spec fn Matching.are_closed(self, lots: [Size], latest: Int) -> Bool {
  every lot in lots { @closed_by[lot] is some(closer) and closer <= latest }
}

// Each lot is open and fits the slot that wants it, which is `start` or holds another of the lots.
spec fn Matching.leads_back(
  self,
  problem: Problem,
  wanted_by: Map<Size, Size>,
  start: Size,
) -> Bool {
  every lot, slot in wanted_by {
    lot < @closed_by.size
      and @closed_by[lot] is none
      and @is_reached(wanted_by, start, slot)
      and slot < problem.kind_of.size
      and problem.candidates(slot).has(lot)
  }
}

spec fn Matching.is_reached(self, wanted_by: Map<Size, Size>, start: Size, slot: Int) -> Bool {
  0 <= slot < @lot_of.size
    and (slot == start or (@lot_of[slot] is some(held) and wanted_by.has(held)))
}

spec fn Matching.has_tried(self, wanted_by: Map<Size, Size>, lots: [Size]) -> Bool {
  every lot in lots { @closed_by[lot] is not none or wanted_by.has(lot) }
}

// Each lot that was reached is used up, and the slots that hold its copies are in the queue.
spec fn Matching.has_queued(
  self,
  problem: Problem,
  wanted_by: Map<Size, Size>,
  queue: [Size],
) -> Bool {
  (every lot, _ in wanted_by { @holders[lot].size == problem.quantities[lot] })
    and (every slot, filler in @lot_of {
      if filler is some(lot) and wanted_by.has(lot) { queue.has(slot) }
    })
}

// Apart from `start`, slots have only moved among the lots that the search reached.
spec fn Matching.only_shifted(
  self,
  before: Matching,
  wanted_by: Map<Size, Size>,
  start: Size,
) -> Bool {
  @closed_by == before.closed_by
    and (every lot, slots in @holders {
      wanted_by.has(lot) or slots.size == before.holders[lot].size
    })
    and (every slot, filler in @lot_of {
      slot == start
        or filler == before.lot_of[slot]
        or (filler is some(lot) and wanted_by.has(lot) and before.lot_of[slot] is not none)
    })
}

// Why a settled matching can't be beaten. Take the first `count` slots, and the lots that they
// closed. Another placement can't get more copies from those lots, since they're used up. And a
// slot that it fills from any other lot is filled from one here too, or its lots would be closed.
proof fn settled_is_best(matching: Matching, problem: Problem, other: [Size?], count: Int) {
  require matching.is_consistent(problem), matching.is_settled(problem)
  require problem.allows(other), other.size == matching.lot_of.size, 0 <= count <= other.size
  claim filled_count(other[..count]) <= filled_count(matching.lot_of[..count])

  lots = problem.quantities.size
  is_closed = matching.closed_by.map(closer => closer is some(slot) and slot < count)
  theirs = other[..count]
  ours = matching.lot_of[..count]
  prove every lot in 0..lots {
    if is_closed[lot] { copies_used(theirs, lot) <= copies_used(ours, lot) }
  } by {
    prove every slot in count..other.size {
      not (matching.lot_of[slot] is some(used) and used == lot)
    }
  }

  lot_by_lot(theirs, ours, is_closed, lots)
  slot_by_slot(theirs, ours, is_closed)
}

// Whether the slot is filled from a closed lot that's before `end`.
spec fn is_from_closed(filler: Size?, is_closed: [Bool], end: Int) -> Bool {
  filler is some(lot) and lot < end and lot < is_closed.size and is_closed[lot]
}

spec fn from_closed(lot_of: [Size?], is_closed: [Bool], end: Int) -> Int {
  lot_of.count(filler => is_from_closed(filler, is_closed, end))
}

proof fn one_more_lot(lot_of: [Size?], is_closed: [Bool], lot: Int) {
  require 0 <= lot < is_closed.size
  claim from_closed(lot_of, is_closed, lot + 1)
    == from_closed(lot_of, is_closed, lot)
      + if is_closed[lot] { copies_used(lot_of, lot) } else { 0 }
}

proof fn lot_by_lot(theirs: [Size?], ours: [Size?], is_closed: [Bool], end: Int) {
  require 0 <= end <= is_closed.size
  require every lot in 0..end {
    if is_closed[lot] { copies_used(theirs, lot) <= copies_used(ours, lot) }
  }

  claim from_closed(theirs, is_closed, end) <= from_closed(ours, is_closed, end)

  if end > 0 {
    lot_by_lot(theirs, ours, is_closed, end - 1)

    // Both sides grow by the last lot's copies.
    one_more_lot(ours, is_closed, end - 1)
    one_more_lot(theirs, is_closed, end - 1)  // The prover can do without this side.
  }
}

proof fn slot_by_slot(theirs: [Size?], ours: [Size?], is_closed: [Bool]) {
  require theirs.size == ours.size
  require every slot, filler in theirs {
    if filler is not none and not is_from_closed(filler, is_closed, is_closed.size) {
      ours[slot] is not none and not is_from_closed(ours[slot], is_closed, is_closed.size)
    }
  }

  claim filled_count(theirs) - from_closed(theirs, is_closed, is_closed.size)
    <= filled_count(ours) - from_closed(ours, is_closed, is_closed.size)

  if theirs.size > 0 {
    slot_by_slot(theirs[..theirs.size - 1], ours[..ours.size - 1], is_closed)
  }
}
