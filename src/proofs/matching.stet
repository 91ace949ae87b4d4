// Why a settled matching can't be beaten. Take the first `count` slots, and the lots that they
// closed. Another placement can't get more copies from those lots, since they're used up. And a
// slot that it fills from any other lot is filled from one here too, or its lots would be closed.
part of matching

proof fn settled_is_best(matching: Matching, problem: Problem, other: [Size?], count: Int) {
  require matching.is_consistent(problem), matching.is_settled(problem)
  require problem.allows(other), other.size == matching.lot_of.size, 0 <= count <= other.size
  claim filled_count(other[..count]) <= filled_count(matching.lot_of[..count])

  lots = problem.quantities.size
  is_closed = matching.closed_by.map(closer => closer is some(slot) and slot < count)
  theirs = other[..count]
  ours = matching.lot_of[..count]
  prove every lot in 0..lots {
    if is_closed[lot] { copies_used(theirs, lot) <= copies_used(ours, lot) }
  } by {
    prove every slot in count..other.size {
      not (matching.lot_of[slot] is some(used) and used == lot)
    }
  }

  lot_by_lot(theirs, ours, is_closed, lots)
  slot_by_slot(theirs, ours, is_closed)
}

// Whether the slot is filled from a closed lot that's before `end`.
spec fn is_from_closed(filler: Size?, is_closed: [Bool], end: Int) -> Bool {
  filler is some(lot) and lot < end and lot < is_closed.size and is_closed[lot]
}

spec fn from_closed(lot_of: [Size?], is_closed: [Bool], end: Int) -> Int {
  lot_of.count(filler => is_from_closed(filler, is_closed, end))
}

proof fn one_more_lot(lot_of: [Size?], is_closed: [Bool], lot: Int) {
  require 0 <= lot < is_closed.size
  claim from_closed(lot_of, is_closed, lot + 1)
    == from_closed(lot_of, is_closed, lot)
      + if is_closed[lot] { copies_used(lot_of, lot) } else { 0 }
}

proof fn lot_by_lot(theirs: [Size?], ours: [Size?], is_closed: [Bool], end: Int) {
  require 0 <= end <= is_closed.size
  require every lot in 0..end {
    if is_closed[lot] { copies_used(theirs, lot) <= copies_used(ours, lot) }
  }

  claim from_closed(theirs, is_closed, end) <= from_closed(ours, is_closed, end)

  if end > 0 {
    lot_by_lot(theirs, ours, is_closed, end - 1)

    // Both sides grow by the last lot's copies.
    one_more_lot(ours, is_closed, end - 1)
    one_more_lot(theirs, is_closed, end - 1)
  }
}

proof fn slot_by_slot(theirs: [Size?], ours: [Size?], is_closed: [Bool]) {
  require theirs.size == ours.size
  require every slot, filler in theirs {
    if filler is not none and not is_from_closed(filler, is_closed, is_closed.size) {
      ours[slot] is not none and not is_from_closed(ours[slot], is_closed, is_closed.size)
    }
  }

  claim filled_count(theirs) - from_closed(theirs, is_closed, is_closed.size)
    <= filled_count(ours) - from_closed(ours, is_closed, is_closed.size)

  if theirs.size > 0 {
    slot_by_slot(theirs[..theirs.size - 1], ours[..ours.size - 1], is_closed)
  }
}
