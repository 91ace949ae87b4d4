// Why a matching of the mirrored problem, in which copies look for slots, can't be beaten either.
part of matching

spec fn count_of_kind(kind_of: [Size], kind: Int) -> Int { kind_of.count(each => each == kind) }

// Each lot lists every kind before `end` that it fits, and nothing that isn't a kind.
spec fn lists_kinds(by_lot: [List<Size>], by_kind: [List<Size>], end: Int) -> Bool {
  (every kinds in by_lot {
    every kind in kinds { kind < by_kind.size }
  })
    and (every kind in 0..end {
      every lot in by_kind[kind] { lot < by_lot.size and by_lot[lot].has(kind) }
    })
}

spec fn Problem.is_mirror_of(self, problem: Problem) -> Bool {
  @fitting.size == problem.quantities.size
    and @quantities.size == problem.fitting.size
    and lists_kinds(@fitting, problem.fitting, problem.fitting.size)
    and (every kind, count in @quantities { count == count_of_kind(problem.kind_of, kind) })
}

// Every slot of the problem has been added.
spec fn Matching.is_complete(self, problem: Problem) -> Bool {
  @lot_of.size == problem.kind_of.size and @is_consistent(problem) and @is_settled(problem)
}

// The problem has got as many slots of this kind as were asked for, or one that stays empty.
spec fn Matching.has_had_turn(self, problem: Problem, kind: Int, most: Int) -> Bool {
  count_of_kind(problem.kind_of, kind) >= most
    or any slot, filler in @lot_of { filler is none and problem.kind_of[slot] == kind }
}

// Of the slots that `before` has, just the same ones are filled.
spec fn fills_the_same(lot_of: [Size?], before: [Size?]) -> Bool {
  before.size <= lot_of.size
    and every slot, filler in before { (filler is none) == (lot_of[slot] is none) }
}

// Slots have been added, and the earlier ones have at most swapped their copies.
spec fn Matching.has_grown(self, problem: Problem, before: Matching, smaller: Problem) -> Bool {
  problem.fitting == smaller.fitting
    and problem.quantities == smaller.quantities
    and smaller.kind_of.size <= problem.kind_of.size
    and problem.kind_of[..smaller.kind_of.size] == smaller.kind_of
    and fills_the_same(@lot_of, before.lot_of)
}

// Another placement fills a slot either of a closed kind, all of whose slots are filled here, or
// from an open lot, which is one that fits a kind that isn't closed. And here every copy of an open
// lot is in a slot of such a kind.
proof fn mirror_is_best(
  matching: Matching,
  mirror: Problem,
  problem: Problem,
  other: [Size?],
  end: Int,
) {
  require problem.is_well_formed(), problem.allows(other), 0 <= end <= problem.quantities.size
  require mirror.is_mirror_of(problem), matching.is_complete(mirror)
  require every lot in 0..end { matching.has_had_turn(mirror, lot, problem.quantities[lot]) }
  claim filled_from_first(other, end) <= filled_count(matching.lot_of)

  is_closed = matching.closed_by.map(closer => closer is not none)
  is_open = mirror.fitting[..end].map(kinds => kinds.any(kind => not is_closed[kind]))
  slots = as_fillers(problem.kind_of)
  copies = as_fillers(mirror.kind_of)
  closed_or_open(other, slots, is_closed, is_open)
  lot_by_lot(slots, matching.lot_of, is_closed, is_closed.size)
  lot_by_lot(other, copies, is_open, end)
  open_copies_are_placed(copies, matching.lot_of, is_closed, is_open)
}

spec fn as_fillers(kind_of: [Size]) -> [Size?] {
  claim result.size == kind_of.size, every at, kind in kind_of { result[at] == some(kind) }
  claim every kind: Int { copies_used(result, kind) == count_of_kind(kind_of, kind) }

  kind_of.map(kind => some(kind))
}

proof fn closed_or_open(other: [Size?], slots: [Size?], is_closed: [Bool], is_open: [Bool]) {
  require other.size <= slots.size
  require every slot, filler in other {
    if filler is some(lot) and lot < is_open.size {
      is_open[lot] or is_from_closed(slots[slot], is_closed, is_closed.size)
    }
  }

  claim filled_from_first(other, is_open.size)
    <= from_closed(slots, is_closed, is_closed.size) + from_closed(other, is_open, is_open.size)

  if other.size > 0 { closed_or_open(other[1..], slots[1..], is_closed, is_open) }
}

proof fn open_copies_are_placed(
  copies: [Size?],
  ours: [Size?],
  is_closed: [Bool],
  is_open: [Bool],
) {
  require copies.size == ours.size
  require every at, lot in copies {
    if is_from_closed(lot, is_open, is_open.size) {
      ours[at] is not none and not is_from_closed(ours[at], is_closed, is_closed.size)
    }
  }

  claim from_closed(copies, is_open, is_open.size) + from_closed(ours, is_closed, is_closed.size)
    <= filled_count(ours)

  if ours.size > 0 {
    open_copies_are_placed(copies[1..], ours[1..], is_closed, is_open)
  }
}
