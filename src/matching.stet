// Shares out lots of copies among slots, both known here only by their positions. It's a maximum
// bipartite matching by augmenting paths. Slots are filled in order, and a filled slot may swap its
// copy for another but is never emptied, so the earlier slot wins when there isn't enough for both.
part proofs/matching, proofs/mirror

// Slots that demand the same are of one kind, so that a search goes through their lots only once.
pub data Problem {
  kind_of: List<Size>,        // For each slot, its kind.
  fitting: List<List<Size>>,  // For each kind, the lots that fit it.
  quantities: List<Size>,     // For each lot, how many copies it has.
}

pub spec fn Problem.is_well_formed(self) -> Bool {
  (every kind in @kind_of { kind < @fitting.size })
    and (every lots in @fitting {
      every lot in lots { lot < @quantities.size }
    })
}

pub spec fn Problem.candidates(self, slot: Int) -> [Size] { @fitting[@kind_of[slot]] }

// Each slot is filled from a lot that fits it, and no lot gives more copies than it has.
pub spec fn Problem.allows(self, lot_of: [Size?]) -> Bool {
  lot_of.size <= @kind_of.size
    and (every slot, filler in lot_of {
      if filler is some(lot) { @candidates(slot).has(lot) }
    })
    and (every lot, quantity in @quantities { copies_used(lot_of, lot) <= quantity })
}

// No lot that fits the slot has a copy to spare.
pub spec fn Problem.are_used_up(self, lot_of: [Size?], slot: Int) -> Bool {
  every lot in @candidates(slot) { copies_used(lot_of, lot) == @quantities[lot] }
}

pub spec fn copies_used(lot_of: [Size?], lot: Int) -> Int {
  lot_of.count(filler => filler is some(used) and used == lot)
}

pub spec fn filled_count(lot_of: [Size?]) -> Int { lot_of.count(filler => filler is not none) }

// Counts the slots that are filled from the lots before `end`.
pub spec fn filled_from_first(lot_of: [Size?], end: Int) -> Int {
  lot_of.count(filler => filler is some(lot) and lot < end)
}

type Matching {
  lot_of: List<Size?>,       // For each slot so far, the lot that fills it.
  holders: List<Set<Size>>,  // For each lot, the slots that it fills.

  // For each lot, the slot whose search showed that none of its copies can ever be freed.
  closed_by: List<Size?>,
}

// `wanted_by` has each lot that the search reached, with the slot that would take a copy from it.
// The search stops at the first lot that has a copy to spare.
type Search { wanted_by: Map<Size, Size>, spare: Size? }

// Returns the lot that fills each slot, or none for a slot that stays empty.
pub fn assign(problem: Problem) -> List<Size?> {
  proved require problem.is_well_formed()
  claim result.size == problem.kind_of.size and problem.allows(result)

  // No placement fills more of the first `count` slots, whatever `count` is.
  claim every other: List<Size?> {
    if other.size == result.size and problem.allows(other) {
      every count in 0..=result.size {
        filled_count(other[..count]) <= filled_count(result[..count])
      }
    }
  }

  // An empty slot's lots are used up, by earlier slots that have no spare copy to turn to.
  claim every empty, filler in result {
    if filler is none { problem.are_used_up(result, empty) }
  }

  claim every empty in 0..result.size {
    every holder, filler in result {
      if result[empty] is none and filler is some(lot) and problem.candidates(empty).has(lot) {
        holder < empty and problem.are_used_up(result, holder)
      }
    }
  }

  var matching = Matching(problem)
  for slot in 0..problem.kind_of.size {
    invariant matching.lot_of.size == slot and matching.is_consistent(problem)

    // This is what shows, at the end, that no other placement does better.
    invariant matching.is_settled(problem)

    matching.add_slot(problem)
  }

  prove every other: List<Size?> {
    if other.size == matching.lot_of.size and problem.allows(other) {
      every count in 0..=other.size {
        filled_count(other[..count]) <= filled_count(matching.lot_of[..count])
      }
    }
  } by {
    prove every count in 0..=other.size {
      filled_count(other[..count]) <= filled_count(matching.lot_of[..count])
    } by {
      settled_is_best(matching, problem, other, count)
    }
  }

  matching.lot_of
}

// Brings in the lots one after another, and returns how many more slots can be filled with each.
pub fn useful_copies(problem: Problem) -> List<Size> {
  proved require problem.is_well_formed()
  claim result.size == problem.quantities.size
  claim every lot, useful in result { useful <= problem.quantities[lot] }

  // No placement fills more slots from the lots before `end`, whatever `end` is.
  claim every other: List<Size?> {
    if problem.allows(other) {
      every end in 0..=result.size { filled_from_first(other, end) <= result[..end].sum() }
    }
  }

  var mirror = problem.mirrored()
  var matching = Matching(mirror), useful = List<Size>()
  for lot, quantity in problem.quantities {
    invariant mirror.is_mirror_of(problem), matching.is_complete(mirror)
    invariant useful.size == lot, useful.sum() == filled_count(matching.lot_of)
    invariant every done in 0..lot {
      matching.has_had_turn(mirror, done, problem.quantities[done])
    }

    invariant every other: List<Size?> {
      if problem.allows(other) {
        every end in 0..=lot { filled_from_first(other, end) <= useful[..end].sum() }
      }
    }

    useful.push(matching.add_while_filled(edit mirror, lot, quantity))
    prove every other: List<Size?> {
      if problem.allows(other) { filled_from_first(other, lot + 1) <= useful.sum() }
    } by {
      mirror_is_best(matching, mirror, problem, other, lot + 1)
    }
  }

  useful
}

// The problem with its roles exchanged, so that copies look for slots. Each kind of slot becomes a
// lot, and each lot a kind. Its slots, which stand for copies, are left for the caller to add.
fn Problem.mirrored(self) -> Problem {
  proved require @is_well_formed()
  claim result.is_mirror_of(self), result.is_well_formed(), result.kind_of.is_empty()

  var fitting = List.filled(@quantities.size, List<Size>())
  for kind, lots in @fitting {
    invariant fitting.size == @quantities.size, lists_kinds(fitting, @fitting, kind)

    for lot in lots { fitting[lot].push(kind) }
  }

  var quantities = List.filled(@fitting.size, Size(0))
  for slot, kind in @kind_of {
    invariant every other, count in quantities { count == count_of_kind(@kind_of[..slot], other) }

    quantities[kind] += 1
  }

  Problem { kind_of: [], fitting, quantities }
}

fn Matching.new(problem: Problem) -> Matching {
  Matching {
    lot_of: [],
    holders: List.filled(problem.quantities.size, Set<Size>()),
    closed_by: List.filled(problem.quantities.size, none),
  }
}

// Adds slots of one kind, and returns how many were filled. Once one stays empty, so would the
// rest, and so a huge `most` costs nothing.
fn Matching.add_while_filled(edit self, edit problem: Problem, kind: Size, most: Size) -> Size {
  proved require @is_complete(problem), kind < problem.fitting.size
  claim @is_complete(problem),
    @has_had_turn(problem, kind, most),
    @has_grown(problem, old self, old problem)
  claim result <= most, filled_count(@lot_of) == old filled_count(@lot_of) + result

  for filled in 0..most {
    invariant @is_complete(problem), @has_grown(problem, old self, old problem)
    invariant filled_count(@lot_of) == old filled_count(@lot_of) + filled

    // This is why the kind has had its turn if the loop runs to its end.
    invariant count_of_kind(problem.kind_of, kind) >= filled

    problem.kind_of.push(kind)
    @add_slot(problem)
    if @lot_of[@lot_of.size - 1] is none { return filled }
  }

  most
}

// Adds the problem's next slot, and fills it if that can be done without emptying another.
fn Matching.add_slot(edit self, problem: Problem) {
  proved require @is_consistent(problem), @lot_of.size < problem.kind_of.size
  proved require @is_settled(problem)
  claim @is_consistent(problem), @is_settled(problem), @lot_of.size == old @lot_of.size + 1
  claim fills_the_same(@lot_of, old @lot_of)

  slot = @lot_of.size
  @lot_of.push(none)
  search = @search(problem, slot)
  match search.spare {
    some(lot) => @shift_copies(problem, search.wanted_by, slot, lot)
    none => close(edit @closed_by, search.wanted_by, slot)
  }
}

fn close(edit closed_by: List<Size?>, wanted_by: Map<Size, Size>, slot: Size) {
  claim closed_by.size == old closed_by.size
  claim every lot, closer in closed_by {
    closer == if wanted_by.has(lot) { some(slot) } else { (old closed_by)[lot] }
  }

  for lot, _ in wanted_by {
    invariant every at, closer in closed_by {
      closer
        == if wanted_by.has(at) and not _rest.has(at) { some(slot) } else { (old closed_by)[at] }
    }

    closed_by[lot] = slot
  }
}

// Looks for a spare copy that fits `start`, or that fits a slot whose copy does, and so on.
fn Matching.search(self, problem: Problem, start: Size) -> Search {
  proved require @is_consistent(problem), start < @lot_of.size
  claim @leads_back(problem, result.wanted_by, start)
  claim if result.spare is some(lot) {
    result.wanted_by.has(lot) and @holders[lot].size < problem.quantities[lot]
  }

  // If it finds none, it has tried every lot that could have helped.
  claim if result.spare is none {
    (every lot, _ in result.wanted_by { @holders[lot].size == problem.quantities[lot] })
      and (every slot in 0..@lot_of.size {
        if @is_reached(result.wanted_by, start, slot) {
          @has_tried(result.wanted_by, problem.candidates(slot))
        }
      })
  }

  var wanted_by = Map<Size, Size>(), queue: List<Size> = [start], done = 0
  var tried_kinds = Set<Size>()
  while done < queue.size {
    invariant every kind in tried_kinds { @has_tried(wanted_by, problem.fitting[kind]) }
    invariant @leads_back(problem, wanted_by, start)
    invariant every queued in queue { @is_reached(wanted_by, start, queued) }

    invariant queue.has(start), @has_queued(problem, wanted_by, queue), 0 <= done <= queue.size
    invariant every at in 0..done { @has_tried(wanted_by, problem.candidates(queue[at])) }

    slot = queue[done]
    kind = problem.kind_of[slot]
    if tried_kinds.has(kind) {
      done += 1
      continue
    }

    for tried, lot in problem.fitting[kind] {
      invariant every other in tried_kinds { @has_tried(wanted_by, problem.fitting[other]) }
      invariant queue.has(start), @has_queued(problem, wanted_by, queue)
      invariant every at in 0..done { @has_tried(wanted_by, problem.candidates(queue[at])) }
      invariant @has_tried(wanted_by, problem.candidates(slot)[..tried])
      invariant @leads_back(problem, wanted_by, start)
      invariant every queued in queue { @is_reached(wanted_by, start, queued) }
      invariant done < queue.size and queue[done] == slot

      if @closed_by[lot] is not none or wanted_by.has(lot) { continue }
      wanted_by[lot] = slot
      if @holders[lot].size < problem.quantities[lot] { return Search { wanted_by, spare: lot } }
      queue.append(@holders[lot].keys())
    }

    tried_kinds.add(kind)
    done += 1
  }

  Search { wanted_by, spare: none }
}

// Gives the spare copy to the slot that wants it, and that slot's old copy to the next, until one
// goes to the slot that was empty.
fn Matching.shift_copies(
  edit self,
  problem: Problem,
  wanted_by: Map<Size, Size>,
  start: Size,
  spare: Size,
) {
  proved require @is_consistent(problem), @leads_back(problem, wanted_by, start)
  proved require start < @lot_of.size, @lot_of[start] is none
  proved require wanted_by.has(spare), @holders[spare].size < problem.quantities[spare]
  claim @is_consistent(problem), @lot_of.size == old @lot_of.size
  claim @lot_of[start] is some(lot) and wanted_by.has(lot)
  claim @only_shifted(old self, wanted_by, start)

  var lot = spare
  loop {
    invariant @only_shifted(old self, wanted_by, start)
    invariant @is_consistent(problem), @lot_of.size == old @lot_of.size
    invariant @leads_back(problem, wanted_by, start), @lot_of[start] is none
    invariant wanted_by.has(lot), @holders[lot].size < problem.quantities[lot]

    lot = @move(problem, wanted_by[lot], lot) else return
  }
}

// Fills the slot from this lot, and returns the lot that gets a copy back.
fn Matching.move(edit self, problem: Problem, slot: Size, lot: Size) -> Size? {
  proved require @is_consistent(problem), slot < @lot_of.size, problem.candidates(slot).has(lot)
  proved require @holders[lot].size < problem.quantities[lot]
  claim @is_consistent(problem)
  claim result == (old @lot_of)[slot], @lot_of == (old @lot_of).with_item_at(slot, some(lot))
  claim if result is some(freed) { @holders[freed].size < problem.quantities[freed] }

  previous = @lot_of[slot]
  if previous is some(freed) { @holders[freed].swap_remove(slot) }
  @holders[lot].add(slot)
  @lot_of[slot] = lot
  previous
}
