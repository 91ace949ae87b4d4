// `candidates` has the lots that fit each slot. Slots with the same ones are of one kind.
fn problem_of(candidates: List<List<Size>>, take quantities: List<Size>) -> Problem {
  fitting = Set.of(candidates).keys()
  kind_of: List<Size> = candidates.map(lots => fitting.find(lots) else panic("each has its kind"))
  Problem { kind_of, fitting, quantities }
}

test "an earlier slot gives up its copy if it can take another" {
  expect assign(problem_of([[0, 1], [0]], [1, 1])) == [some(1), some(0)]
}

test "a lot fills as many slots as it has copies, and the earliest win" {
  expect assign(problem_of([[0, 1], [0], [0]], [2, 0])) == [some(0), some(0), none]
}

test "copies shift along a chain of any length" {
  length = 2_000
  var candidates = List<List<Size>>()
  for slot in 0..length { candidates.push([slot, slot + 1]) }
  candidates.push([0])

  lot_of = assign(problem_of(candidates, List.filled(length + 1, 1)))
  expect lot_of[length] == 0
  for slot in 0..length { expect lot_of[slot] == slot + 1 }
}

// Tries every way to fill the slots from `slot` on, and returns which are filled in the best one:
// the one that fills the most, and among those, the earliest.
fn best_by_trial(candidates: [List<Size>], edit left: List<Size>, slot: Int) -> List<Bool> {
  if slot == candidates.size { return [] }
  var best = [false] + best_by_trial(candidates, edit left, slot + 1)
  for lot in candidates[slot] {
    if left[lot] == 0 { continue }
    left[lot] -= 1
    filled = [true] + best_by_trial(candidates, edit left, slot + 1)
    left[lot] += 1
    if (filled.count(it => it), filled) > (best.count(it => it), best) { best = filled }
  }

  best
}

type Quantity = Int where 0 <= it <= 2

fn candidates_of(fits: [[Bool; 4]]) -> List<List<Size>> {
  var candidates = List<List<Size>>()
  for row in fits {
    var lots = List<Size>()
    for lot in 0..4 {
      if row[lot] { lots.push(lot) }
    }

    candidates.push(lots)
  }

  candidates
}

test "it fills the same slots as trying every way" (fits: [[Bool; 4]; 7], stock: [Quantity; 4]) {
  candidates = candidates_of(fits)
  var quantities: List<Size> = stock.map(n => Size(n))
  lot_of = assign(problem_of(candidates, quantities))
  expect lot_of.map(lot => lot is not none) == best_by_trial(candidates, edit quantities, 0)
  for slot, filler in lot_of {
    if filler is some(lot) { expect fits[slot][lot] }
  }

  for lot, quantity in stock { expect lot_of.count(filler => filler == lot) <= quantity }
}

test "a copy is useful if it frees an earlier one for an empty slot, and only then" {
  expect useful_copies(problem_of([[0, 1, 2], [0]], [1, 1, 1])) == [1, 1, 0]
}

test "a huge lot has only as many useful copies as there are slots for it" {
  expect useful_copies(problem_of([[0, 1], [0, 1], [1]], [1 << 56, 1 << 56])) == [2, 1]
}

test "each lot's useful copies are what it adds to the best placement of the earlier lots" (
  fits: [[Bool; 4]; 7],
  stock: [Quantity; 4],
) {
  candidates = candidates_of(fits)
  useful = useful_copies(problem_of(candidates, stock.map(n => Size(n))))
  var so_far = List.filled(4, Size(0))
  for lot, quantity in stock {
    so_far[lot] = quantity
    expect useful[..lot + 1].sum() == best_by_trial(candidates, edit so_far, 0).count(it => it)
  }
}
