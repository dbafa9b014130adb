// Chooses which of the motifs that show in a cloth count toward its score.
import ./motif { Find, Motif, find_all, shows }
import ./warp { Cloth }

pub fn score(cloth: Cloth, motifs: [Motif]) -> List<Find> {
  claim is_best(result, cloth, motifs)

  finds = find_all(cloth, motifs)
  prove every rival: List<Find> {
    if is_allowed(rival, cloth, motifs) { worth(rival) <= best_worth(finds) }
  } by {
    nothing_beats_the_best(finds, rival)
  }

  choose_best(finds)
}

pub fn total(finds: [Find]) -> Int {
  claim result == worth(finds)

  finds.sum(find => find.points())
}

// Tries the first find both left out and counted. Taking the most valuable first wouldn't do,
// since it can block two that are worth more together.
fn choose_best(finds: [Find]) -> List<Find> {
  claim is_fair(result)
  claim every find in result { finds.has(find) }
  claim worth(result) == best_worth(finds)
  claim terminates

  first = finds.first() else return []

  // allow(deep-input): there's at most one level for each place that a motif on offer could be.
  without_first = choose_best(finds[1..])
  var with_first = choose_best(finds[1..].filter(find => can_both_count(first, find)))
  with_first.insert(0, first)
  if total(with_first) >= total(without_first) { with_first } else { without_first }
}

fn can_both_count(a: Find, b: Find) -> Bool {
  claim result == are_separate(a, b)

  // If two rectangles overlap at all, they share this cell.
  spec row = max(a.top, b.top)
  spec column = max(a.left, b.left)
  prove ends_before(a, b)
    or ends_before(b, a)
    or (uses_cell(a, row, column) and uses_cell(b, row, column))

  a.motif != b.motif and (ends_before(a, b) or ends_before(b, a))
}

// Whether `a` is wholly above `b`, or wholly to its left.
fn ends_before(a: Find, b: Find) -> Bool {
  Int(a.top) + a.motif.shape.height <= b.top or Int(a.left) + a.motif.shape.width <= b.left
}

spec fn uses_cell(find: Find, row: Int, column: Int) -> Bool {
  find.top <= row < find.top + find.motif.shape.height
    and find.left <= column < find.left + find.motif.shape.width
}

spec fn are_separate(a: Find, b: Find) -> Bool {
  a.motif != b.motif and every row: Int, column: Int {
    not (uses_cell(a, row, column) and uses_cell(b, row, column))
  }
}

// No cell counts toward two motifs, and no motif counts twice.
spec fn is_fair(finds: [Find]) -> Bool {
  every i in 0..finds.size, j in 0..finds.size {
    if i != j { are_separate(finds[i], finds[j]) }
  }
}

// A weaver could point to each of these in their cloth, and count them all together.
spec fn is_allowed(finds: [Find], cloth: Cloth, motifs: [Motif]) -> Bool {
  is_fair(finds) and every find in finds { motifs.has(find.motif) and shows(cloth, find) }
}

// The best score that the cloth allows.
pub spec fn is_best(finds: [Find], cloth: Cloth, motifs: [Motif]) -> Bool {
  is_allowed(finds, cloth, motifs) and every rival: List<Find> {
    if is_allowed(rival, cloth, motifs) { worth(rival) <= worth(finds) }
  }
}

pub spec fn worth(finds: [Find]) -> Int { finds.sum(find => find.points()) }

spec fn best_worth(finds: [Find]) -> Int {
  first = finds.first() else return 0
  max(
    best_worth(finds[1..]),
    first.points() + best_worth(finds[1..].filter(find => can_both_count(first, find))),
  )
}

proof fn nothing_beats_the_best(finds: [Find], rival: [Find]) {
  require is_fair(rival), every find in rival { finds.has(find) }
  claim worth(rival) <= best_worth(finds)
  decreases finds.size

  first = finds.first() else return
  if rival.find(first) is some(at) {
    nothing_beats_the_best(
      finds[1..].filter(find => can_both_count(first, find)),
      rival[..at] + rival[at + 1..],
    )
  } else {
    nothing_beats_the_best(finds[1..], rival)
  }
}
