import random
import ../checkpoints { Checkpoints }

// Only long tracks use lookups, but short arcs put far more glimpses across a seam or a skip.
test "lookups find the positions that a scan does, on an arc of any length" {
  (size, order) = each((2, 1), (2, 3), (2, 6), (3, 3), (4, 2), (6, 1), (6, 2))
  is_ring = each(false, true)
  var rng = random.new(size * order)
  for length in 1..=size.pow(order) + (if is_ring { 0 } else { order - 1 }) {
    arc = if is_ring {
      Arc.closed(size, order, length, Checkpoints {})
    } else {
      Arc.open(size, order, length, Checkpoints {})
    }

    for _ in 0..40 {
      count = 1 + rng.below(if is_ring { 6 * order } else { min(length, 6 * order) })
      (last, allowance) = (if is_ring { length - 1 } else { length - count }, rng.below(4))
      var seen = arc.symbols(rng.below(last + 1), count).map(symbol => some(symbol))
      for _ in 0..rng.below(allowance + 3) { seen[rng.below(count)] = u8(rng.below(size)) }
      for _ in 0..rng.below(count) / 2 { seen[rng.below(count)] = none }

      search = ArcSearch(arc, size, seen, allowance, last)
      found = search.look_up() else panic("these windows have few readings")
      expect min(Set.of(found).size, 2) == search.scan().size
      if found.size == 1 { expect found == search.scan() }
    }
  }
}

test "the symbols on either side of a window rule out every wrong reading of it" {
  arc = Arc.open(6, 7, 100_000, Checkpoints {})
  symbols = arc.symbols(500, 14)
  offset = each(0, 7)
  var seen = symbols.map(symbol => some(symbol))
  seen[offset + 2] = none
  seen[offset + 4] = none

  search = ArcSearch(arc, 6, seen, 0, 99_000)
  kept = readings(search.window_from(offset), 6, 0)
    .filter(window => not search.clashes(window, offset, arc.joints()))
  expect kept.size == 1 and kept[0] == symbols[offset..offset + 7]
}
