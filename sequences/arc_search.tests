import random
import ../checkpoints { Checkpoints }

// Only long tracks use lookups, but short arcs put far more glimpses across a seam or a skip.
test "lookups find the positions that a scan does, on an arc of any length" {
  (size, order) = each((2, 1), (2, 3), (2, 6), (3, 3), (4, 2), (6, 1), (6, 2))
  is_ring = each(false, true)
  var rng = random.new(size * order)
  for length in 1..=size.pow(order) + (if is_ring { 0 } else { order - 1 }) {
    arc = if is_ring {
      Arc.closed(size, order, length, Checkpoints {})
    } else {
      Arc.open(size, order, length, Checkpoints {})
    }

    for _ in 0..40 {
      count = 1 + rng.below(if is_ring { 6 * order } else { min(length, 6 * order) })
      (last, allowance) = (if is_ring { length - 1 } else { length - count }, rng.below(4))
      var seen = arc.symbols(rng.below(last + 1), count).map(symbol => some(symbol))
      for _ in 0..rng.below(allowance + 3) { seen[rng.below(count)] = u8(rng.below(size)) }
      for _ in 0..rng.below(count) / 2 { seen[rng.below(count)] = none }

      search = ArcSearch(arc, seen, allowance, last)
      found = search.look_up(size) else panic("these windows have few readings")
      expect min(Set.of(found).size, 2) == search.scan().size
      if found.size == 1 { expect found == search.scan() }
    }
  }
}
