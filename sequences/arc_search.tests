import random
import ../checkpoints { Checkpoints }

fn arc_of(is_ring: Bool, size: FieldSize, order: Int, length: Int) -> Arc {
  if is_ring {
    Arc.closed(size, order, length, Checkpoints {})
  } else {
    Arc.open(size, order, length, Checkpoints {})
  }
}

// Only long tracks use lookups, but short arcs put far more glimpses across a seam or a skip.
test "lookups find the positions that a scan does, on an arc of any length" {
  (size, order) = each((2, 1), (2, 3), (2, 6), (3, 3), (4, 2), (6, 1), (6, 2))
  is_ring = each(false, true)
  var rng = random.new(size * order)
  for length in 1..=size.pow(order) + (if is_ring { 0 } else { order - 1 }) {
    arc = arc_of(is_ring, size, order, length)
    for _ in 0..40 {
      count = 1 + rng.below(if is_ring { 6 * order } else { min(length, 6 * order) })
      (last, allowance) = (if is_ring { length - 1 } else { length - count }, rng.below(4))
      var seen = arc.symbols(rng.below(last + 1), count).map(symbol => some(symbol))
      for _ in 0..rng.below(allowance + 3) { seen[rng.below(count)] = u8(rng.below(size)) }
      for _ in 0..rng.below(count) / 2 { seen[rng.below(count)] = none }

      search = ArcSearch(arc, size, seen, allowance, last)
      found = search.look_up() else panic("these windows have few readings")
      expect min(Set.of(found).size, 2) == search.scan().size
      if found.size == 1 { expect found == search.scan() }
    }
  }
}

test "the symbols on either side of a window rule out every wrong reading of it" {
  arc = Arc.open(6, 7, 100_000, Checkpoints {})
  symbols = arc.symbols(500, 14)
  offset = each(0, 7)
  var seen = symbols.map(symbol => some(symbol))
  seen[offset + 2] = none
  seen[offset + 4] = none

  search = ArcSearch(arc, 6, seen, 0, 99_000)
  follower = Follower(search)
  kept = readings(search.seen_window(offset), 6, 0)
    .filter(window => not follower.follow(window, offset).clashes)
  expect kept.size == 1 and kept[0] == symbols[offset..offset + 7]
}

// The starts put the seam, the skip and each wheel's extra zero under every part of the stretch.
test "symbols beyond two scratches leave just the right reading of a window, at every start" {
  (size, order, length) = each((2, 7, 101), (2, 7, 127), (2, 7, 128), (4, 4, 200), (6, 3, 190))
  is_ring = each(false, true)
  arc = arc_of(is_ring, size, order, length)
  scratch = each(1, 9, 150)
  offset = 3 * order + scratch
  count = 2 * offset + order
  last = if is_ring { length - 1 } else { length - count }
  for start in 0..=last {
    symbols = arc.symbols(start, count)
    var seen = symbols.map(symbol => some(symbol))
    for at in offset - scratch..offset + 2 { seen[at] = none }
    for at in offset + order..offset + order + scratch { seen[at] = none }

    search = ArcSearch(arc, size, seen, 0, last)
    ways = readings(search.seen_window(offset), size, 0)
    kept = search.sieve_survivors(ways, offset).keys()
    expect kept.size == 1 and kept[0] == symbols[offset..offset + order]
  }
}

test "lookups find the positions that a scan does, across long scratches" (seed: Int) {
  (size, order) = each((2, 10), (3, 6), (6, 4), (12, 3))
  is_ring = each(false, true)
  var rng = random.new(seed)
  length = size.pow(order) - rng.below(200)
  arc = arc_of(is_ring, size, order, length)
  count = 200 + rng.below(if is_ring { 2 * length } else { 300 })
  (last, allowance) = (if is_ring { length - 1 } else { length - count }, rng.below(3))
  symbols = arc.symbols(rng.below(last + 1), count)

  var seen: List<u8?> = List.filled_by(count, _ => none)
  for _ in 0..order + rng.below(3 * order) {
    at = rng.below(count)
    seen[at] = symbols[at]
  }

  for _ in 0..rng.below(allowance + 2) { seen[rng.below(count)] = u8(rng.below(size)) }

  search = ArcSearch(arc, size, seen, allowance, last)
  found = search.look_up() else panic("these windows have few readings")
  expect min(Set.of(found).size, 2) == search.scan().size
  if found.size == 1 { expect found == search.scan() }
}
