import random
import ../checkpoints { Checkpoints }

// Only large sheets use lookups, but small ones put far more glimpses at an edge.
test "lookups find the corners that a scan does, on a fold of any shape" {
  (size, order, width, height) =
    each((2, 6, 9, 10), (2, 6, 3, 30), (2, 6, 40, 2), (3, 5, 14, 12), (4, 4, 7, 19), (9, 2, 8, 8))

  fold = Fold(size, order, Extent { width: 3, height: 2 }, Extent { width, height }, Checkpoints {})
  var rng = random.new(width)
  for _ in 0..400 {
    covered = Extent { width: 1 + rng.below(min(width, 7)), height: 1 + rng.below(min(height, 7)) }
    last = (width - covered.width, height - covered.height)
    allowance = rng.below(5)
    var seen = fold.read(rng.below(last.0 + 1), rng.below(last.1 + 1), covered)
    for _ in 0..rng.below(allowance + 4) {
      seen.symbols[rng.below(seen.symbols.size)] = u8(rng.below(size))
    }

    var sightings = List<Sighting<Point>>()
    for at, symbol in seen.symbols {
      if rng.below(4) > 0 {
        sightings.push(Sighting { at: Point { x: at % seen.width, y: at / seen.width }, symbol })
      }
    }

    search = FoldSearch { fold, sightings, covered, allowance, last }
    found = search.look_up() else panic("these windows have few readings")
    expect min(Set.of(found).size, 2) == search.scan().size
    if found.size == 1 { expect found == search.scan() }
  }
}

test "later sightings are used, if the first ones only repeat each other" {
  (window, covered) = (Extent { width: 5, height: 5 }, Extent { width: 9, height: 9 })
  fold = Fold(2, 20, window, Extent { width: 900, height: 600 }, Checkpoints {})
  seen = fold.read(70, 40, covered)
  var sightings =
    List.filled(sample_size, Sighting { at: Point { x: 0, y: 0 }, symbol: seen.symbols[0] })
  for at, symbol in seen.symbols {
    sightings.push(Sighting { at: Point { x: at % 9, y: at / 9 }, symbol })
  }

  search = FoldSearch { fold, sightings, covered, allowance: 1, last: (891, 591) }
  expect search.look_up() is some(found) and found == [(70, 40)]
}

test "a sample of a large patch loses neither of two corners that it fits" (seed: Int) {
  (window, covered) = (Extent { width: 4, height: 3 }, Extent { width: 50, height: 50 })
  fold = Fold(2, 12, window, Extent { width: 66, height: 67 }, Checkpoints {})
  var rng = random.new(seed)
  one = fold.read(rng.below(17), rng.below(18), covered)
  other = fold.read(rng.below(17), rng.below(18), covered)

  // The sightings are those that the corners share, and a few that only one of them has.
  var sightings = List<Sighting<Point>>()
  for at, symbol in one.symbols {
    if symbol == other.symbols[at] or rng.below(1000) == 0 {
      sightings.push(Sighting { at: Point { x: at % 50, y: at / 50 }, symbol })
    }
  }

  search = FoldSearch { fold, sightings, covered, allowance: rng.below(3), last: (16, 17) }
  expect sightings.size > sample_size
  expect search.look_up() is some(found) and Set.of(found) == Set.of(search.scan())
}
