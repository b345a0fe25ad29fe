import glimpse { Allowance, Checkpoints, Direction, Misread, Shape, Track, damaged }
import random
import ./model {
  every_word, damaged_track_fits, recovers, scratched, track_fits, track_of, ways_to_read,
}
import ./shorthand { alphabet_of, backward, directions, forward, other_than }

test "a misread is named if it's allowed, even if it isn't in the alphabet" {
  ring = Track.ring(".#", 9, 360)
  seen = damaged(each("###.##..#.#....#.#########.", "###.x#..#.#....#.#########."))
  expect ring.locate_damaged(seen, 1) == :found(backward(6), [Misread { at: 4, printed: '.' }])
  expect ring.locate_damaged(seen, 0) == :nowhere
  expect ring.locate_damaged(damaged("###.##..#.#....#.###.#####."), 1) == :nowhere
}

test "unreadable symbols aren't misreads" {
  ring = Track.ring(".#", 9, 360)
  seen = damaged("#..?#....#?##...#?..###.?##", '?')
  expect ring.locate_damaged(seen, 0) == :found(forward(100), [])
  expect ring.locate_damaged(damaged("?".repeat(27), '?'), 0) is :ambiguous(_)
}

test "a glimpse that fits two places is ambiguous, even if it fits one better" {
  ring = Track.ring(".#", 9, 360)
  seen = damaged(".#..####..#....#..")
  expect ring.locate_damaged(seen, 1) == :ambiguous([forward(0), backward(11)])
  expect ring.locate_damaged(seen, 0) == :found(forward(0), [])
  expect ring.locate_damaged(seen, 1, :forward) == :found(forward(0), [])
  expect ring.locate_damaged(seen, 1, :backward)
    == :found(backward(11), [Misread { at: 13, printed: '#' }])
}

test "unreadable symbols have to be on the strip too" {
  strip = Track.strip(".#", 3, 10)
  expect strip.locate_damaged(damaged("...#?", '?'), 0, :forward) == :found(forward(0), [])
  expect strip.locate_damaged(damaged("?...#", '?'), 0, :forward) == :nowhere
}

test "a symbol can be unreadable when the alphabet has every byte" {
  ring = track_of(:ring, 256, 2, 1000)
  printed = ring.read(998, 8) else panic("a ring has no ends")
  var seen = damaged(printed)
  seen[2] = none
  seen[5] = ~printed[5]
  expect ring.locate_damaged(seen, 1)
    == :found(forward(998), [Misread { at: 5, printed: printed[5] }])
}

test "an allowance is 0 to 8" {
  count = each(-1..=9)
  expect (Allowance.of(count) is none) == (count == -1 or count == 9)
}

test "every damaged glimpse of a tiny track gets the answer that a plain search gives" {
  (window, length) = each((1, 1), (1, 2), (2, 3), (3, 6), (3, 7), (3, 8), (4, 4))
  shape = each(Shape.all)
  track = track_of(shape, 2, window, length)
  symbols = track.symbols()

  // Of these four bytes, the third is foreign, and the fourth is unreadable.
  for word in every_word(alphabet_of(4), each(0..=4)) {
    seen = damaged(word, 252)
    for allowance in 0..=2 {
      for direction in directions {
        fits = damaged_track_fits(shape, symbols, seen, allowance, direction)
        expect recovers(track.locate_damaged(seen, allowance, direction), fits)
      }
    }
  }
}

test "any damaged glimpse of a track gets the answer that a plain search gives" (seed: Int) {
  (size, window, length) = each((2, 9, 360), (2, 7, 127), (3, 4, 70), (6, 2, 34), (255, 2, 300))
  shape = each(Shape.all)
  track = track_of(shape, size, window, length)

  var rng = random.new(seed)
  printed =
    track.read(rng.below(length), rng.below(7 * window), Direction.all[rng.below(2)]) else return

  (allowance, direction) = (rng.below(9), directions[rng.below(3)])
  seen = scratched(printed, alphabet_of(size + 1), rng.below(allowance + 2), rng.below(9), edit rng)
  fits = damaged_track_fits(shape, track.symbols(), seen, allowance, direction)
  expect recovers(track.locate_damaged(seen, allowance, direction), fits)
}

test "no glimpse of a track of 65,536 symbols is too damaged" {
  track = track_of(each(Shape.all), 2, 16, 65_536)
  expect track.locate_damaged(damaged("?".repeat(each(0, 3, 99)), '?'), 8) is :ambiguous(_)
}

test "two misreads are found across the seam of a ring of four billion" {
  ring = Track.ring(".#", 32, 4_000_000_000)
  printed = ring.read(3_999_999_990, 96) else panic("a ring has no ends")
  var seen = damaged(printed)
  for at in [5, 40] {
    seen[at] = if printed[at] == '#' { '.' } else { '#' }
  }

  misreads = [5, 40].map(at => Misread { at, printed: printed[at] })
  expect ring.locate_damaged(seen, 2) == :found(forward(3_999_999_990), misreads)
  expect ring.locate_damaged(seen, 1) == :nowhere
}

test "nine readable windows of a long track are enough, whichever one has no misread" {
  track = track_of(each(Shape.all), 41, 3, 65_540)
  fix = each(forward(0), backward(35), backward(65_539))
  printed = track.read(fix.position, 36, fix.direction) else panic("that's on the track")
  var seen = damaged(printed), misreads = List<Misread<Int>>()
  clean = each(0, 4, 8)
  for window in 0..9 {
    seen[4 * window] = none
    if window == clean { continue }

    at = 4 * window + 1 + window % 3
    seen[at] = other_than(printed[at])
    misreads.push(Misread { at, printed: printed[at] })
  }

  expect track.locate_damaged(seen, 8) == :found(fix, misreads)
}

// Says whether one window, with its first few symbols unreadable, is too damaged for a long ring.
fn is_too_damaged(size: Int, window: Int, unreadable: Int, allowance: Allowance) -> Bool {
  ring = track_of(:ring, size, window, size.pow(window))
  var seen = damaged(ring.read(77, window) else panic("a ring has no ends"))
  for at in 0..unreadable { seen[at] = none }
  ring.locate_damaged(seen, allowance) is :too_damaged
}

test is_too_damaged {
  2, 17, 12, 0 => false  // There are 4,096 ways to read it.
  2, 17, 13, 0 => true
  2, 17, 0, 4  => false  // 3,214
  2, 17, 0, 5  => true
  2, 31, 0, 3  => false  // 4,992
  17, 4, 3, 0  => false  // 4,913
  71, 3, 2, 0  => true   // 5,041
}

test "a glimpse that can't fit a long strip is nowhere, however damaged it is" {
  strip = Track.strip(".#", 17, 65_600)
  expect strip.locate_damaged(damaged("?".repeat(65_601), '?'), 8) == :nowhere
  expect strip.locate_damaged(damaged("x?x?x", '?'), 2) == :nowhere
  expect strip.locate_damaged(damaged("x?x?x", '?'), 3) == :too_damaged
}

// Says whether README.md promises an answer, however long the track is.
fn is_promised(seen: [u8?], symbol_count: Int, window: Int, allowance: Size) -> Bool {
  readable_windows = seen.split_where(symbol => symbol is none).sum(run => run.size / window)
  for at in 0..=seen.size - window {
    if ways_to_read(seen[at..at + window], symbol_count, allowance) <= 5000 { return true }
  }

  readable_windows > allowance
}

test "a long track gives a plain search's answer, and is too damaged only when it may be" {
  (size, window) = each((2, 17), (2, 20), (3, 11), (6, 7), (41, 3), (254, 3))
  shape = each(Shape.all)
  track = track_of(shape, size, window, 65_537)
  symbols = track.symbols()
  var rng = random.new(size + window + Int(shape))
  for _ in 0..20 {
    position = (rng.below(400) - 200).floor_mod(track.length)
    printed =
      track.read(position, rng.below(12 * window), Direction.all[rng.below(2)]) else continue
    (allowance, direction) = (rng.below(9), directions[rng.below(3)])
    (misreads, unreadable) = (rng.below(allowance + 2), rng.below(printed.size / 3 + 1))
    seen = scratched(printed, alphabet_of(size + 1), misreads, unreadable, edit rng)
    match track.locate_damaged(seen, allowance, direction) {
      :too_damaged => expect not is_promised(seen, size, window, allowance)
      answer =>
        expect recovers(answer, damaged_track_fits(shape, symbols, seen, allowance, direction))
    }
  }
}

// Many places fit. Which two are named must not depend on how wrong readings are ruled out.
test "a glimpse with a long scratch is always ambiguous between the same two places" {
  ring = Track.ring(".#", 20, 1_000_000)
  var seen = damaged(ring.read(999_000, 2019) else panic("a ring has no ends"))
  for at in 8..2008 { seen[at] = none }
  expect ring.locate_damaged(seen, 0) == :ambiguous([forward(691_684), forward(999_000)])
}

test "each way of locating names its own few of the many places that fit a short glimpse" {
  ring = Track.ring(".#", 9, 360)
  expect track_fits(:ring, ring.symbols(), "##.#", none).size == 47
  expect ring.locate("##.#")
    == :ambiguous([forward(164), forward(135), backward(36), backward(165)])
  expect ring.locate_damaged(damaged("##.#"), 0) == :ambiguous([forward(48), forward(75)])
}

test "a misread is named beyond a long scratch and the seam, whatever the spacing" {
  ring = Track.ring("abcdef", 7, 200_000, Checkpoints { spacing: each(none, 1, 100_000) })
  seen = damaged("befecb" + "?".repeat(1500) + "efdbxfbfab", '?')
  expect ring.locate_damaged(seen, 1) == :found(backward(700), [Misread { at: 1510, printed: 'b' }])
  expect ring.locate_damaged(seen, 0) == :nowhere
}

test "a glimpse with a long scratch names the same places, whatever the spacing" {
  ring = Track.ring("abcdef", 7, 200_000, Checkpoints { spacing: each(none, 1, 100_000) })
  seen = damaged("bef" + "?".repeat(1511) + "ab", '?')
  expect damaged_track_fits(:ring, ring.symbols(), seen, 0, :backward).size == 40
  expect ring.locate_damaged(seen, 0, :backward)
    == :ambiguous([backward(180_775), backward(145_783)])
}
