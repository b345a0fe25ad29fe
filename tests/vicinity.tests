// Locating a glimpse with a last position and a reach.

import glimpse { Allowance, Direction, Fix, Misread, Reach, Shape, Track, Vicinity, damaged }
import random
import sim
import tasks
import ./model {
  DamagedFit, locates, every_word, damaged_track_fits, positions_within, recovers, scratched,
  track_fits, track_of,
}
import ./shorthand { alphabet_of, around, backward, directions, forward }

test "a last position settles a bare window, with or without a direction" {
  ring = Track.ring(".#", 9, 360)
  expect ring.locate("###..#..#") == :ambiguous([forward(177), backward(6)])
  expect ring.locate("###..#..#", vicinity: around(4, 5)) == :found(backward(6))
  expect ring.locate("###..#..#", :forward, around(4, 5)) == :nowhere
}

test "a reach crosses a ring's seam, and the nearer place isn't preferred" {
  ring = Track.ring(".#", 9, 360)
  expect ring.locate("###..#..#", vicinity: around(358, 8)) == :found(backward(6))
  expect ring.locate("###..#..#", vicinity: around(358, 7)) == :nowhere
  expect ring.locate("###..#..#", vicinity: around(4, 10_000))
    == :ambiguous([forward(177), backward(6)])
}

test "places within reach are named from its low end, forward and then backward" {
  ring = Track.ring(".#", 9, 360)
  places = [356, 358, 1].map(forward) + [356, 358, 1, 4].map(backward)
  expect ring.locate("#.", vicinity: around(0, 4)) == :ambiguous(places)
  expect ring.locate_damaged(damaged("#."), 0, vicinity: around(0, 4)) == :ambiguous(places)
}

test "a strip's ends aren't joined" {
  strip = Track.strip(".#", 3, 10)
  expect strip.symbols() == "...#.###.."
  expect strip.locate("..#", vicinity: around(0, each(1, 8))) == :found(forward(1))
  expect strip.locate("..#", vicinity: around(0, 9)) == :ambiguous([forward(1), backward(9)])
}

test "a last position settles a window across the seam of a ring of four billion" {
  ring = Track.ring(".#", 32, 4_000_000_000)
  seen = "..#..####...#....#####.##.###..#"
  expect ring.locate(seen) == :ambiguous([forward(3_999_999_990), backward(3_926_603_118)])
  for reach in [15, 10_000] {
    expect ring.locate(seen, vicinity: around(5, reach)) == :found(forward(3_999_999_990))
  }

  expect ring.locate(seen, vicinity: around(5, 14)) == :nowhere
}

test "a last position settles a bare window of a full ring" {
  ring = Track.ring(".#", 12, 4096)
  seen = ring.read(1000, 12) else panic("a ring has no ends")
  expect ring.locate(seen) is :ambiguous(_)
  expect ring.locate(seen, vicinity: around(997, 5)) == :found(forward(1000))
}

test "a window can be ambiguous within reach, and enough marks then settle it" {
  ring = Track.ring(".#", 12, 4096)
  expect ring.read(428, 12) == "#..#.##.#.#."
  expect ring.locate("#..#.##.#.#.", vicinity: around(426, 5))
    == :ambiguous([forward(428), backward(424)])
  expect ring.enough_to_read(0, 0) == :at_least(24)
  expect ring.locate(ring.read(428, 24) else panic("a ring has no ends")) == :found(forward(428))
}

test "a reach doesn't expose every misread of a bare window" {
  ring = Track.ring(".#", 12, 4096)
  expect ring.read(0, 12) == "............"
  expect ring.locate("#...........", vicinity: around(0, 5)) == :found(forward(4095))
}

test "a short glimpse is found at a place that the usual answer leaves out" {
  ring = Track.ring(".#", 32, 4_000_000_000)
  seen = ring.read(1000, 20) else panic("a ring has no ends")
  expect ring.locate(seen) is :ambiguous(places) and not places.has(forward(1000))
  expect ring.locate(seen, vicinity: around(997, 50)) == :found(forward(1000))
}

test "a last position settles a damaged glimpse, unless both places are within reach" {
  ring = Track.ring(".#", 9, 360)
  seen = damaged(".#..####..#....#..")
  expect ring.locate_damaged(seen, 1, vicinity: around(14, 3))
    == :found(backward(11), [Misread { at: 13, printed: '#' }])
  expect ring.locate_damaged(seen, 1, vicinity: around(1, 9)) == :found(forward(0), [])
  expect ring.locate_damaged(seen, 1, vicinity: around(1, 10))
    == :ambiguous([forward(0), backward(11)])
}

test "a reach of 0 allows only the last position" {
  ring = Track.ring(".#", 9, 360)
  seen = damaged("#..?#....#?##...#?..###.?##", '?')
  expect ring.locate_damaged(seen, 0, vicinity: around(100, 0)) == :found(forward(100), [])
  expect ring.locate_damaged(seen, 0, vicinity: around(101, 0)) == :nowhere
}

test "a glimpse that's too damaged for a whole ring is found within reach" {
  ring = Track.ring(".#", 32, 4_000_000_000)
  var seen = damaged(ring.read(3, 96, :backward) else panic("a ring has no ends"))
  for at in 0..96 by 2 { seen[at] = none }
  expect ring.locate_damaged(seen, 1) == :too_damaged
  expect ring.locate_damaged(seen, 1, vicinity: around(3_999_999_000, 10_000))
    == :found(backward(3), [])
}

test "a reach is 0 to 10,000" {
  count = each(-1, 0, 10_000, 10_001)
  expect (Reach.of(count) is none) == (count == -1 or count == 10_001)
}

test "a last position that isn't on the track panics, even if the glimpse could fit nowhere" {
  sim.allow_panics(2)
  track = track_of(each(Shape.all), 2, 9, 360)
  vicinity = around(each(-1, 360), 5)
  expect not track.accepts(vicinity)
  expect tasks.isolated(() => track.locate("x", none, vicinity)) fails tasks.StopReport {
    reason: :panic,
    ..,
  }

  expect tasks.isolated(
    () => track.locate_damaged(damaged("x"), 0, none, vicinity)
  ) fails tasks.StopReport { reason: :panic, .. }
}

test "every glimpse of a small track gets a plain search's answer, in every vicinity" {
  (size, window, length, longest) = each((2, 1, 1, 3), (2, 2, 3, 4), (2, 3, 8, 4), (3, 2, 7, 3))
  track = track_of(each(Shape.all), size, window, length)
  direction = each(directions)

  // One of these bytes is foreign.
  for seen in every_word(alphabet_of(size + 1), each(0..=longest)) {
    everywhere = track_fits(track.shape, track.symbols(), seen, direction)
    for last_position in 0..length {
      for reach in 0..=length {
        vicinity = around(last_position, reach)
        reached = positions_within(track.shape, length, vicinity)
        fits = everywhere.filter(fix => reached.has(fix.position))
        expect locates(track.locate(seen, direction, vicinity), fits, true)
      }
    }
  }
}

// Expects the answer to name just those of a plain search's places that are within reach.
fn check_damaged(
  track: Track,
  seen: [u8?],
  allowance: Allowance,
  vicinity: Vicinity,
  everywhere: [DamagedFit<Fix, Int>],
) {
  reached = positions_within(track.shape, track.length, vicinity)
  for direction in directions {
    fits = everywhere.filter(fit => {
      reached.has(fit.place.position) and (direction is none or direction == fit.place.direction)
    })

    answer = track.locate_damaged(seen, allowance, direction, vicinity)
    if answer is :ambiguous(places) {
      expect places.size == fits.size >= 2
      expect Set.of(places) == Set.of(fits.map(fit => fit.place))
    } else {
      expect recovers(answer, fits)
    }
  }
}

test "every damaged glimpse of a tiny track gets a plain search's answer, in every vicinity" {
  (window, length) = each((1, 1), (1, 2), (2, 3), (3, 7), (3, 8))
  track = track_of(each(Shape.all), 2, window, length)

  // Of these four bytes, the third is foreign, and the fourth is unreadable.
  for word in every_word(alphabet_of(4), each(0..=3)) {
    seen = damaged(word, 252)
    for allowance in 0..=1 {
      fits = damaged_track_fits(track.shape, track.symbols(), seen, allowance, none)
      for last_position in 0..length {
        for reach in 0..=length {
          check_damaged(track, seen, allowance, around(last_position, reach), fits)
        }
      }
    }
  }
}

test "a damaged glimpse near an end or a seam gets a plain search's answer" {
  (size, window, length) =
    each((2, 3, 5), (2, 7, 127), (6, 2, 34), (2, 17, 65_537), (254, 3, 65_537))
  track = track_of(each(Shape.all), size, window, length)
  symbols = track.symbols()
  var rng = random.new(size + length + Int(track.shape))
  for _ in 0..(if length > 1000 { 12 } else { 200 }) {
    position = (rng.below(200) - 100).floor_mod(length)
    printed = track.read(position, rng.below(5 * window), Direction.all[rng.below(2)]) else continue
    allowance = rng.below(4)
    (misreads, unreadable) = (rng.below(allowance + 2), rng.below(printed.size / 2 + 1))
    seen = scratched(printed, alphabet_of(size + 1), misreads, unreadable, edit rng)
    fits = damaged_track_fits(track.shape, symbols, seen, allowance, none)

    // The true place is just out of reach, just within it, and well within it.
    gap = 1 + rng.below(min(length, 60))
    for side in [1, -1] {
      for reach in [gap - 1, gap, 10_000] {
        vicinity = around((position + side * gap).floor_mod(length), reach)
        check_damaged(track, seen, allowance, vicinity, fits)
      }
    }
  }
}
