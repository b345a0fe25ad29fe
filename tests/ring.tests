import glimpse { Fix, Refusal, Track }
import ./model { locates, every_word, has_unique_windows, track_fits }
import ./shorthand { alphabet_of, directions }

// Returns the ring's symbols, followed by enough of them again to finish its last window.
fn unrolled(ring: Track) -> List<u8> {
  symbols = ring.symbols()
  List.filled_by(symbols.size + ring.window - 1, at => symbols[at % symbols.size])
}

test "a ring of any length that fits has no window twice, even across its seam" {
  (size, window) = each((2, 8), (3, 4), (4, 3), (5, 3), (6, 3), (9, 2), (10, 2), (12, 2), (14, 2))
  for length in 1..=size.pow(window) {
    ring = Track.ring(alphabet_of(size), window, length)
    expect ring.symbols().size == length
    expect has_unique_windows(unrolled(ring), window)
  }
}

test "every window of a ring decodes to its position, even across its seam" {
  (size, window) = each((2, 6), (3, 3), (4, 2), (6, 2), (10, 2))
  for length in 1..=size.pow(window) {
    ring = Track.ring(alphabet_of(size), window, length)
    symbols = unrolled(ring)
    for at in 0..length {
      seen = symbols[at..at + window]
      expect ring.read(at, window) == seen
      expect ring.locate(seen, :forward) == :found(Fix { position: at, direction: :forward })
      expect ring.locate(seen.reversed(), :backward)
        == :found(Fix { position: (at + window - 1) % length, direction: :backward })
    }
  }
}

test "every glimpse of every small ring gets the answer that a plain search gives" {
  (size, window, longest_glimpse) = each((2, 2, 6), (2, 4, 7), (3, 2, 4), (6, 2, 3))
  direction = each(directions)
  for length in 1..=size.pow(window) {
    ring = Track.ring(alphabet_of(size), window, length)
    symbols = ring.symbols()
    for count in 0..=longest_glimpse {
      for seen in every_word(alphabet_of(size), count) {
        fits = track_fits(:ring, symbols, seen, direction)
        expect locates(ring.locate(seen, direction), fits, count >= window)
      }
    }
  }
}

test "a ring that's too long for its window is refused" {
  expect Track.ring("01", 4, 17) fails Refusal.too_large(16)
  expect Track.ring("abcdef", 1, 7) fails Refusal.too_large(6)
}

test "a ring needs a symbol" {
  expect Track.ring("01", 4, each(0, -1)) fails Refusal.too_small
}

test "a glimpse can go round more than once" {
  ring = Track.ring("01", 5, 20)
  seen = ring.read(3, 50, :backward) else panic("a ring has no ends")
  expect ring.locate(seen) == :found(Fix { position: 3, direction: :backward })
}
