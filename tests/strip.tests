import glimpse { Checkpoints, Fix, Refusal, Track }
import ./model { locates, every_word, has_unique_windows, track_fits }
import ./shorthand { alphabet_of, directions }

test "a strip of any length that fits has no window twice" {
  (size, window) = each((2, 1), (2, 3), (2, 7), (3, 4), (4, 3), (6, 2), (10, 2), (37, 1))
  for length in window..size.pow(window) + window {
    symbols = Track.strip(alphabet_of(size), window, length).symbols()
    expect symbols.size == length
    expect symbols.all(symbol => alphabet_of(size).has(symbol))
    expect has_unique_windows(symbols, window)
  }
}

test "a strip that's too long for its window is refused" {
  expect Track.strip("01", 4, 20) fails Refusal.too_large(19)
  expect Track.strip("0123456789", 3, 1003) fails Refusal.too_large(1002)
  expect Track.strip("01", 62, Int.max_value()) fails Refusal.too_large(4_611_686_018_427_387_965)
}

test "a request that makes no sense is refused" {
  expect Track.strip(each("", "a"), 3, 3) fails Refusal.too_few_symbols
  expect Track.strip("aba", 3, 3) fails Refusal.repeated_symbol('a')
  expect Track.strip("ab", each(0, Int.min_value()), 3) fails Refusal.empty_window
  expect Track.strip("ab", 3, each(2, 0, Int.min_value())) fails Refusal.too_small
}

test "a strip that the machine can't hold is refused" {
  expect Track.strip("01", 64, Int.max_value()) fails Refusal.too_many_windows
  expect Track.strip("01", 50, 1 << 50) fails Refusal.too_many_checkpoints(33_554_432)
}

test "a wide window doesn't make a short strip costly" {
  expect Track.strip("01", 900, 1000, Checkpoints { limit: 40 }) succeeds
}

test "a strip is read in either direction, as far as its ends" {
  strip = Track.strip("abc", 3, 20)
  symbols = strip.symbols()
  expect strip.read(16, 4) == symbols[16..]
  expect strip.read(3, 4, :backward) == symbols[..4].reversed()
  expect strip.read(17, 4) is none and strip.read(2, 4, :backward) is none
  expect strip.read(-1, 1) is none and strip.read(20, 0) is none
}

test "every window of a strip decodes to its position" {
  (size, window, length) = each((2, 9, 520), (2, 12, 300), (5, 4, 400), (6, 3, 218), (256, 2, 300))
  strip = Track.strip(alphabet_of(size), window, length)
  symbols = strip.symbols()
  for at in 0..=length - window {
    seen = symbols[at..at + window]
    expect strip.locate(seen, :forward) == :found(Fix { position: at, direction: :forward })
    expect strip.locate(seen.reversed(), :backward)
      == :found(Fix { position: at + window - 1, direction: :backward })
  }
}

test "every glimpse of every small strip gets the answer that a plain search gives" {
  (size, window, longest_glimpse) = each((2, 1, 3), (2, 2, 6), (2, 4, 7), (3, 2, 4), (6, 1, 3))
  direction = each(directions)
  for length in window..size.pow(window) + window {
    strip = Track.strip(alphabet_of(size), window, length)
    symbols = strip.symbols()
    for count in 0..=longest_glimpse {
      for seen in every_word(alphabet_of(size), count) {
        fits = track_fits(:strip, symbols, seen, direction)
        expect locates(strip.locate(seen, direction), fits, count >= window)
      }
    }
  }
}

test "a symbol that isn't in the alphabet is a misread" {
  expect Track.strip("ab", 3, 10).locate(each("?", "ab?", "aab?")) == :nowhere
}
