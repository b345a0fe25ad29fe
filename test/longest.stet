// Locates glimpses on tracks that have more positions than a Size can count.

import glimpse { Checkpoints, Direction, Fix, Misread, Track, Vicinity, damaged }
import ../tests/shorthand { alphabet_of, around, forward, other_than }

fn check_ring_of_digits() {
  ring = Track.ring("0123456789", 17, 100_000_000_000_000_000)
  seen = "1408180467942741696847598990894861"
  if ring.locate(seen, none, around(1000, 5)) != :found(forward(1000)) { panic("it's in reach") }
  if ring.locate_damaged(damaged(seen), 0) != :found(forward(1000), []) { panic("it's clean") }

  var smudged = damaged(seen)
  smudged[5] = '0'
  if ring.locate_damaged(smudged, 1) != :found(forward(1000), [Misread { at: 5, printed: '8' }]) {
    panic("it has one misread")
  }

  seam = "2150000000000000000036098782880947"
  if ring.locate(seam, none, around(2, 5)) != :found(forward(99_999_999_999_999_997)) {
    panic("a reach crosses the seam")
  }

  if ring.locate(seam, none, around(2, 4)) != :nowhere { panic("it's just out of reach") }
}

fn check_strip_of_digits() {
  strip = Track.strip("0123456789", 18, 1_000_000_000_000_000_017)
  seen = "000000000000000007174823300929319123"
  fix = Fix { position: 1_000_000_000_000_000_016, direction: :backward }
  if strip.locate(seen, none, around(fix.position - 5, 5)) != :found(fix) { panic("it's in reach") }
  if strip.locate_damaged(damaged(seen), 0) != :found(fix, []) { panic("it's clean") }
}

// Expects each way of locating to find a glimpse, given this much of where it came from.
fn check_ways(track: Track, fix: Fix, direction: Direction?, vicinity: Vicinity?) {
  printed = track.read(fix.position, 4 * track.window, fix.direction) else return
  if track.locate(printed, direction, vicinity) != :found(fix) { panic("{fix.position} is lost") }

  var seen = damaged(printed)
  at = seen.size - 1
  seen[at - 1] = none
  seen[at] = other_than(printed[at])
  answer = track.locate_damaged(seen, 1, direction, vicinity)
  if answer != :found(fix, [Misread { at, printed: printed[at] }]) {
    panic("{fix.position} is lost through damage")
  }
}

// Returns the places at each end, in the middle, and on both sides of the largest Size.
fn extremes_of(track: Track) -> List<Fix> {
  [0, 1, 1 << 56, (1 << 56) + 1, track.length / 2, track.length - 2, track.length - 1].flat_map(
    position => Direction.all.map(direction => Fix { position, direction })
  )
}

fn check_within_reach(track: Track) {
  for fix in extremes_of(track) { check_ways(track, fix, none, around(fix.position, 10_000)) }
}

// These are the longest tracks of alphabets whose registers are short, and so quick to build.
fn check_longest_tracks() {
  for (size, window) in [(6, 23), (12, 17), (30, 12), (35, 12), (70, 10), (210, 8)] {
    windows = size.pow(window)
    for track in [
      Track.strip(alphabet_of(size), window, windows + window - 1),
      Track.ring(alphabet_of(size), window, windows),
      Track.ring(alphabet_of(size), window, windows - 1),
    ] {
      check_within_reach(track)
      for fix in extremes_of(track) { check_ways(track, fix, none, none) }
    }
  }
}

// No track is longer than this. With its one checkpoint, only its first windows can be looked up.
fn check_longest_of_all() {
  strip = Track.strip(alphabet_of(2), 62, (1 << 62) + 61, Checkpoints { spacing: Int.max_value() })
  check_within_reach(strip)
  for position in [0, 1] {
    seen = strip.read(position, 62) else panic("that's on the strip")
    if strip.locate(seen, :forward) != :found(forward(position)) { panic("{position} is lost") }
    if strip.locate_damaged(damaged(seen), 0, :forward) != :found(forward(position), []) {
      panic("{position} is lost through damage")
    }
  }
}

fn main() {
  check_longest_of_all()
  check_longest_tracks()
  check_ring_of_digits()
  check_strip_of_digits()
}
