// Locates glimpses on tracks that have more positions than a Size can count.

import glimpse { Fix, Misread, Reach, Track, Vicinity, damaged }

fn forward(position: Int) -> Fix { Fix { position, direction: :forward } }

fn around(last_position: Int, reach: Reach) -> Vicinity { Vicinity { last_position, reach } }

fn check_ring_of_digits() {
  ring = Track.ring("0123456789", 17, 100_000_000_000_000_000)
  seen = "1408180467942741696847598990894861"
  if ring.locate(seen, none, around(1000, 5)) != :found(forward(1000)) { panic("it's in reach") }
  if ring.locate_damaged(damaged(seen), 0) != :found(forward(1000), []) { panic("it's clean") }

  var smudged = damaged(seen)
  smudged[5] = '0'
  if ring.locate_damaged(smudged, 1) != :found(forward(1000), [Misread { at: 5, printed: '8' }]) {
    panic("it has one misread")
  }

  seam = "2150000000000000000036098782880947"
  if ring.locate(seam, none, around(2, 5)) != :found(forward(99_999_999_999_999_997)) {
    panic("a reach crosses the seam")
  }

  if ring.locate(seam, none, around(2, 4)) != :nowhere { panic("it's just out of reach") }
}

fn check_strip_of_digits() {
  strip = Track.strip("0123456789", 18, 1_000_000_000_000_000_017)
  seen = "000000000000000007174823300929319123"
  fix = Fix { position: 1_000_000_000_000_000_016, direction: :backward }
  if strip.locate(seen, none, around(fix.position - 5, 5)) != :found(fix) { panic("it's in reach") }
  if strip.locate_damaged(damaged(seen), 0) != :found(fix, []) { panic("it's clean") }
}

fn main() {
  check_ring_of_digits()
  check_strip_of_digits()
}
