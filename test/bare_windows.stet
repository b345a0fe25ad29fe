// Locates bare windows of large alphabets, with a misread allowed. Nothing beside such a window
// rules out a way to read it, so hundreds are looked up. Each is timed against building its
// pattern, so that the machine's own speed doesn't matter.

import glimpse { DamagedPatch, Fix, Pose, Sheet, Track, damaged }
import ./support/timing { in_time, timed }
import ../tests/shorthand { alphabet_of, backward, extent_of, forward }

// The slowest of these takes about as long as a build.
const max_slowdown = 15

fn check_every_byte() {
  (ring, build_time) = timed(() => Track.ring(alphabet_of(256), 5, 5_000_000_000))
  limit = build_time * max_slowdown

  seen = damaged(alphabet_of(256)[1..6])
  answer = in_time(limit, "a window of bytes", () => ring.locate_damaged(seen, 1))
  places: List<Fix> = [forward(3_349_565_721), backward(1_830_268_291), backward(3_661_848_740)]
  if answer != :ambiguous(places) { panic("a window of bytes has other places") }
}

// The ring is just too long for a shorter window, so nearly every way to read one is off the ring.
fn check_ring(size: Int, window: Size) {
  (ring, build_time) = timed(() => Track.ring(alphabet_of(size), window, size.pow(window - 1) + 1))
  limit = build_time * max_slowdown

  for position in [0, ring.length / 3, ring.length - 2] {
    seen = ring.read(position, window) else panic("a ring has no ends")
    answer = in_time(limit, "a ring of {size} symbols", () => ring.locate_damaged(damaged(seen), 1))
    if answer is not :ambiguous(_) { panic("a window of {size} symbols fits several places") }
  }
}

fn check_sheet(size: Int, side: Int) {
  extent = extent_of(side, side)
  (sheet, build_time) = timed(() => Sheet(alphabet_of(size), extent_of(5, 1), extent))
  limit = build_time * max_slowdown

  seen = sheet.read(Pose { x: 70, y: 40 }, sheet.window) else panic("that's on the sheet")
  answer = in_time(
    limit,
    "a sheet of {size} symbols",
    () => sheet.locate_damaged(DamagedPatch(seen), 1, :north),
  )
  if answer is not :ambiguous(_) { panic("a window of {size} symbols fits several places") }
}

fn main() {
  for (size, window) in [(16, 9), (37, 7), (81, 6), (128, 5), (202, 5), (251, 4), (254, 5)] {
    check_ring(size, window)
  }

  check_sheet(128, 17_000)
  check_every_byte()
}
