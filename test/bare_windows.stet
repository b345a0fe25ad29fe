// Locates bare windows of large alphabets, with a misread allowed. Nothing beside such a window
// rules out a way to read it, so hundreds are looked up. Each is timed against building its
// pattern, so that the machine's own speed doesn't matter.

import glimpse { DamagedPatch, Extent, Fix, Pose, Sheet, Track, damaged }
import unix { Process }
import ../tests/shorthand { alphabet_of, backward, forward }

// The slowest of these takes about as long as a build.
const max_slowdown = 15

fn cpu_time() -> Duration { 1us * (Process.read_clock(:thread) / 1000) }

fn check_every_byte() {
  before = cpu_time()
  ring = Track.ring(alphabet_of(256), 5, 5_000_000_000)
  limit = (cpu_time() - before) * max_slowdown

  start = cpu_time()
  answer = ring.locate_damaged(damaged(alphabet_of(256)[1..6]), 1)
  if cpu_time() - start > limit { panic("a window of bytes took over {limit}") }

  places: List<Fix> = [forward(3_349_565_721), backward(1_830_268_291), backward(3_661_848_740)]
  if answer != :ambiguous(places) { panic("a window of bytes has other places") }
}

// The ring is just too long for a shorter window, so nearly every way to read one is off the ring.
fn check_ring(size: Int, window: Size) {
  before = cpu_time()
  ring = Track.ring(alphabet_of(size), window, size.pow(window - 1) + 1)
  limit = (cpu_time() - before) * max_slowdown

  for position in [0, ring.length / 3, ring.length - 2] {
    seen = ring.read(position, window) else panic("a ring has no ends")
    start = cpu_time()
    answer = ring.locate_damaged(damaged(seen), 1)
    if cpu_time() - start > limit { panic("a ring of {size} symbols took over {limit}") }
    if answer is not :ambiguous(_) { panic("a window of {size} symbols fits several places") }
  }
}

fn check_sheet(size: Int, side: Int) {
  before = cpu_time()
  extent = Extent { width: side, height: side }
  sheet = Sheet(alphabet_of(size), Extent { width: 5, height: 1 }, extent)
  limit = (cpu_time() - before) * max_slowdown

  seen = sheet.read(Pose { x: 70, y: 40 }, sheet.window) else panic("that's on the sheet")
  start = cpu_time()
  answer = sheet.locate_damaged(DamagedPatch(seen), 1, :north)
  if cpu_time() - start > limit { panic("a sheet of {size} symbols took over {limit}") }
  if answer is not :ambiguous(_) { panic("a window of {size} symbols fits several places") }
}

fn main() {
  for (size, window) in [(16, 9), (37, 7), (81, 6), (128, 5), (202, 5), (251, 4), (254, 5)] {
    check_ring(size, window)
  }

  check_sheet(128, 17_000)
  check_every_byte()
}
