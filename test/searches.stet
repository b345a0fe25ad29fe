// The proofs say nothing of a call that panics, or of when a search gives up. So this builds rings
// and sheets by the thousand, and looks up a glimpse in a pattern of every alphabet.

import glimpse { Extent, Fix, Pose, Sheet, Track }
import ../tests/shorthand { alphabet_of }

fn check_seam(size: Int, window: Int, length: Int) {
  ring = Track.ring(alphabet_of(size), window, length)
  fix = Fix { position: length - 1, direction: :forward }
  seen = ring.read(fix.position, window) else panic("a ring has no ends")
  if ring.locate(seen, :forward) != :found(fix) { panic("ring of {length}, with {size} symbols") }
}

fn check_corner(sheet: Sheet) {
  pose = Pose { x: sheet.extent.width - 1, y: sheet.extent.height - 1, facing: :south }
  seen = sheet.read(pose, sheet.window) else panic("a sheet holds a window")
  if sheet.locate(seen, :south) != :found(pose) { panic("corner at {pose.x}, {pose.y}") }
}

// Tries every extent that fits a window, of which just these may be refused.
fn check_too_tight(size: Int, window: Extent, expected: [(Int, Int)]) {
  room = size.pow(window.width * window.height) - 1
  var refused = List<(Int, Int)>()
  for across in 1..=room {
    for down in 1..=room / across {
      extent = Extent { width: across + window.width - 1, height: down + window.height - 1 }
      sheet = Sheet(alphabet_of(size), window, extent) catch :too_tight {
        refused.push((extent.width, extent.height))
        continue
      }

      check_corner(sheet)
    }
  }

  if refused != expected { panic("with {size} symbols, these are too tight: {refused}") }
}

fn main() {
  for size in 2..=256 {
    for length in [size + 1, size * size / 2, size * size - 1, size * size] {
      check_seam(size, 2, length)
    }

    check_corner(
      Sheet(alphabet_of(size), Extent { width: 3, height: 3 }, Extent { width: 20, height: 20 })
    )
  }

  // A ring takes a search if its alphabet's size is twice an odd number.
  for (size, window) in [(2, 13), (6, 5), (10, 4), (14, 3), (18, 3), (22, 2), (30, 2), (42, 2)] {
    for length in 1..=size.pow(window) { check_seam(size, window, length) }
  }

  check_too_tight(2, Extent { width: 3, height: 3 }, [(4, 257), (257, 4)])
  check_too_tight(2, Extent { width: 5, height: 2 }, [(6, 512), (7, 341), (7, 342)])
  check_too_tight(3, Extent { width: 2, height: 3 }, [(364, 4), (365, 4)])
  check_too_tight(5, Extent { width: 2, height: 2 }, [])
  check_too_tight(16, Extent { width: 1, height: 2 }, [])
}
