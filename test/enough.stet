// Asks the largest patterns that can be asked how much is enough to read. slow/enough.stet also
// asks without the direction or facing.

import glimpse { Extent, Sheet, Track }

fn main() {
  ring = Track.ring(".#", 16, 65_536)
  if ring.enough_to_read(0, 0, true) != :at_least(16) { panic("a clean window is enough") }

  sheet = Sheet(".#", Extent { width: 4, height: 4 }, Extent { width: 256, height: 256 })
  if sheet.enough_to_read(0, 0, true) != :at_least(4) { panic("a clean window is enough") }
}
