// Asks the largest patterns that can be asked how much is enough to read, with the most damage.
// The answers were checked by a separate program that compared every pair of views. This takes 25 s
// with `stet build`, and minutes with `stet run`.

import glimpse { Extent, Sheet, Track }

fn main() {
  ring = Track.ring(".#", 16, 65_536)
  if ring.enough_to_read(8, 64) != :at_least(263) { panic("the ring's answer has changed") }

  sheet = Sheet(".#", Extent { width: 4, height: 4 }, Extent { width: 256, height: 256 })
  if sheet.enough_to_read(8, 64) != :at_least(17) { panic("the sheet's answer has changed") }
}
