// A shaft encoder with a mark for each degree, and a pen that finds itself on a dotted page.

import glimpse { Extent, Fix, Location, Patch, Pose, Sheet, Track }

fn describe(location: Location<Fix>) -> Text {
  match location {
    :found(fix) => "at {fix.position}, going {fix.direction}"
    :ambiguous(fixes) =>
      "could be {fixes.map(fix => "{fix.position} {fix.direction}").join(" or ")}"
    :nowhere => "a misread"
  }
}

fn show_shaft() {
  ring = Track.ring(".#", window: 9, length: 360)
  Console.print("A ring of 360 marks turns backward past a sensor, across its seam.")
  for count in [9, 12, 18] {
    seen = ring.read(6, count, :backward) else panic("a ring has no ends")
    Console.print("  {seen.utf8_lossy().pad_end(18)}  {describe(ring.locate(seen))}")
  }

  var smudged = ring.read(6, 18, :backward) else panic("a ring has no ends")
  smudged[7] = if smudged[7] == '#' { '.' } else { '#' }
  Console.print("  {smudged.utf8_lossy()}  {describe(ring.locate(smudged))}")
}

fn show_pen() {
  page = Sheet(".#", Extent { width: 5, height: 5 }, Extent { width: 4200, height: 5940 })
  Console.print("A pen is held sideways over a page of 4200 by 5940 dots.")
  seen = page.read(Pose { x: 1234, y: 4321, facing: :east }, Extent { width: 7, height: 7 })
    else panic("that's on the page")

  print_patch(seen)
  match page.locate(seen) {
    :found(pose) => Console.print("  at {pose.x}, {pose.y}, facing {pose.facing}")
    :ambiguous(poses) => Console.print("  could be in {poses.size} places")
    :nowhere => Console.print("  a misread")
  }
}

fn print_patch(patch: Patch) {
  for y in 0..patch.height { Console.print("  {patch.row(y).utf8_lossy()}") }
}

fn main() {
  show_shaft()
  show_pen()
}
