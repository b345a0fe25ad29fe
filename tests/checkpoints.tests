import glimpse { Checkpoints, Fix, Pose, Refusal, Sheet, Spacing, Track }
import ./shorthand { alphabet_of, extent_of }

// These are how many checkpoints a sequence of 255 windows takes, with each spacing.
const counts: List<(Spacing?, Int)> = [(none, 16), (1, 255), (10, 26), (255, 1), (9999, 1)]

test "a pattern that takes exactly my limit of checkpoints is built" {
  (spacing, count) = each(counts)
  enough = Checkpoints { spacing, limit: count }
  expect Track.strip("01", 8, 200, enough) succeeds
  expect Track.ring("01", 8, 200, enough) succeeds
  expect Sheet("01", extent_of(4, 2), extent_of(15, 15), enough) succeeds
}

test "a pattern that takes one more checkpoint than my limit is refused" {
  (spacing, count) = each(counts)
  too_few = Checkpoints { spacing, limit: count - 1 }
  refusal = Refusal.too_many_checkpoints(count)
  expect Track.strip("01", 8, 200, too_few) fails refusal
  expect Track.ring("01", 8, 200, too_few) fails refusal
  expect Sheet("01", extent_of(4, 2), extent_of(15, 15), too_few) fails refusal
}

test "by default, a pattern takes the square root of its sequence's length in checkpoints" {
  expect Track.ring("01", 8, 256, Checkpoints { limit: 16 }) succeeds

  // These take exactly the default limit. A refusal gives their count without building them.
  (size, window) = each((2, 48), (4, 24), (16, 12), (256, 6))
  expect Track.ring(alphabet_of(size), window, 1 << 48, Checkpoints {
    limit: 0,
  }) fails Refusal.too_many_checkpoints(16_777_216)
}

test "every window decodes to its position, whatever the spacing" {
  checkpoints = Checkpoints { spacing: each(1, 2, 254, 255, 256, Int.max_value()) }
  ring = Track.ring("01", 8, 200, checkpoints)
  for position in 0..200 {
    seen = ring.read(position, 8) else panic("a ring has no ends")
    expect ring.locate(seen, :forward) == :found(Fix { position, direction: :forward })
  }

  sheet = Sheet("01", extent_of(4, 2), extent_of(15, 15), checkpoints)
  for at in 0..12 * 14 {
    pose = Pose { x: at % 12, y: at / 12 }
    seen = sheet.read(pose, sheet.window) else panic("it's on the sheet")
    expect sheet.locate(seen, :north) == :found(pose)
  }
}
