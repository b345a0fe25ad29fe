// What a user reads when a request is refused.

import glimpse { Sheet, Track }
import ./shorthand { extent_of }

fn message_of<Answer, Failure: Shown>(request: fn() -> Answer fails Failure) -> Text {
  _ = request() catch failure { return "{failure}" }
  panic("the request wasn't refused")
}

test "a refusal says what's wrong with the request" {
  expect message_of(() => Track.ring(".#", 4, 17))
    == "the extent is too large for the window, which has room for 16"
  expect message_of(() => Track.ring("aba", 3, 3)) == "the alphabet has the byte 97 twice"
  expect message_of(() => Track.strip(".#", 50, 1 << 50))
    == "the pattern would take 33554432 checkpoints, so raise Checkpoints.limit or their spacing"
  expect message_of(() => Sheet(".#", extent_of(3, 3), extent_of(4, 257)))
    == "no pattern was found for so narrow a sheet, so make it a little shorter"
}

test "a pattern that's too large to measure says what the limit is" {
  ring = Track.ring(".#", 17, 65_537)
  expect message_of(() => ring.enough_to_read(0, 0))
    == "only a pattern of up to 65536 symbols can say how much is enough to read"
}
