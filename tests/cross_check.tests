import glimpse { Direction, Fix, Patch, Pose, Shape, Sheet, Track }
import ./model { every_pose, seen_from, track_fits, track_of }
import ./shorthand { alphabet_of, extent_of }

// Returns each glimpse that differs from this one in a single symbol.
fn misreadings(seen: [u8], alphabet: [u8]) -> List<List<u8>> {
  var all_wrong = List<List<u8>>()
  for at, right in seen {
    for wrong in alphabet {
      if wrong != right { all_wrong.push(seen[..at] + [wrong] + seen[at + 1..]) }
    }
  }

  all_wrong
}

test "with the direction known, two windows' worth of a track exposes any one misread" {
  (size, window, length) = each((2, 6, 64), (2, 7, 101), (3, 4, 70), (6, 2, 34))
  track = track_of(each(Shape.all), size, window, length)
  direction = each(Direction.all)
  for position in 0..length {
    seen = track.read(position, 2 * window, direction) else continue
    for wrong in misreadings(seen, alphabet_of(size)) {
      expect track.locate(wrong, direction) == :nowhere
    }
  }
}

// Counts the single misreads that are found somewhere, when `locate` isn't given the direction.
fn unexposed_misreads(shape: Shape, size: Int, window: Int, length: Int, count: Size) -> Int {
  track = track_of(shape, size, window, length)
  var unexposed = 0
  for position in 0..length {
    seen = track.read(position, count) else continue
    for wrong in misreadings(seen, alphabet_of(size)) {
      :found(fix) = track.locate(wrong) else continue
      expect track_fits(shape, track.symbols(), wrong, none) == [fix]
      unexposed += 1
    }
  }

  unexposed
}

// A misread can spell a stretch that's really there, the other way. The ring is README.md's.
test unexposed_misreads {
  :ring, 2, 9, 360, 18 => 14
  :ring, 2, 9, 360, 21 => 0
  :strip, 6, 2, 34, 6  => 18
}

test "two windows' worth of these strips, and three of these rings, settles the direction" {
  (size, window, length) = each((2, 10, 1024), (2, 9, 360), (3, 5, 200), (4, 4, 256), (10, 3, 999))
  (shape, count) = each((Shape.strip, 2 * window), (Shape.ring, 3 * window))
  track = track_of(shape, size, window, length)
  direction = each(Direction.all)
  for position in 0..length {
    seen = track.read(position, count, direction) else continue
    expect track.locate(seen) == :found(Fix { position, direction })
  }
}

test "a bare window of a full ring fits both directions" {
  ring = Track.ring("01", 6, 64)
  for position in 0..64 {
    seen = ring.read(position, 6) else panic("a ring has no ends")
    expect ring.locate(seen) is :ambiguous(fixes)
      and fixes.map(fix => fix.direction) == [:forward, :backward]
      and fixes[0].position == position
  }
}

test "with the facing known, two windows' width of a sheet exposes any one misread" {
  sheet = Sheet("abc", extent_of(2, 2), extent_of(9, 11))
  whole = sheet.symbols()
  for pose in every_pose(whole) {
    var seen = seen_from(whole, pose, extent_of(4, 2)) else continue
    for wrong in misreadings(seen.symbols, "abc") {
      seen.symbols = wrong
      expect sheet.locate(seen, pose.facing) == :nowhere
    }
  }
}

test "two more rows and columns than a window settle the facing on this sheet" {
  sheet = Sheet("01", extent_of(3, 3), extent_of(24, 24))
  whole = sheet.symbols()
  for pose in every_pose(whole) {
    seen = seen_from(whole, pose, extent_of(5, 5)) else continue
    expect sheet.locate(seen) == :found(pose)
  }
}

// These faults turn one stretch of a pattern into another, as README.md warns.
test "a long glimpse may not expose a sensor that skips every other mark" {
  ring = Track.ring(".#", 12, 4096)
  marks = ring.read(100, 200) else panic("a ring has no ends")
  expect ring.locate(List.filled_by(100, at => marks[2 * at]))
    == :found(Fix { position: 2098, direction: :forward })
}

test "a long glimpse may not expose a sensor that swaps green and blue" {
  ring = Track.ring("RGB", 7, 2187)
  var seen = ring.read(100, 100) else panic("a ring has no ends")
  for edit color in seen {
    if color != 'R' {
      color = if color == 'G' { 'B' } else { 'G' }
    }
  }

  expect ring.locate(seen) == :found(Fix { position: 1193, direction: :forward })
}

test "a large glimpse may not expose a camera that skips every other row and column" {
  sheet = Sheet(".#", extent_of(5, 5), extent_of(900, 600))
  var wrong = 0
  for x in 0..100 {
    pose = Pose { x, y: 40 }
    dots = sheet.read(pose, extent_of(40, 40)) else panic("that's on the sheet")
    symbols = List.filled_by(400, at => dots.row(2 * (at / 20))[2 * (at % 20)])
    seen = Patch { width: 20, height: 20, symbols }
    :found(named) = sheet.locate(seen) else continue
    expect named != pose and sheet.read(named, seen.extent()) == seen
    wrong += 1
  }

  expect wrong > 0
}
