import glimpse {
  Allowance, DamagedPatch, Direction, Enough, Facing, Fix, Misread, Patch, Shape, Sheet,
  TooLargeToMeasure, Track, UnreadableCount,
}
import ./model { every_pose, misread_cells, seen_from, track_of }
import ./shorthand { alphabet_of, extent_of }

fn enough_on_track(
  shape: Shape,
  window: Int,
  length: Int,
  misreads: Allowance,
  unreadable: UnreadableCount,
) -> (Enough, Enough) {
  track = track_of(shape, 2, window, length)
  (track.enough_to_read(misreads, unreadable, true), track.enough_to_read(misreads, unreadable))
}

// The direction is known for the first answer, and not for the second.
test enough_on_track {
  :ring, 9, 360, 0, 0                  => (:at_least(9), :at_least(18))
  :ring, 9, 360, 0, 1                  => (:at_least(15), :at_least(20))
  :ring, 9, 360, 1, 0                  => (:at_least(17), :at_least(27))
  :ring, 9, 360, 1, 2                  => (:at_least(24), :at_least(37))
  :ring, 12, 4096, 1, 0                => (:at_least(24), :at_least(36))
  :ring, 3, 6, 1, 0                    => (:at_least(9), :never)
  :strip, 3, 10, 1, 0                  => (_, :at_least(10))
  :strip, 3, 10, 2, 0                  => (_, :never)
  :strip, 3, 10, 8, 64                 => (:at_least(10), :never)  // The whole strip fits one place each way.
  :ring, 5, 1, 8, 64                   => (:at_least(5), :never)
  :ring, 1_000_000_000_000, 360, 8, 64 => (:at_least(1_000_000_000_000), _)
}

test "a track of more than 65,536 symbols is refused" {
  expect track_of(each(Shape.all), 2, 17, 65_537).enough_to_read(0, 0) fails TooLargeToMeasure {}
}

test "up to 64 symbols may be unreadable" {
  count = each(-1, 0, 64, 65)
  expect (UnreadableCount.of(count) is none) == (count == -1 or count == 65)
}

// Returns every glimpse that has at most this much damage.
fn every_damage(printed: [u8], alphabet: [u8], misreads: Int, unreadable: Int) -> List<List<u8?>> {
  last = printed.last() else return [[]]
  var choices: List<(u8?, Int, Int)> = [(none, misreads, unreadable - 1)]
  for symbol in alphabet {
    choices.push((symbol, misreads - Int(symbol != last), unreadable))
  }

  choices.filter(choice => min(choice.1, choice.2) >= 0).flat_map(((seen, wrong, hidden)) => {
    every_damage(printed[..printed.size - 1], alphabet, wrong, hidden).map(start => start + [seen])
  })
}

fn track_always_finds(
  track: Track,
  count: Size,
  misreads: Allowance,
  unreadable: Int,
  is_known: Bool,
) -> Bool {
  for direction in Direction.all {
    for position in 0..track.length {
      printed = track.read(position, count, direction) else continue
      for seen in every_damage(printed, alphabet_of(3), misreads, unreadable) {
        answer = track.locate_damaged(seen, misreads, if is_known { some(direction) } else { none })
        :found(fix, named) = answer else return false

        wrong = List
          .filled_by(count, at => Misread { at, printed: printed[at] })
          .filter(each => seen[each.at] is not none and seen[each.at] != each.printed)
        if fix != (Fix { position, direction }) or named != wrong { return false }
      }
    }
  }

  true
}

test "every damaged glimpse of a track is found if it's long enough, and a shorter one isn't" {
  (shape, size, window, length) =
    each((Shape.ring, 3, 2, 7), (Shape.strip, 2, 4, 19), (Shape.strip, 3, 2, 10))
  (misreads, unreadable) = each((0, 0), (0, 2), (1, 0), (1, 1), (2, 0))
  (track, is_known) = (track_of(shape, size, window, length), each(false, true))
  enough = track.enough_to_read(misreads, unreadable, is_known)
  longest = if enough is :at_least(count) and shape is :ring { count + 1 } else { length }
  for count in window..=longest {
    expect track_always_finds(track, count, misreads, unreadable, is_known)
      == (enough is :at_least(shortest) and count >= shortest)
  }
}

// Says whether this much damage could make one of the views fit in another's place.
fn can_confuse(views: [List<u8>], misreads: Int, unreadable: Int) -> Bool {
  for done, a in views {
    for b in views[..done] {
      var differences = 0
      for at, symbol in a { differences += Int(symbol != b[at]) }
      if differences - unreadable - misreads <= misreads { return true }
    }
  }

  false
}

fn is_safe_length(
  track: Track,
  count: Size,
  misreads: Int,
  unreadable: Int,
  is_known: Bool,
) -> Bool {
  views = Direction.all.map(direction => {
    List.filled_by(track.length, at => at).filter_map(at => track.read(at, count, direction))
  })

  if not is_known {
    return not can_confuse(views[0] + views[1], misreads, unreadable)
  }

  not views.any(one_way => can_confuse(one_way, misreads, unreadable))
}

test "a track of any length gives the answer that comparing all its views does" {
  (size, window) = each((2, 1), (2, 5), (3, 3), (6, 2), (20, 1))
  (misreads, unreadable) = each((0, 0), (1, 0), (2, 3), (8, 64))
  (shape, is_known) = (each(Shape.all), each(false, true))
  spare = if shape is :ring { 0 } else { window - 1 }
  for length in 1 + spare..=size.pow(window) + spare {
    track = track_of(shape, size, window, length)
    longest = if shape is :ring { 100 * length } else { length }
    match track.enough_to_read(misreads, unreadable, is_known) {
      :never => expect not is_safe_length(track, longest, misreads, unreadable, is_known)
      :at_least(count) => {
        expect window <= count <= longest
        expect is_safe_length(track, count, misreads, unreadable, is_known)
        expect count == window
          or not is_safe_length(track, count - 1, misreads, unreadable, is_known)
      }
    }
  }
}

fn enough_on_sheet(
  window: (Int, Int),
  extent: (Int, Int),
  misreads: Allowance,
) -> (Enough, Enough) {
  sheet = Sheet(".#", extent_of(window.0, window.1), extent_of(extent.0, extent.1))
  (sheet.enough_to_read(misreads, 0, true), sheet.enough_to_read(misreads, 0))
}

// The facing is known for the first answer, and not for the second.
test enough_on_sheet {
  (4, 4), (40, 30), 0 => (:at_least(4), :at_least(5))
  (4, 4), (40, 30), 1 => (:at_least(5), :at_least(6))
  (4, 4), (40, 30), 2 => (:at_least(5), :at_least(7))
  (9, 1), (40, 8), 0  => (:never, :never)  // No square that covers a window fits on the sheet.
  (1, 1), (1, 1), 8   => (:at_least(1), :never)
}

test "a sheet of more than 65,536 symbols is refused" {
  sheet = Sheet(".#", extent_of(4, 4), each(extent_of(257, 256), extent_of(198, 331)))
  expect sheet.enough_to_read(0, 0) fails TooLargeToMeasure {}
}

fn sheet_always_finds(
  sheet: Sheet,
  side: Size,
  misreads: Allowance,
  unreadable: Int,
  is_known: Bool,
) -> Bool {
  whole = sheet.symbols()
  for pose in every_pose(whole) {
    printed = seen_from(whole, pose, extent_of(side, side)) else continue
    for symbols in every_damage(printed.symbols, "abc", misreads, unreadable) {
      seen = DamagedPatch { width: side, height: side, symbols }
      answer = sheet.locate_damaged(seen, misreads, if is_known { some(pose.facing) } else { none })
      if answer != :found(pose, misread_cells(seen, printed)) { return false }
    }
  }

  true
}

test "every damaged glimpse of a sheet is found if it's large enough, and a smaller one isn't" {
  sheet = Sheet(each("ab", "abc"), extent_of(3, 2), extent_of(7, 6))
  (misreads, unreadable) = each((0, 0), (0, 2), (1, 0), (1, 1))
  is_known = each(false, true)
  enough = sheet.enough_to_read(misreads, unreadable, is_known)
  for side in 3..=6 {
    expect sheet_always_finds(sheet, side, misreads, unreadable, is_known)
      == (enough is :at_least(smallest) and side >= smallest)
  }
}

fn is_safe_side(whole: Patch, side: Int, misreads: Int, unreadable: Int, is_known: Bool) -> Bool {
  views = Facing.all.map(facing => {
    poses = every_pose(whole).filter(pose => pose.facing == facing)
    poses
      .filter_map(pose => seen_from(whole, pose, extent_of(side, side)))
      .map(seen => seen.symbols)
  })

  if not is_known { return not can_confuse(views.join([]), misreads, unreadable) }
  not views.any(one_way => can_confuse(one_way, misreads, unreadable))
}

test "a sheet of any shape gives the answer that comparing all its views does" {
  (size, window) =
    each((2, extent_of(3, 3)), (3, extent_of(2, 3)), (16, extent_of(2, 1)), (256, extent_of(1, 1)))
  extent = extent_of(each(3, 4, 7, 13), each(3, 5, 8, 12))
  sheet = Sheet(alphabet_of(size), window, extent)
  (misreads, unreadable) = each((0, 0), (1, 0), (2, 3), (5, 11), (8, 64))
  (whole, is_known) = (sheet.symbols(), each(false, true))

  var expected = Enough.never
  for side in reverse max(window.width, window.height)..=min(extent.width, extent.height) {
    if is_safe_side(whole, side, misreads, unreadable, is_known) { expected = :at_least(side) }
  }

  expect sheet.enough_to_read(misreads, unreadable, is_known) == expected
}
