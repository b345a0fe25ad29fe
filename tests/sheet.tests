import glimpse { Facing, Patch, Pose, Refusal, Sheet }
import ./model { locates, every_pose, every_word, seen_from, sheet_fits }
import ./shorthand { alphabet_of, extent_of }

fn distinct_windows(sheet: Sheet) -> Int {
  whole = sheet.symbols()
  var windows = Set<List<u8>>()
  for y in 0..whole.height {
    for x in 0..whole.width {
      if seen_from(whole, Pose { x, y }, sheet.window) is some(seen) { windows.add(seen.symbols) }
    }
  }

  windows.size
}

// No rule suits these windows and binary sheets, with any of the strides that a fold chooses from.
const too_tight = [
  (extent_of(3, 2), extent_of(4, 32)),
  (extent_of(2, 4), extent_of(128, 5)),
  (extent_of(2, 4), extent_of(86, 6)),
]

test "a sheet of any shape that fits has no window twice, and the next larger one is refused" {
  (size, width, height) = each(
    (2, 1, 1),
    (2, 2, 1),
    (2, 1, 4),
    (2, 2, 2),
    (2, 3, 2),
    (2, 2, 4),
    (3, 2, 2),
    (4, 2, 2),
    (7, 1, 1),
  )

  window = extent_of(width, height)
  room = size.pow(width * height) - 1
  for across in 1..=room {
    for down in 1..=room / across {
      extent = extent_of(across + width - 1, down + height - 1)
      if too_tight.has((window, extent)) {
        expect Sheet(alphabet_of(size), window, extent) fails Refusal.too_tight
      } else {
        expect distinct_windows(Sheet(alphabet_of(size), window, extent)) == across * down
      }
    }

    too_high = extent_of(across + width - 1, room / across + height)
    expect Sheet(alphabet_of(size), window, too_high) fails Refusal.too_large(most) and most == room
  }
}

test "a sheet of six symbols uses the first five" {
  sheet = Sheet("abcdef", extent_of(2, 2), extent_of(25, 27))
  expect distinct_windows(sheet) == 624
  expect Set.of(sheet.symbols().symbols) == Set.of("abcde".bytes)
  expect Sheet("abcdef", extent_of(2, 2), extent_of(26, 26)) fails Refusal.too_large(624)
}

test "a sheet that makes no sense is refused" {
  (small, huge) = (extent_of(3, 3), extent_of(Int.max_value(), Int.max_value()))
  expect Sheet("a", small, small) fails Refusal.too_few_symbols
  expect Sheet("abcdea", small, small) fails Refusal.repeated_symbol('a')
  expect Sheet("ab", each(extent_of(0, 3), extent_of(-1, -1)), small) fails Refusal.empty_window
  expect Sheet("ab", small, each(extent_of(2, 9), extent_of(9, 2))) fails Refusal.too_small
  expect Sheet("ab", small, huge) fails Refusal.too_large(511)
  expect Sheet("ab", huge, huge) fails Refusal.too_many_windows
  expect Sheet(
    "ab",
    extent_of(8, 8),
    extent_of(1 << 30, 1 << 30),
  ) fails Refusal.too_many_checkpoints(_)
}

test "a sheet is read facing any way, as far as its edges" {
  sheet = Sheet("abc", extent_of(2, 2), each(extent_of(9, 7), extent_of(2, 30)))
  whole = sheet.symbols()
  (view, facing) = (each(extent_of(1, 1), extent_of(3, 2), extent_of(7, 9)), each(Facing.all))
  for y in -1..=whole.height {
    for x in -1..=whole.width {
      expect sheet.read(Pose { x, y, facing }, view)
        == seen_from(whole, Pose { x, y, facing }, view)
    }
  }
}

test "a wild pose or view reads nothing" {
  sheet = Sheet("ab", extent_of(3, 3), extent_of(9, 9))
  (wild, facing) = (each(Int.min_value(), Int.max_value()), each(Facing.all))
  expect sheet.read(Pose { x: wild, y: wild, facing }, extent_of(2, 2)) is none
  expect sheet.read(Pose { x: 4, y: 4, facing }, extent_of(wild, wild)) is none
  expect sheet.read(Pose { x: 4, y: 4, facing }, extent_of(0, 1)) is none
}

test "every window of a sheet decodes to its position, facing any way" {
  (size, window, extent) = each(
    (2, extent_of(3, 3), extent_of(9, 75)),
    (2, extent_of(5, 4), extent_of(30, 20)),
    (3, extent_of(2, 3), extent_of(27, 30)),
    (4, extent_of(4, 1), extent_of(20, 15)),
    (9, extent_of(2, 2), extent_of(2, 200)),
    (256, extent_of(1, 2), extent_of(20, 20)),
  )

  sheet = Sheet(alphabet_of(size), window, extent)
  whole = sheet.symbols()
  for pose in every_pose(whole) {
    view = if pose.facing is :north | :south {
      window
    } else {
      extent_of(window.height, window.width)
    }

    seen = seen_from(whole, pose, view) else continue
    expect sheet.locate(seen, pose.facing) == :found(pose)
  }
}

test "every glimpse of a small sheet gets the answer that a plain search gives" {
  (window, extent) = each(
    (extent_of(1, 1), extent_of(1, 1)),
    (extent_of(2, 2), extent_of(4, 6)),
    (extent_of(2, 2), extent_of(2, 16)),
    (extent_of(3, 2), extent_of(9, 10)),
    (extent_of(3, 3), extent_of(4, 4)),
  )

  sheet = Sheet("ab", window, extent)
  whole = sheet.symbols()
  (width, height) = each((1, 1), (2, 1), (1, 3), (2, 2), (3, 2), (2, 4), (7, 1), (1, 7))
  for symbols in every_word("ab", width * height) {
    seen = Patch { width, height, symbols }
    fits = sheet_fits(whole, seen, none)
    expect locates(sheet.locate(seen), fits, min(width, height) >= max(window.width, window.height))
    for facing in Facing.all {
      expect locates(sheet.locate(seen, facing), fits.filter(pose => pose.facing == facing), false)
    }
  }
}

type Side = Int where 1 <= it <= 9

test "any glimpse of a sheet, misread or not, gets the answer that a plain search gives" (
  window: (Side, Side),
  margin: (Side, Side),
  view: (Side, Side),
  pick: u16,
  misread_at: u8?,
) {
  size = each(2, 3, 4)
  extent = extent_of(window.0 + margin.0 - 1, window.1 + margin.1 - 1)
  sheet = Sheet(alphabet_of(size), extent_of(window.0, window.1), extent) catch :too_large(most) {
    expect margin.0 * margin.1 > most
    return
  }

  whole = sheet.symbols()
  views = every_pose(whole).filter_map(pose => seen_from(whole, pose, extent_of(view.0, view.1)))
  if views.is_empty() { return }

  var seen = copy views[pick % views.size]
  if misread_at is some(at) { seen.symbols[at % seen.symbols.size] ^= 1 }
  expect locates(sheet.locate(seen), sheet_fits(whole, seen, none), false)
}
