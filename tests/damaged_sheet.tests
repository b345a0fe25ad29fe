import glimpse { Cell, DamagedPatch, Facing, Misread, Patch, Pose, Sheet }
import random
import ./model { every_word, misread_cells, damaged_sheet_fits, recovers, scratched, sheet_fits }
import ./shorthand { alphabet_of, extent_of, facings, other_than }

test "misreads are named as the sensor saw them, and a symbol that the sheet leaves unused is one" {
  sheet = Sheet("abcdef", extent_of(2, 2), extent_of(25, 27))
  pose = Pose { x: 10, y: 12, facing: each(Facing.all) }
  printed = sheet.read(pose, extent_of(5, 4)) else panic("that's on the sheet")
  var seen = DamagedPatch(printed)
  seen.symbols[0] = none
  seen.symbols[4] = 'f'
  seen.symbols[16] = 'x'

  misreads: List<Misread<Cell>> = [
    Misread { at: Cell { row: 0, column: 4 }, printed: printed.row(0)[4] },
    Misread { at: Cell { row: 3, column: 1 }, printed: printed.row(3)[1] },
  ]

  expect sheet.locate_damaged(seen, 2) == :found(pose, misreads)
  expect sheet.locate_damaged(seen, 1) == :nowhere
}

test "every damaged glimpse of a tiny sheet gets the answer that a plain search gives" {
  (side, extent) = each((1, extent_of(1, 1)), (2, extent_of(2, 2)), (2, extent_of(3, 4)))
  sheet = Sheet("ab", extent_of(side, side), extent)
  whole = sheet.symbols()
  (width, height) = each((1, 1), (2, 1), (1, 3), (2, 2), (4, 1))
  for symbols in every_word("abx?", width * height) {
    seen = DamagedPatch(Patch { width, height, symbols }, '?')
    for allowance in 0..=2 {
      for facing in facings {
        fits = damaged_sheet_fits(whole, seen, allowance, facing)
        expect recovers(sheet.locate_damaged(seen, allowance, facing), fits)
      }
    }
  }
}

test "any damaged glimpse of a sheet gets the answer that a plain search gives" (seed: Int) {
  size = each(2, 3, 4, 6)
  sheet = Sheet(alphabet_of(size), extent_of(4, 2), extent_of(13, 11))

  var rng = random.new(seed)
  pose = Pose { x: rng.below(13), y: rng.below(11), facing: Facing.all[rng.below(4)] }
  (width, height) = (2 + rng.below(6), 2 + rng.below(6))
  printed = sheet.read(pose, extent_of(width, height)) else return

  (allowance, facing) = (rng.below(9), if rng.below(2) == 0 { none } else { some(pose.facing) })
  (misreads, unreadable) = (rng.below(allowance + 2), rng.below(5))
  symbols = scratched(printed.symbols, alphabet_of(size + 1), misreads, unreadable, edit rng)
  seen = DamagedPatch { width, height, symbols }
  fits = damaged_sheet_fits(sheet.symbols(), seen, allowance, facing)
  expect recovers(sheet.locate_damaged(seen, allowance, facing), fits)
}

fn unreadable(width: Size, height: Size) -> DamagedPatch {
  DamagedPatch { width, height, symbols: List.filled_by(width * height, _ => none) }
}

test "no glimpse of a sheet of 65,536 symbols is too damaged" {
  sheet = Sheet(".#", extent_of(4, 4), extent_of(256, 256))
  expect sheet.locate_damaged(unreadable(each(1, 9), 9), 8) is :ambiguous(_)
  expect sheet.locate_damaged(unreadable(256, 256), 8, :north) == :found(Pose { x: 0, y: 0 }, [])
}

test "a misread is found on a large sheet, in a glimpse with no readable window to spare" {
  sheet = Sheet(".#", extent_of(5, 5), extent_of(900, 600))
  rows = [
    "####.#..", ".###....", "#....#..", "###..#..", "...?####", ".#.#.#.#", "...#.#..", "####..##",
  ]
  seen = DamagedPatch(Patch.of_rows(rows) else panic("it's a rectangle"), '?')
  misread = Misread { at: Cell { row: 3, column: 4 }, printed: '#' }
  expect sheet.locate_damaged(seen, 1) == :found(Pose { x: 70, y: 40, facing: :east }, [misread])
}

test "more readable windows than the allowance are enough, wherever they are" {
  (size, window) = each((2, extent_of(6, 3)), (17, extent_of(2, 2)), (256, extent_of(3, 1)))
  sheet = Sheet(alphabet_of(size), window, extent_of(300, 250))
  var rng = random.new(each(0..100))
  pose = Pose { x: 30 + rng.below(200), y: 30 + rng.below(190), facing: Facing.all[rng.below(4)] }
  printed = sheet.read(pose, extent_of(27, 27)) else panic("that's on the sheet")

  // Each ninth of the view can have a readable window somewhere, and all but one of those a
  // misread.
  allowance = rng.below(9)
  clean = rng.below(allowance + 1)
  view = if pose.facing is :north | :south {
    window
  } else {
    extent_of(window.height, window.width)
  }

  var seen = unreadable(27, 27)
  for part in 0..=allowance {
    left = part % 3 * 9 + rng.below(10 - view.width)
    top = part / 3 * 9 + rng.below(10 - view.height)
    cells = List.filled_by(
      view.width * view.height,
      at => (top + at / view.width) * 27 + left + at % view.width,
    )
    for at in cells { seen.symbols[at] = printed.symbols[at] }

    wrong = cells[rng.below(cells.size)]
    if part != clean { seen.symbols[wrong] = other_than(printed.symbols[wrong]) }
  }

  expect sheet.locate_damaged(seen, allowance, pose.facing)
    == :found(pose, misread_cells(seen, printed))
}

test "one window of a large sheet is searched for, if it can be read in 5,000 ways" {
  (size, window, hidden, allowance, is_too_damaged) = each(
    (2, extent_of(6, 3), 12, 0, false),  // There are 4,096 ways.
    (2, extent_of(6, 3), 13, 0, true),
    (2, extent_of(6, 3), 0, 4, false),  // 4,048
    (2, extent_of(6, 3), 0, 5, true),
    (19, extent_of(2, 2), 0, 2, false),  // 2,017
    (19, extent_of(2, 2), 3, 0, true),   // 6,859
  )

  sheet = Sheet(alphabet_of(size), window, extent_of(if size == 2 { 500 } else { 300 }, 300))
  var seen = DamagedPatch(sheet.read(Pose { x: 70, y: 40 }, window) else panic("it's on the sheet"))
  for at in 0..hidden { seen.symbols[at] = none }

  answer = sheet.locate_damaged(seen, allowance, :north)
  expect if is_too_damaged { answer is :too_damaged } else { answer is :ambiguous(_) }
}

test "a glimpse that can't fit a large sheet is nowhere, however damaged it is" {
  sheet = Sheet(".#", extent_of(5, 5), extent_of(9, 9000))
  expect sheet.locate_damaged(unreadable(10, 10), 8) == :nowhere
  expect sheet.locate_damaged(unreadable(10, 9), 8, :north) == :nowhere
  expect sheet.locate_damaged(unreadable(10, 9), 8) == :too_damaged
}

test "a large sheet gives a plain search's answer, whichever way it's folded" {
  (size, width, height) = each((2, 257, 256), (2, 7, 9400), (4, 9400, 7), (6, 300, 220))
  sheet = Sheet(alphabet_of(size), extent_of(5, 4), extent_of(width, height))
  whole = sheet.symbols()
  var rng = random.new(size + width)
  for pose in [
    Pose { x: 6, y: 0, facing: :east },
    Pose { x: width - 1, y: height - 1, facing: :south },
  ] {
    printed = sheet.read(pose, extent_of(7, 6)) else panic("that's on the sheet")
    symbols = scratched(printed.symbols, alphabet_of(size + 1), 2 + rng.below(3), 4, edit rng)
    seen = DamagedPatch { width: 7, height: 6, symbols }
    expect recovers(sheet.locate_damaged(seen, 3), damaged_sheet_fits(whole, seen, 3, none))
  }
}

// On this sheet, a whole column says only half as much as a window. Which two places are named must
// not depend on which samples of the glimpse are tried.
test "a long column of a full sheet is ambiguous, until a few more marks settle it" {
  sheet = Sheet([0, 1], extent_of(6, 4), extent_of(4102, 4098))
  pose = Pose { x: 2050, y: 2048, facing: :east }
  printed = sheet.read(pose, extent_of(2000, 2)) else panic("that's on the sheet")
  var seen = DamagedPatch(printed)
  for at in 2012..4000 { seen.symbols[at] = none }
  expect sheet.locate_damaged(seen, 0, :east) == :found(pose, [])

  for at in 2008..2012 { seen.symbols[at] = none }
  expect sheet.locate_damaged(seen, 0, :east) == :ambiguous([
    Pose { x: 2790, y: 369, facing: :east },
    Pose { x: 2584, y: 1147, facing: :east },
  ])
}

test "each way of locating names its own few of the poses that fit a small glimpse" {
  sheet = Sheet(".#", extent_of(4, 4), extent_of(40, 30))
  seen = Patch.of_rows(["###", "#.#", "##."]) else panic("it's a rectangle")
  poses: List<Pose> = [
    Pose { x: 10, y: 10, facing: :north },
    Pose { x: 25, y: 11, facing: :east },
    Pose { x: 16, y: 10, facing: :south },
    Pose { x: 35, y: 26, facing: :south },
    Pose { x: 32, y: 4, facing: :west },
  ]

  expect sheet_fits(sheet.symbols(), seen, none).size == 6
  expect sheet.locate(seen) == :ambiguous(poses)
  expect sheet.locate_damaged(DamagedPatch(seen), 0) == :ambiguous(poses[..2])
}

test "every misread of a large glimpse counts, even in its last corner" {
  sheet = Sheet(".#", extent_of(5, 5), extent_of(900, 600))
  pose = Pose { x: 500, y: 300, facing: :west }
  var seen = DamagedPatch(sheet.read(pose, extent_of(60, 40)) else panic("that's on the sheet"))
  for at in 0..60 { seen.symbols[at] = none }
  for at in [5 * 60 + 7, 39 * 60 + 59] {
    seen.symbols[at] = if seen.symbols[at] == '#' { '.' } else { '#' }
  }

  expect sheet.locate_damaged(seen, 2) == :found(pose, [
    Misread { at: Cell { row: 5, column: 7 }, printed: '.' },
    Misread { at: Cell { row: 39, column: 59 }, printed: '#' },
  ])
  expect sheet.locate_damaged(seen, 1) == :nowhere
}
