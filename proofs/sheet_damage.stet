// Why a damaged glimpse fits the sheet, facing any way, just where its upright sightings fit the
// fold.

part of sheet

// Counts the misreads among a glimpse's first few symbols.
spec fn Sheet.misreads_before(self, glimpse: DamagedPatch, pose: Pose, end: Int) -> Int {
  range_list(0, end).count(at => @is_misread(glimpse, pose, at))
}

proof fn Sheet.misread_is_foreign_or_on_fold(
  self,
  glimpse: DamagedPatch,
  pose: Pose,
  at: Int,
  number: u8?,
  place: (Int, Int),
) {
  require 0 <= at < glimpse.symbols.size, @alphabet.is_number_of(number, glimpse.symbols[at])
  require is_over(place, at, glimpse, pose)

  spec corner = corner_of(pose, glimpse.extent())

  claim Int(@is_misread(glimpse, pose, at))
    == Int(@alphabet.is_foreign(glimpse.symbols[at]))
      + Int(differs(number, @fold.symbol_at(corner.0 + place.0, corner.1 + place.1)))
}

// Says whether one of a glimpse's symbols is this far east and south of the corner that it covers.
spec fn is_over(place: (Int, Int), at: Int, glimpse: DamagedPatch, pose: Pose) -> Bool {
  (left, top) = corner_of(pose, glimpse.extent())
  pose.under(at % glimpse.width, at / glimpse.width) == (left + place.0, top + place.1)
}

proof fn Sheet.shows_in_reading_order(self, printed: Patch, pose: Pose) {
  require @shows(printed, pose)

  claim every at in 0..printed.symbols.size {
    printed.symbols[at] == @symbol_under(pose, printed.width, at)
  } by {
    printed.cell_is_inside(at % printed.width, at / printed.width)
  }
}
