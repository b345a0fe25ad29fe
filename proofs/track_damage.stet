// Why a damaged glimpse fits the track just where its numbers fit the arc.

part of track

// Says whether these are all the places where a damaged glimpse fits, or else two or more of them.
spec fn Track.is_damaged_answer(
  self,
  fixes: [Fix],
  glimpse: [u8?],
  allowance: Int,
  direction: Direction?,
) -> Bool {
  fixes.all_distinct(fix => fix)
    and every fix in fixes {
      @nearly_shows(glimpse, allowance, fix) and @admits(direction, none, fix)
    }
    and every fix: Fix {
      if @nearly_shows(glimpse, allowance, fix) and @admits(direction, none, fix) {
        fixes.has(fix) or fixes.size >= 2
      }
    }
}

spec fn Track.are_numbers(self, numbers: [u8?], glimpse: [u8?], direction: Direction) -> Bool {
  numbers.size == glimpse.size and every at, seen in glimpse {
    @alphabet.is_number_of(
      numbers[if direction is :forward { at } else { glimpse.size - 1 - at }],
      seen,
    )
  }
}

proof fn Track.misreads_are_foreign_or_on_arc(self, glimpse: [u8?], numbers: [u8?], fix: Fix) {
  require @are_numbers(numbers, glimpse, fix.direction)

  claim range_list(0, glimpse.size).count(at => @is_misread(glimpse, fix, at))
    == glimpse.count(seen => @alphabet.is_foreign(seen))
      + misreads_on(@arc, numbers, @lowest_of(fix, glimpse.size))

  @first_misreads_split(glimpse, numbers, fix, glimpse.size)
}

proof fn Track.first_misreads_split(self, glimpse: [u8?], numbers: [u8?], fix: Fix, count: Int) {
  require @are_numbers(numbers, glimpse, fix.direction), 0 <= count <= glimpse.size
  decreases count

  spec lowest = @lowest_of(fix, glimpse.size)
  spec from = if fix.direction is :forward { 0 } else { glimpse.size - count }

  claim range_list(0, count).count(at => @is_misread(glimpse, fix, at))
    == glimpse[..count].count(seen => @alphabet.is_foreign(seen))
      + range_list(from, from + count)
        .count(at => differs(numbers[at], @arc.symbol_at(lowest + at)))

  if count == 0 { return }
  @first_misreads_split(glimpse, numbers, fix, count - 1)
  index = if fix.direction is :forward { count - 1 } else { from }
  @arc.goes_round(fix.after(count - 1) - index, index)
  prove @arc.symbol_at(lowest + index) == @arc.symbol_at(fix.after(count - 1))
  @alphabet.misread_is_one_kind(numbers[index], glimpse[count - 1], @arc.symbol_at(lowest + index))
}
