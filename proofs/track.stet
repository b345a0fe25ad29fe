// Why trying every ending of a glimpse finds each place where it fits, once.

part of track

spec fn Track.is_fit(self, fix: Fix, glimpse: [u8], direction: Direction) -> Bool {
  fix.direction == direction and @shows(glimpse, fix)
}

spec fn Track.are_fits(self, fixes: [Fix], glimpse: [u8], direction: Direction) -> Bool {
  fixes.all_distinct(fix => fix) and every fix in fixes { @is_fit(fix, glimpse, direction) }
}

// Returns the end of a glimpse that comes first on the track.
spec fn Track.lowest_of(self, fix: Fix, count: Int) -> Int {
  claim 0 <= result < @length

  lowest = if fix.direction is :forward { fix.position } else { fix.position - max(count - 1, 0) }
  lowest.floor_mod(@length)
}

// Says whether this many symbols are all on the track, if the lowest is at a position.
spec fn Track.has_room_from(self, lowest: Int, count: Int) -> Bool {
  0 <= lowest < @length and (@shape is :ring or lowest + count <= @length)
}

spec fn Track.window_under(self, fix: Fix, count: Int) -> [u8] {
  @arc.window_at(@lowest_of(fix, count))
}

// Returns which ending makes a glimpse into the window of the cycle that's under it.
spec fn Track.ending_of(self, fix: Fix, count: Size) -> Int {
  opaque
  number_of(@window_under(fix, count)[min(count, @arc.order())..], @alphabet.size())
}

// Returns which of a glimpse's symbols is some steps after its lowest.
spec fn in_track_order(glimpse: [u8], direction: Direction, at: Int) -> u8 {
  require 0 <= at < glimpse.size

  glimpse[if direction is :forward { at } else { glimpse.size - 1 - at }]
}

proof fn Track.glimpse_starts_window(self, glimpse: [u8], fix: Fix, at: Int) {
  require @shows(glimpse, fix), 0 <= at < glimpse.size, at < @arc.order()

  claim in_track_order(glimpse, fix.direction, at)
    == @alphabet.symbol_of(@window_under(fix, glimpse.size)[at])

  @arc.shows_window(@lowest_of(fix, glimpse.size), at)
  @arc.goes_round(fix.position - (glimpse.size - 1), at)
}

// Says whether these are the numbers of the glimpse's lowest symbols, up to a window of the cycle.
spec fn Track.is_known_part(self, known: [u8], glimpse: [u8], direction: Direction) -> Bool {
  known.size == min(glimpse.size, @arc.order())
    and are_below(known, @alphabet.size())
    and every at in 0..known.size {
      @alphabet.symbol_of(known[at]) == in_track_order(glimpse, direction, at)
    }
}

proof fn Track.ending_gives_window(self, glimpse: [u8], fix: Fix, known: [u8], ending: [u8]) {
  require @shows(glimpse, fix), @is_known_part(known, glimpse, fix.direction)
  require known.size + ending.size == @arc.order(), are_below(ending, @alphabet.size())

  spec window = @window_under(fix, glimpse.size)

  claim (window == known + ending)
    == (@ending_of(fix, glimpse.size) == number_of(ending, @alphabet.size()))

  prove every at in 0..known.size { window[at] == known[at] } by {
    @glimpse_starts_window(glimpse, fix, at)
  }

  number_fixes_digits(window[known.size..], ending, @alphabet.size())
}

// A whole window fits at most one position, in each direction.
pub proof fn Track.window_fits_once(self, glimpse: [u8], a: Fix, b: Fix) {
  require glimpse.size >= @window,
    @shows(glimpse, a),
    @shows(glimpse, b),
    a.direction == b.direction

  claim a == b

  (a_window, b_window) = (@window_under(a, glimpse.size), @window_under(b, glimpse.size))
  prove every at in 0..@arc.order() { a_window[at] == b_window[at] } by {
    @glimpse_starts_window(glimpse, a, at)
    @glimpse_starts_window(glimpse, b, at)
  }

  @arc.window_fixes_position(@lowest_of(a, glimpse.size), @lowest_of(b, glimpse.size))
}
