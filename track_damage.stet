// Locates a glimpse of a track through scratches and dirt, and says how much to read.

part of track

// Says whether a symbol of a glimpse was misread, if the glimpse came from this place.
pub spec fn Track.is_misread(self, glimpse: [u8?], fix: Fix, at: Int) -> Bool {
  0 <= at < glimpse.size and differs(glimpse[at], @symbol_at(fix.after(at)))
}

// Says whether a damaged glimpse fits at a place.
pub spec fn Track.nearly_shows(self, glimpse: [u8?], allowance: Int, fix: Fix) -> Bool {
  opaque

  claim if result { @has_room(fix, glimpse.size) }

  @has_room(fix, glimpse.size)
    and range_list(0, glimpse.size).count(at => @is_misread(glimpse, fix, at)) <= allowance
}

// Says whether these are exactly the misreads at a place, in reading order.
pub spec fn Track.are_misreads(self, named: [Misread<Int>], glimpse: [u8?], fix: Fix) -> Bool {
  every at in 0..glimpse.size {
    named.any(each => each.at == at) == @is_misread(glimpse, fix, at)
  }
    and every each in named {
      0 <= each.at < glimpse.size and each.printed == @symbol_at(fix.after(each.at))
    }
    and every later in 1..named.size { named[later - 1].at < named[later].at }
}

// Finds where a glimpse came from, if up to `allowance` of its readable symbols may be misread. An
// unreadable symbol is none. Both directions are tried, unless you give one. If you give a
// vicinity, only the places within its reach count.
pub fn Track.locate_damaged(
  self,
  glimpse: [u8?],
  allowance: Allowance,
  direction: Direction? = none,
  vicinity: Vicinity? = none,
) -> Recovery<Fix, Int> {
  require @accepts(vicinity)

  claim every fix in places_named(result) {
    @nearly_shows(glimpse, allowance, fix) and @admits(direction, vicinity, fix)
  }

  // It's never found when a second place fits, or nowhere when one does.
  claim every fix: Fix {
    if @nearly_shows(glimpse, allowance, fix) and @admits(direction, vicinity, fix) {
      places_named(result).has(fix) or result is :ambiguous(_) | :too_damaged
    }
  }

  claim if result is :found(fix, named) { @are_misreads(named, glimpse, fix) }
  claim if result is :ambiguous(fixes) { fixes.size >= 2 and fixes.all_distinct(fix => fix) }
  claim if result is :too_damaged { @length > 65_536 }

  // With a last position, it's never too damaged, and no place is left out.
  claim if vicinity is not none {
    result is not :too_damaged and every fix: Fix {
      if @nearly_shows(glimpse, allowance, fix) and @admits(direction, vicinity, fix) {
        places_named(result).has(fix)
      }
    }
  }

  fits = if vicinity is some(given) {
    @fits_in_reach(glimpse, allowance, direction, given)
  } else {
    @damaged_fits_anywhere(glimpse, allowance, direction) else return :too_damaged
  }

  if fits.size >= 2 { return :ambiguous(fits) }
  fix = fits.first() else return :nowhere
  printed = @read(fix.position, glimpse.size, fix.direction) else panic("a fit is on the track")
  :found(fix, misreads_in(glimpse, printed))
}

// Returns the places where a damaged glimpse fits, or none if it's too damaged. It stops looking
// once it has two.
fn Track.damaged_fits_anywhere(
  self,
  glimpse: [u8?],
  allowance: Allowance,
  direction: Direction?,
) -> List<Fix>? {
  claim if result is some(fixes) {
    @is_damaged_answer(fixes, glimpse, allowance, direction)
  } else {
    @length > max_scanned
  }

  if direction is some(known) { return @damaged_fits(glimpse, allowance, known) }

  forward = try @damaged_fits(glimpse, allowance, :forward)
  if forward.size >= 2 { return forward }
  forward + try @damaged_fits(glimpse, allowance, :backward)
}

// Does the same in one direction.
fn Track.damaged_fits(
  self,
  glimpse: [u8?],
  allowance: Allowance,
  direction: Direction,
) -> List<Fix>? {
  claim if result is some(fixes) {
    @is_damaged_answer(fixes, glimpse, allowance, direction)
  } else {
    @length > max_scanned
  }

  search = @search_for(glimpse, allowance, direction) else return []
  starts = if @length <= max_scanned { search.scan() } else { try search.look_up() }
  starts.map(start => @place_of(start, glimpse.size, direction))
}

// Translates a glimpse in one direction into a search of the arc for its lowest symbol. It returns
// none if the glimpse can't fit anywhere, since it's too long or has too many foreign symbols.
fn Track.search_for(
  self,
  glimpse: [u8?],
  allowance: Allowance,
  direction: Direction,
) -> ArcSearch? {
  claim every fix: Fix {
    if fix.direction == direction and @has_room(fix, glimpse.size) {
      @nearly_shows(glimpse, allowance, fix)
        == (result is some(search) and search.fits(@lowest_of(fix, glimpse.size)))
    }
  }

  claim if result is some(search) {
    search.arc.length == @length and every start: Int {
      if search.fits(start) { @has_room_from(start, glimpse.size) }
    }
  }

  foreign = @alphabet.foreign_count(glimpse)
  numbers = @numbers_in_track_order(glimpse, direction)
  prove every fix: Fix {
    if fix.direction == direction and @has_room(fix, glimpse.size) {
      lowest = @lowest_of(fix, glimpse.size)
      @has_room_from(lowest, glimpse.size)
        and @nearly_shows(glimpse, allowance, fix)
          == (misreads_on(@arc, numbers, lowest) + foreign <= allowance)
    }
  } by {
    @misreads_are_foreign_or_on_arc(glimpse, numbers, fix)
  }

  spare = try Allowance.of(allowance - foreign)
  last = if @shape is :ring { @length - 1 } else { @length - max(glimpse.size, 1) }
  if last < 0 { return none }
  ArcSearch(@arc, @alphabet.size(), numbers, spare, last)
}

// Returns a glimpse as the arc would have it, with none for each unreadable or foreign symbol.
fn Track.numbers_in_track_order(self, glimpse: [u8?], direction: Direction) -> List<u8?> {
  claim @are_numbers(result, glimpse, direction)

  numbers = glimpse.map(seen => @alphabet.number_of(seen))
  if direction is :forward { numbers } else { numbers.reversed() }
}

// Counts the symbols that differ between what a sensor reads from two places.
pub spec fn Track.distance(self, a: Fix, b: Fix, count: Int) -> Int {
  range_list(0, count).count(at => @symbol_at(a.after(at)) != @symbol_at(b.after(at)))
}

// Returns the shortest length, of at least a window, at which `locate_damaged` finds every glimpse
// that has at most this much damage, when `misreads` is the allowance. It can take seconds.
pub fn Track.enough_to_read(
  self,
  misreads: Allowance,
  unreadable: UnreadableCount,
  knows_direction: Bool = false,
) -> Enough fails TooLargeToMeasure {
  claim fails == (@length > 65_536)
  claim if succeeds and result is :at_least(count) { count >= @window }

  // proved.stet shows that a glimpse is then found.
  claim every a: Fix {
    every b: Fix {
      if succeeds
          and result is :at_least(count)
          and a != b
          and @has_room(a, count)
          and @has_room(b, count)
          and (a.direction == b.direction or not knows_direction) {
        @distance(a, b, count) > 2 * misreads + unreadable
      }
    }
  }

  if @length > max_scanned { fail TooLargeToMeasure {} }

  // If two places on a ring differ at all, they do so on every lap.
  distance = safe_distance(misreads, unreadable)
  longest = if @shape is :ring { distance * @length } else { @length }

  turned: List<Views> = if knows_direction { [] } else { [@views(:backward, longest)] }
  upright = @views(:forward, longest)
  length = separating_side(upright, turned, distance, longest) else return :never
  prove every a: Fix {
    every b: Fix {
      if a != b
          and @has_room(a, length)
          and @has_room(b, length)
          and (a.direction == b.direction or not knows_direction) {
        @distance(a, b, max(length, @window)) >= distance
      }
    }
  } by {
    @all_are_apart(upright, turned, a, b, length, longest, distance)
  }

  :at_least(max(length, @window))
}

// Writes out the track in one direction, far enough for views of up to `longest` symbols.
fn Track.views(self, direction: Direction, longest: Int) -> Views {
  claim @are_views(result, direction, longest)

  width = if @shape is :ring { @length + longest - 1 } else { @length }
  first = if direction is :forward { 0 } else { @length - 1 }
  symbols = @read(first, width, direction) else panic("that's all on the track")
  Views { patch: Patch { width, height: 1, symbols }, starts: @length }
}
