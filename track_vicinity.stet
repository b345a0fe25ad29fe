// Locates a glimpse of a track from a last position, by trying every place within reach. The other
// searches can't be used for that, since they stop at two places, which may both be out of reach
// while a third isn't.

part of track

pub type Reach = Int where 0 <= it <= 10_000

// Where a sensor last was, and how many symbols from there a glimpse may start, on either side.
pub data Vicinity { last_position: Int, reach: Reach }

// Says whether a position is within reach. With no last position, they all are.
pub spec fn Track.reaches(self, vicinity: Vicinity?, position: Int) -> Bool {
  given = vicinity else return true
  gap = (position - given.last_position).abs()
  gap <= given.reach or (@shape is :ring and @length - gap <= given.reach)
}

// Says whether the last position is on the track, if there is one.
pub fn Track.accepts(self, vicinity: Vicinity?) -> Bool {
  given = vicinity else return true
  0 <= given.last_position < @length
}

// Returns every place within reach where a glimpse fits. A clean one has an allowance of 0.
fn Track.fits_in_reach(
  self,
  glimpse: [u8?],
  allowance: Allowance,
  direction: Direction?,
  vicinity: Vicinity,
) -> List<Fix> {
  proved require @accepts(vicinity)

  claim result.all_distinct(fix => fix)
  claim every fix: Fix {
    result.has(fix)
      == (@nearly_shows(glimpse, allowance, fix) and @admits(direction, vicinity, fix))
  }

  var fits = List<Fix>()
  for done, heading in Direction.all {
    invariant fits.all_distinct(fix => fix) and every fix: Fix {
      fits.has(fix)
        == (Int(fix.direction) < done
          and @nearly_shows(glimpse, allowance, fix)
          and @admits(direction, vicinity, fix))
    }

    if direction is none or direction == heading {
      fits.append(@scan_reach(glimpse, allowance, heading, vicinity))
    }
  }

  fits
}

// Does the same in one direction.
fn Track.scan_reach(
  self,
  glimpse: [u8?],
  allowance: Allowance,
  direction: Direction,
  vicinity: Vicinity,
) -> List<Fix> {
  proved require @accepts(vicinity)

  claim result.all_distinct(fix => fix)
  claim every fix: Fix {
    result.has(fix)
      == (@nearly_shows(glimpse, allowance, fix) and @admits(direction, vicinity, fix))
  }

  search = @search_for(glimpse, allowance, direction) else return []
  (first, count) = @starts_within(vicinity, glimpse.size, direction)
  search.scan_from(first, count).map(start => @place_of(start, glimpse.size, direction))
}

// Returns the run of positions that a glimpse's lowest symbol can be at, if its first symbol is
// within reach, as where the run starts and how long it is. On a ring, it may cross the seam.
fn Track.starts_within(self, vicinity: Vicinity, count: Size, direction: Direction) -> (Int, Size) {
  proved require @accepts(vicinity)

  claim 0 <= result.0 < @length and result.1 <= @length
  claim every fix: Fix {
    if fix.direction == direction and @has_room(fix, count) {
      @reaches(vicinity, fix.position)
        == ((@lowest_of(fix, count) - result.0).floor_mod(@length) < result.1)
    }
  }

  middle = vicinity.last_position - if direction is :forward { 0 } else { max(count - 1, 0) }
  (low, high) = (middle - vicinity.reach, middle + vicinity.reach)
  match @shape {
    :strip => (max(low, 0), (high + 1).clamp(0, @length) - max(low, 0))
    :ring => if high - low + 1 < @length {
      (low.floor_mod(@length), high - low + 1)
    } else {
      (0, @length)
    }
  }
}
