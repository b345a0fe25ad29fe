// Locates a glimpse of a track through scratches and dirt, and says how much to read.

part of track

// Finds where a glimpse came from, if up to `allowance` of its readable symbols may be misread. An
// unreadable symbol is none. Both directions are tried, unless you give one.
pub fn Track.locate_damaged(
  self,
  glimpse: [u8?],
  allowance: Allowance,
  direction: Direction? = none,
) -> Recovery<Fix, Int> {
  var fits = List<Fix>()
  for heading in Direction.all {
    if fits.size < 2 and (direction is none or direction == heading) {
      more = @near_fits(glimpse, allowance, heading) else return :too_damaged
      fits.append(more)
    }
  }

  if fits.size >= 2 { return :ambiguous(fits) }
  fix = fits.first() else return :nowhere
  printed = @read(fix.position, glimpse.size, fix.direction) else panic("a fit is on the track")
  :found(fix, misreads_in(glimpse, printed))
}

// Returns the places where a damaged glimpse fits in one direction, or none if it's too damaged. It
// stops looking once it has two.
fn Track.near_fits(self, glimpse: [u8?], allowance: Allowance, direction: Direction) -> List<Fix>? {
  spare = Allowance.of(allowance - @alphabet.foreign_count(glimpse)) else return []
  span = max(glimpse.size - 1, 0)
  last = if @shape is :ring { @length - 1 } else { @length - 1 - span }
  if last < 0 { return [] }

  var numbers = glimpse.map(seen => @alphabet.number_of(seen))
  if direction is :backward { numbers.reverse() }

  search = ArcSearch(@arc, @alphabet.size(), numbers, spare, last)
  starts = if @length <= max_scanned { search.scan() } else { try search.look_up() }
  starts.map(start => Fix {
    position: if direction is :forward { start } else { (start + span) % @length },
    direction,
  })
}

// Returns the shortest length, of at least a window, at which `locate_damaged` finds every glimpse
// that has at most this much damage, when `misreads` is the allowance. It can take seconds.
pub fn Track.enough_to_read(
  self,
  misreads: Allowance,
  unreadable: UnreadableCount,
  knows_direction: Bool = false,
) -> Enough fails TooLargeToMeasure {
  if @length > max_scanned { fail TooLargeToMeasure {} }

  // If two places on a ring differ at all, they do so on every lap.
  distance = safe_distance(misreads, unreadable)
  longest = if @shape is :ring { distance * @length } else { @length }

  turned: List<Views> = if knows_direction { [] } else { [@views(:backward, longest)] }
  length = separating_side(@views(:forward, longest), turned, distance, longest) else return :never
  :at_least(max(length, @window))
}

// Writes out the track in one direction, far enough for views of up to `longest` symbols.
fn Track.views(self, direction: Direction, longest: Int) -> Views {
  width = if @shape is :ring { @length + longest - 1 } else { @length }
  first = if direction is :forward { 0 } else { @length - 1 }
  symbols = @read(first, width, direction) else panic("that's all on the track")
  Views { patch: Patch { width, height: 1, symbols }, starts: @length }
}
