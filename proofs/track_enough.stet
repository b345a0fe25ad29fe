// Why comparing a track's views covers every pair of places, and why that distance is safe.

part of track

spec fn Track.are_views(self, views: Views, direction: Direction, longest: Int) -> Bool {
  views.starts == @length
    and views.patch.height == 1
    and views.patch.width == (if @shape is :ring { @length + longest - 1 } else { @length })
    and every at in 0..views.patch.width {
      views.symbol(at) == @symbol_at(if direction is :forward { at } else { @length - 1 - at })
    }
}

spec fn Track.view_start(self, fix: Fix) -> Int {
  if fix.direction is :forward { fix.position } else { @length - 1 - fix.position }
}

proof fn Track.distance_is_blocks(
  self,
  a_views: Views,
  b_views: Views,
  a: Fix,
  b: Fix,
  count: Int,
  longest: Int,
) {
  require @are_views(a_views, a.direction, longest), @are_views(b_views, b.direction, longest)
  require 0 <= count <= longest, @has_room(a, count), @has_room(b, count)
  decreases count

  claim @distance(a, b, count)
    == block_distance(a_views, b_views, @view_start(a), @view_start(b), count, 1)

  if count == 0 { return }
  @distance_is_blocks(a_views, b_views, a, b, count - 1, longest)
}

proof fn Track.views_keep_apart(
  self,
  a_views: Views,
  b_views: Views,
  a: Fix,
  b: Fix,
  count: Int,
  longest: Int,
  distance: Int,
) {
  require @are_views(a_views, a.direction, longest), @are_views(b_views, b.direction, longest)
  require 1 <= count <= longest, @has_room(a, count), @has_room(b, count)
  require are_apart(a_views, b_views, @view_start(a), @view_start(b), count, distance)

  claim @distance(a, b, count) >= distance and @distance(b, a, count) >= distance

  @distance_is_blocks(a_views, b_views, a, b, count, longest)
  prove a_views.holds(@view_start(a), count) and b_views.holds(@view_start(b), count)
}

// Returns the place from which a sensor reads forward over the symbols of a backward one.
spec fn Track.turned_round(self, fix: Fix, count: Int) -> Fix {
  Fix { position: @lowest_of(fix, count), direction: :forward }
}

proof fn Track.turning_keeps_distance(self, a: Fix, b: Fix, count: Int, done: Int) {
  require a.direction is :backward, b.direction is :backward, 0 <= done <= count
  decreases done

  spec a_turned = @turned_round(a, count)
  spec b_turned = @turned_round(b, count)

  claim @distance(a, b, done) + @distance(a_turned, b_turned, count - done)
    == @distance(a_turned, b_turned, count)

  if done == 0 { return }
  @turning_keeps_distance(a, b, count, done - 1)
  @arc.goes_round(a.position - (count - 1), count - done)
  @arc.goes_round(b.position - (count - 1), count - done)
}

proof fn Track.all_are_apart(
  self,
  upright: Views,
  turned: [Views],
  a: Fix,
  b: Fix,
  count: Int,
  longest: Int,
  distance: Int,
) {
  require @are_views(upright, :forward, longest), separates_all(upright, turned, count, distance)
  require a.direction == b.direction
    or (turned.size == 1 and @are_views(turned[0], :backward, longest))
  require 1 <= count <= longest, a != b, @has_room(a, count), @has_room(b, count)
  decreases Int(a.direction)

  claim @distance(a, b, count) >= distance

  if a.direction != b.direction {
    (ahead, back) = if a.direction is :forward { (a, b) } else { (b, a) }
    @views_keep_apart(upright, turned[0], ahead, back, count, longest, distance)
  } else if a.direction is :forward {
    (low, high) = if a.position < b.position { (a, b) } else { (b, a) }
    @views_keep_apart(upright, upright, low, high, count, longest, distance)
  } else {
    @turning_keeps_distance(a, b, count, count)
    @all_are_apart(
      upright,
      turned,
      @turned_round(a, count),
      @turned_round(b, count),
      count,
      longest,
      distance,
    )
  }
}

// Wherever two places differ, a glimpse is unreadable, or misread for one of them.
pub proof fn Track.fits_are_close(
  self,
  glimpse: [u8?],
  allowance: Int,
  a: Fix,
  b: Fix,
  count: Int,
) {
  require @nearly_shows(glimpse, allowance, a),
    @nearly_shows(glimpse, allowance, b),
    0 <= count <= glimpse.size

  claim @distance(a, b, count) <= 2 * allowance + glimpse.count(seen => seen is none)

  @damage_covers_distance(glimpse, a, b, glimpse.size)
}

proof fn Track.damage_covers_distance(self, glimpse: [u8?], a: Fix, b: Fix, count: Int) {
  require 0 <= count <= glimpse.size
  decreases count

  claim @distance(a, b, count)
    <= range_list(0, count).count(at => @is_misread(glimpse, a, at))
      + range_list(0, count).count(at => @is_misread(glimpse, b, at))
      + glimpse[..count].count(seen => seen is none)

  if count > 0 { @damage_covers_distance(glimpse, a, b, count - 1) }
}
