// Why comparing a sheet's views covers every pair of poses, and why that distance is safe.

part of sheet

spec fn Sheet.are_views(self, views: Views, facing: Facing) -> Bool {
  views.starts == views.patch.symbols.size
    and views.patch.extent() == footprint(@extent, facing)
    and @shows(views.patch, @whole_view(facing))
}

// Returns the pose from which a sensor sees the whole sheet.
spec fn Sheet.whole_view(self, facing: Facing) -> Pose {
  x = if facing is :east | :south { max(@extent.width, 1) - 1 } else { 0 }
  y = if facing is :south | :west { max(@extent.height, 1) - 1 } else { 0 }
  Pose { x, y, facing }
}

// Returns how far right and down a pose is in that view.
spec fn Sheet.point_of(self, pose: Pose) -> (Int, Int) {
  match pose.facing {
    :north => (pose.x, pose.y)
    :east => (pose.y, @extent.width - 1 - pose.x)
    :south => (@extent.width - 1 - pose.x, @extent.height - 1 - pose.y)
    :west => (@extent.height - 1 - pose.y, pose.x)
  }
}

spec fn Sheet.view_start(self, views: Views, pose: Pose) -> Int {
  opaque
  @point_of(pose).1 * views.patch.width + @point_of(pose).0
}

proof fn Sheet.view_has_symbol(self, views: Views, pose: Pose, side: Int, right: Int, down: Int) {
  require @are_views(views, pose.facing),
    @has_room(pose, side, side),
    0 <= right < side,
    0 <= down < side

  spec at = @view_start(views, pose) + right + down * views.patch.width

  claim 0 <= at < views.starts and views.symbol(at) == @symbol_seen(pose, right, down)

  (x, y) = @point_of(pose)
  views.patch.cell_is_inside(x + right, y + down)
  prove views.patch.at(x + right, y + down) == @symbol_seen(pose, right, down)
}

proof fn Sheet.views_hold_pose(self, views: Views, pose: Pose, side: Int) {
  require @are_views(views, pose.facing), @has_room(pose, side, side)

  claim side <= views.patch.height and views.holds(@view_start(views, pose), side)
  claim @view_start(views, pose) % views.patch.width == @point_of(pose).0
  claim @view_start(views, pose) / views.patch.width == @point_of(pose).1

  @view_has_symbol(views, pose, side, side - 1, side - 1)
}

proof fn Sheet.distance_is_blocks(
  self,
  a_views: Views,
  b_views: Views,
  a: Pose,
  b: Pose,
  side: Int,
  width: Int,
  height: Int,
) {
  require @are_views(a_views, a.facing), @are_views(b_views, b.facing)
  require @has_room(a, side, side),
    @has_room(b, side, side),
    0 <= width <= side,
    0 <= height <= side
  decreases width + height

  spec p = @view_start(a_views, a)
  spec q = @view_start(b_views, b)

  claim width == 0
    or @distance_in_column(a, b, width - 1, height)
      == column_distance(a_views, b_views, p + width - 1, q + width - 1, height)
  claim @distance(a, b, width, height) == block_distance(a_views, b_views, p, q, width, height)

  if width == 0 { return }
  @distance_is_blocks(a_views, b_views, a, b, side, width - 1, height)
  if height == 0 { return }
  @distance_is_blocks(a_views, b_views, a, b, side, width, height - 1)
  @view_has_symbol(a_views, a, side, width - 1, height - 1)
  @view_has_symbol(b_views, b, side, width - 1, height - 1)
}

proof fn Sheet.distance_is_mutual(self, a: Pose, b: Pose, width: Int, height: Int) {
  decreases width

  claim @distance(a, b, width, height) == @distance(b, a, width, height)

  if width > 0 { @distance_is_mutual(a, b, width - 1, height) }
}

// Says whether `turned` sees the same square as `pose`, after a quarter turn clockwise.
spec fn is_quarter_turn(pose: Pose, turned: Pose, side: Int) -> Bool {
  (turned.x, turned.y) == pose.under(side - 1, 0)
    and Int(turned.facing) == (Int(pose.facing) + 1) % 4
}

// A row of the turned views is a column of the others.
proof fn Sheet.turning_makes_a_row(
  self,
  a: Pose,
  b: Pose,
  a_turned: Pose,
  b_turned: Pose,
  side: Int,
  width: Int,
  row: Int,
) {
  require is_quarter_turn(a, a_turned, side),
    is_quarter_turn(b, b_turned, side),
    width >= 0,
    row >= 0
  decreases width

  claim @distance(a_turned, b_turned, width, row + 1)
    == @distance(a_turned, b_turned, width, row) + @distance_in_column(a, b, side - 1 - row, width)

  if width == 0 { return }
  @turning_makes_a_row(a, b, a_turned, b_turned, side, width - 1, row)
  prove a_turned.under(width - 1, row) == a.under(side - 1 - row, width - 1)
  prove b_turned.under(width - 1, row) == b.under(side - 1 - row, width - 1)
}

proof fn Sheet.turning_keeps_distance(
  self,
  a: Pose,
  b: Pose,
  a_turned: Pose,
  b_turned: Pose,
  side: Int,
  rows: Int,
) {
  require is_quarter_turn(a, a_turned, side), is_quarter_turn(b, b_turned, side), 0 <= rows <= side
  decreases rows

  claim @distance(a_turned, b_turned, side, rows) + @distance(a, b, side - rows, side)
    == @distance(a, b, side, side)

  if rows == 0 { return }
  @turning_keeps_distance(a, b, a_turned, b_turned, side, rows - 1)
  @turning_makes_a_row(a, b, a_turned, b_turned, side, side, rows - 1)
}

proof fn Sheet.views_keep_apart(
  self,
  a_views: Views,
  b_views: Views,
  a: Pose,
  b: Pose,
  side: Int,
  first_shift: Int,
  distance: Int,
) {
  require @are_views(a_views, a.facing), @are_views(b_views, b.facing)
  require @has_room(a, side, side), @has_room(b, side, side)
  require separates(a_views, b_views, first_shift, side, distance)

  claim if @view_start(b_views, b) - @view_start(a_views, a) >= first_shift {
    @distance(a, b, side, side) >= distance
  }

  @views_hold_pose(a_views, a, side)
  @views_hold_pose(b_views, b, side)
  @distance_is_blocks(a_views, b_views, a, b, side, side, side)
}

spec fn turns_between(a: Pose, b: Pose) -> Int { (Int(b.facing) - Int(a.facing)).floor_mod(4) }

proof fn Sheet.all_are_apart(
  self,
  upright: Views,
  others: [Views],
  a: Pose,
  b: Pose,
  side: Int,
  distance: Int,
) {
  require @are_views(upright, :north), separates_all(upright, others, side, distance)
  require a.facing == b.facing
    or (others.size == 2 and @are_views(others[0], :east) and @are_views(others[1], :south))
  require a != b, @has_room(a, side, side), @has_room(b, side, side)
  decreases (turns_between(a, b), (4 - Int(a.facing)) % 4)

  claim @distance(a, b, side, side) >= distance

  @distance_is_mutual(a, b, side, side)
  if turns_between(a, b) == 3 {
    @all_are_apart(upright, others, b, a, side, distance)
  } else if a.facing is not :north {
    (a_turned, b_turned) = (@quarter_turn(a, side), @quarter_turn(b, side))
    @turning_keeps_distance(a, b, a_turned, b_turned, side, side)
    @all_are_apart(upright, others, a_turned, b_turned, side, distance)
  } else if b.facing is :north {
    @views_hold_pose(upright, a, side)
    @views_keep_apart(upright, upright, a, b, side, 1, distance)
    @views_keep_apart(upright, upright, b, a, side, 1, distance)
  } else {
    other = others[Int(b.facing) - 1]
    @views_keep_apart(upright, other, a, b, side, 1 - upright.starts, distance)
  }
}

spec fn Sheet.quarter_turn(self, pose: Pose, side: Int) -> Pose {
  opaque

  require @has_room(pose, side, side)

  claim is_quarter_turn(pose, result, side) and @has_room(result, side, side)

  (x, y) = pose.under(side - 1, 0)
  Pose { x, y, facing: Facing.all[(Int(pose.facing) + 1) % 4] }
}

proof fn Sheet.distance_grows(self, a: Pose, b: Pose, small: (Int, Int), large: (Int, Int)) {
  require 0 <= small.0 <= large.0, 0 <= small.1 <= large.1
  decreases large.0

  claim @distance(a, b, small.0, small.1) <= @distance(a, b, large.0, large.1)

  if large.0 > 0 {
    @distance_grows(a, b, (min(small.0, large.0 - 1), small.1), (large.0 - 1, large.1))
  }
}

// Counts the damage among a glimpse's first few symbols, with the misreads for each of two poses.
spec fn Sheet.damage_before(self, glimpse: DamagedPatch, a: Pose, b: Pose, end: Int) -> Int {
  opaque
  @misreads_before(glimpse, a, end)
    + @misreads_before(glimpse, b, end)
    + glimpse.symbols[..min(max(end, 0), glimpse.symbols.size)].count(seen => seen is none)
}

// Wherever two poses differ, a glimpse is unreadable, or misread for one of them.
proof fn Sheet.damage_covers_a_row(
  self,
  glimpse: DamagedPatch,
  a: Pose,
  b: Pose,
  width: Int,
  row: Int,
) {
  require 0 <= width <= glimpse.width, 0 <= row < glimpse.height
  decreases width

  spec start = row * glimpse.width

  claim @distance(a, b, width, row + 1) - @distance(a, b, width, row)
    <= @damage_before(glimpse, a, b, start + width) - @damage_before(glimpse, a, b, start)

  if width == 0 { return }
  @damage_covers_a_row(glimpse, a, b, width - 1, row)
  at = start + width - 1
  index_splits(row, width - 1, glimpse.width)
  prove @symbol_under(a, glimpse.width, at) == @symbol_seen(a, width - 1, row)
  prove @symbol_under(b, glimpse.width, at) == @symbol_seen(b, width - 1, row)
  prove @damage_before(glimpse, a, b, at + 1) - @damage_before(glimpse, a, b, at)
    == Int(@is_misread(glimpse, a, at))
      + Int(@is_misread(glimpse, b, at))
      + Int(glimpse.symbols[at] is none)
}

proof fn Sheet.damage_covers_distance(self, glimpse: DamagedPatch, a: Pose, b: Pose, rows: Int) {
  require 0 <= rows <= glimpse.height
  decreases rows

  claim @distance(a, b, glimpse.width, rows) <= @damage_before(glimpse, a, b, rows * glimpse.width)

  if rows == 0 { return }
  @damage_covers_distance(glimpse, a, b, rows - 1)
  @damage_covers_a_row(glimpse, a, b, glimpse.width, rows - 1)
}

pub proof fn Sheet.fits_are_close(
  self,
  glimpse: DamagedPatch,
  allowance: Int,
  a: Pose,
  b: Pose,
  side: Int,
) {
  require @nearly_shows(glimpse, allowance, a), @nearly_shows(glimpse, allowance, b)
  require 0 <= side <= min(glimpse.width, glimpse.height)

  claim @distance(a, b, side, side) <= 2 * allowance + glimpse.symbols.count(seen => seen is none)

  @damage_covers_distance(glimpse, a, b, glimpse.height)
  @distance_grows(a, b, (side, side), (glimpse.width, glimpse.height))
}
