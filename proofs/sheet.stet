// Why a glimpse that fits the sheet, facing any way, fits the fold once it's turned upright.

part of sheet

spec fn Sheet.is_fit(self, pose: Pose, glimpse: Patch, facing: Facing) -> Bool {
  pose.facing == facing and @shows(glimpse, pose)
}

spec fn Sheet.are_fits(self, poses: [Pose], glimpse: Patch, facing: Facing) -> Bool {
  poses.all_distinct(pose => pose) and every pose in poses { @is_fit(pose, glimpse, facing) }
}

// Returns the top left corner of the part of the sheet that a view covers.
spec fn corner_of(pose: Pose, view: Extent) -> (Int, Int) {
  (far_x, far_y) = pose.under(view.width - 1, view.height - 1)
  (min(pose.x, far_x), min(pose.y, far_y))
}

// Returns which solution leads to a pose.
spec fn Sheet.index_under(self, pose: Pose, glimpse: Patch, equations: Equations) -> Int {
  equations.index_of(@fold.window_at(corner_of(pose, glimpse.extent())))
}

// Returns the point of a glimpse that's this far east and south of that corner.
spec fn point_over(x: Int, y: Int, glimpse: Patch, facing: Facing) -> (Int, Int) {
  match facing {
    :north => (x, y)
    :east => (y, glimpse.height - 1 - x)
    :south => (glimpse.width - 1 - x, glimpse.height - 1 - y)
    :west => (glimpse.width - 1 - y, x)
  }
}

proof fn Sheet.glimpse_covers(self, glimpse: Patch, pose: Pose, x: Int, y: Int) {
  spec covered = footprint(glimpse.extent(), pose.facing)
  spec corner = corner_of(pose, glimpse.extent())
  spec point = point_over(x, y, glimpse, pose.facing)

  require @shows(glimpse, pose), 0 <= x < covered.width, 0 <= y < covered.height

  claim 0 <= point.0 < glimpse.width and 0 <= point.1 < glimpse.height
  claim glimpse.at(point.0, point.1) == @symbol_at(corner.0 + x, corner.1 + y)
}

proof fn Sheet.shows_only_its_alphabet(self, glimpse: Patch, pose: Pose) {
  require @shows(glimpse, pose)

  claim every at in 0..glimpse.symbols.size { @alphabet.has(glimpse.symbols[at]) } by {
    glimpse.cell_is_inside(at % glimpse.width, at / glimpse.width)
  }
}

pub proof fn Sheet.shows_one_glimpse(self, a: Patch, b: Patch, pose: Pose) {
  require @shows(a, pose), @shows(b, pose), a.extent() == b.extent()

  claim a == b

  prove every at in 0..a.symbols.size { a.symbols[at] == b.symbols[at] } by {
    a.cell_is_inside(at % a.width, at / a.width)
  }
}

proof fn Sheet.fold_shows_upright(
  self,
  glimpse: Patch,
  pose: Pose,
  numbers: Patch,
  upright: Patch,
) {
  require @shows(glimpse, pose), numbers.extent() == glimpse.extent()
  require every at, number in numbers.symbols {
    number < @alphabet.size() and glimpse.symbols.get(at) == @alphabet.symbol_of(number)
  }

  require upright.extent() == footprint(glimpse.extent(), pose.facing)
  require every y in 0..upright.height {
    every x in 0..upright.width {
      upright.at(x, y) == numbers.at_turned(x, y, -Int(pose.facing))
    }
  }

  claim @fold.shows(upright, corner_of(pose, glimpse.extent()))

  (left, top) = corner_of(pose, glimpse.extent())
  prove every y in 0..upright.height {
    every x in 0..upright.width { upright.at(x, y) == @fold.symbol_at(left + x, top + y) }
  } by {
    (right, down) = point_over(x, y, glimpse, pose.facing)
    @glimpse_covers(glimpse, pose, x, y)
    prove upright.at(x, y) == numbers.at(right, down)
  }
}

// A whole window fits at most one place, with each facing.
pub proof fn Sheet.window_fits_once(self, glimpse: Patch, a: Pose, b: Pose) {
  require @shows(glimpse, a),
    @shows(glimpse, b),
    a.facing == b.facing,
    @covers_a_window(glimpse, a.facing)

  claim a == b

  (a_left, a_top) = corner_of(a, glimpse.extent())
  (b_left, b_top) = corner_of(b, glimpse.extent())
  prove every y in 0..@window.height {
    every x in 0..@window.width {
      @fold.symbol_at(a_left + x, a_top + y) == @fold.symbol_at(b_left + x, b_top + y)
    }
  } by {
    @glimpse_covers(glimpse, a, x, y)
  }

  @fold.window_fixes_place(@window, @extent, (a_left, a_top), (b_left, b_top))
}
