// Locates a glimpse of a sheet through scratches and dirt, and says how much to read.

part of sheet

// Returns what's printed under one of a view's symbols, counting them in reading order.
pub spec fn Sheet.symbol_under(self, pose: Pose, width: Int, at: Int) -> u8 {
  opaque

  require width >= 1

  (x, y) = pose.under(at % width, at / width)
  @symbol_at(x, y)
}

// Says whether a symbol of a glimpse was misread, if the glimpse was taken in this pose.
pub spec fn Sheet.is_misread(self, glimpse: DamagedPatch, pose: Pose, at: Int) -> Bool {
  0 <= at < glimpse.symbols.size
    and differs(glimpse.symbols[at], @symbol_under(pose, glimpse.width, at))
}

// Says whether a damaged glimpse fits in a pose.
pub spec fn Sheet.nearly_shows(self, glimpse: DamagedPatch, allowance: Int, pose: Pose) -> Bool {
  opaque

  claim if result { @has_room(pose, glimpse.width, glimpse.height) }

  @has_room(pose, glimpse.width, glimpse.height)
    and range_list(0, glimpse.symbols.size).count(at => @is_misread(glimpse, pose, at)) <= allowance
}

// Says whether these are exactly the misreads in a pose, in reading order.
pub spec fn Sheet.are_misreads(
  self,
  named: [Misread<Cell>],
  glimpse: DamagedPatch,
  pose: Pose,
) -> Bool {
  opaque

  every at in 0..glimpse.symbols.size {
    named.any(each => glimpse.index_of(each.at) == at) == @is_misread(glimpse, pose, at)
  }
    and every each in named {
      0 <= each.at.row < glimpse.height
        and 0 <= each.at.column < glimpse.width
        and each.printed == @symbol_under(pose, glimpse.width, glimpse.index_of(each.at))
    }
    and every later in 1..named.size {
      glimpse.index_of(named[later - 1].at) < glimpse.index_of(named[later].at)
    }
}

// Finds where a glimpse came from, if up to `allowance` of its readable symbols may be misread. All
// four facings are tried, unless you give one.
pub fn Sheet.locate_damaged(
  self,
  glimpse: DamagedPatch,
  allowance: Allowance,
  facing: Facing? = none,
) -> Recovery<Pose, Cell> {
  claim every pose in places_named(result) {
    @nearly_shows(glimpse, allowance, pose) and (facing is none or facing == pose.facing)
  }

  // It's never found when a second place fits, or nowhere when one does.
  claim every pose: Pose {
    if @nearly_shows(glimpse, allowance, pose) and (facing is none or facing == pose.facing) {
      result is :ambiguous(_) | :too_damaged or (result is :found(place, _) and place == pose)
    }
  }

  claim if result is :found(pose, named) { @are_misreads(named, glimpse, pose) }
  claim if result is :ambiguous(poses) { poses.size >= 2 and poses.all_distinct(pose => pose) }
  claim if result is :too_damaged { @extent.width * @extent.height > 65_536 }

  var fits = List<Pose>()
  for done, tried in Facing.all {
    invariant fits.all_distinct(pose => pose) and every pose in fits {
      Int(pose.facing) < done
        and @nearly_shows(glimpse, allowance, pose)
        and (facing is none or facing == pose.facing)
    }

    invariant every pose: Pose {
      if Int(pose.facing) < done
          and @nearly_shows(glimpse, allowance, pose)
          and (facing is none or facing == pose.facing) {
        fits.has(pose) or fits.size >= 2
      }
    }

    if fits.size < 2 and (facing is none or facing == tried) {
      more = @damaged_fits(glimpse, allowance, tried) else return :too_damaged
      fits.append(more)
    }
  }

  if fits.size >= 2 { return :ambiguous(fits) }
  pose = fits.first() else return :nowhere
  :found(pose, @misreads_at(glimpse, pose))
}

fn Sheet.misreads_at(self, glimpse: DamagedPatch, pose: Pose) -> List<Misread<Cell>> {
  claim @are_misreads(result, glimpse, pose)

  printed = @read(pose, glimpse.extent()) else panic("a fit is on the sheet")
  proof @shows_in_reading_order(printed, pose)
  misreads = misreads_in(glimpse.symbols, printed.symbols)
  misreads.map(each => Misread { at: glimpse.cell(each.at), printed: each.printed })
}

// Returns the places where a damaged glimpse fits with one facing, or none if it's too damaged. It
// stops looking once it has two.
fn Sheet.damaged_fits(
  self,
  glimpse: DamagedPatch,
  allowance: Allowance,
  facing: Facing,
) -> List<Pose>? {
  claim if result is some(poses) {
    poses.all_distinct(pose => pose) and every pose in poses {
      pose.facing == facing and @nearly_shows(glimpse, allowance, pose)
    }
  } else {
    not @is_small()
  }

  claim every pose: Pose {
    if result is some(poses) and pose.facing == facing and @nearly_shows(glimpse, allowance, pose) {
      poses.has(pose) or poses.size >= 2
    }
  }

  foreign = @alphabet.foreign_count(glimpse.symbols)
  sightings = @upright_sightings(glimpse, facing)
  covered = footprint(glimpse.extent(), facing)
  last = (@extent.width - covered.width, @extent.height - covered.height)
  (right, down) = first_symbol_in(covered, facing)
  prove every pose: Pose {
    if pose.facing == facing {
      corner = corner_of(pose, glimpse.extent())
      corner == (pose.x - right, pose.y - down)
        and @nearly_shows(glimpse, allowance, pose)
          == (is_within(corner, last)
            and misreads_on(@fold, sightings, corner.0, corner.1) + foreign <= allowance)
    }
  }

  spare = Allowance.of(allowance - foreign) else return []
  if last.0 < 0 or last.1 < 0 { return [] }

  search = FoldSearch { fold: @fold, sightings, covered, allowance: spare, last }
  corners = if @is_small() { search.scan() } else { try search.look_up() }
  corners.map(((left, top)) => Pose { x: left + right, y: top + down, facing })
}

fn Sheet.is_small(self) -> Bool { i128(@extent.width) * @extent.height <= max_scanned }

// Returns the glimpse's symbols as the fold would have them, but for the unreadable and foreign
// ones.
fn Sheet.upright_sightings(self, glimpse: DamagedPatch, facing: Facing) -> List<Sighting<Point>> {
  claim every pose: Pose {
    (left, top) = corner_of(pose, glimpse.extent())
    if pose.facing == facing {
      @misreads_before(glimpse, pose, glimpse.symbols.size)
        == glimpse.symbols.count(seen => @alphabet.is_foreign(seen))
          + misreads_on(@fold, result, left, top)
    }
  }

  var sightings = List<Sighting<Point>>()
  for at, seen in glimpse.symbols {
    invariant every pose: Pose {
      (left, top) = corner_of(pose, glimpse.extent())
      if pose.facing == facing {
        @misreads_before(glimpse, pose, at)
          == glimpse.symbols[..at].count(each => @alphabet.is_foreign(each))
            + misreads_on(@fold, sightings, left, top)
      }
    }

    number = @alphabet.number_of(seen)
    (x, y) = place_in_footprint(glimpse.cell(at), glimpse.extent(), facing)
    prove every pose: Pose {
      (left, top) = corner_of(pose, glimpse.extent())
      if pose.facing == facing {
        Int(@is_misread(glimpse, pose, at))
          == Int(@alphabet.is_foreign(seen))
            + Int(differs(number, @fold.symbol_at(left + x, top + y)))
      }
    } by {
      if pose.facing == facing {
        @misread_is_foreign_or_on_fold(glimpse, pose, at, number, (x, y))
      }
    }

    if number is some(symbol) { sightings.push(Sighting { at: Point { x, y }, symbol }) }
  }

  sightings
}

// Returns how far east and south a cell of a view is from the top left of its footprint.
fn place_in_footprint(cell: Cell, view: Extent, facing: Facing) -> (Int, Int) {
  match facing {
    :north => (cell.column, cell.row)
    :east => (view.height - 1 - cell.row, cell.column)
    :south => (view.width - 1 - cell.column, view.height - 1 - cell.row)
    :west => (cell.row, view.width - 1 - cell.column)
  }
}

pub spec fn Sheet.symbol_seen(self, pose: Pose, right: Int, down: Int) -> u8 {
  opaque

  (x, y) = pose.under(right, down)
  @symbol_at(x, y)
}

// Counts the symbols that differ between what a sensor sees in two poses.
pub spec fn Sheet.distance(self, a: Pose, b: Pose, width: Int, height: Int) -> Int {
  decreases width
  claim result >= 0 and (height > 0 or result == 0)

  if width <= 0 { return 0 }
  @distance(a, b, width - 1, height) + @distance_in_column(a, b, width - 1, height)
}

pub spec fn Sheet.distance_in_column(self, a: Pose, b: Pose, right: Int, height: Int) -> Int {
  range_list(0, height).count(down => @symbol_seen(a, right, down) != @symbol_seen(b, right, down))
}

// Returns the side of the smallest square that covers a window, at which `locate_damaged` finds
// every glimpse that has at most this much damage, when `misreads` is the allowance. It can take
// seconds.
pub fn Sheet.enough_to_read(
  self,
  misreads: Allowance,
  unreadable: UnreadableCount,
  knows_facing: Bool = false,
) -> Enough fails TooLargeToMeasure {
  claim fails == (@extent.width * @extent.height > 65_536)
  claim if succeeds and result is :at_least(size) {
    size >= 1 and size >= @window.width and size >= @window.height
  }

  // proved.stet shows that a glimpse is then found.
  claim every a: Pose {
    every b: Pose {
      if succeeds
          and result is :at_least(size)
          and a != b
          and @has_room(a, size, size)
          and @has_room(b, size, size)
          and (a.facing == b.facing or not knows_facing) {
        @distance(a, b, size, size) > 2 * misreads + unreadable
      }
    }
  }

  if not @is_small() { fail TooLargeToMeasure {} }

  (smallest, largest) = (max(@window.width, @window.height), min(@extent.width, @extent.height))
  if smallest > largest { return :never }

  // Turning two views together doesn't change how they differ. So one can always face north, while
  // the other is at most two quarter turns on from it.
  others: List<Views> = if knows_facing { [] } else { [@views(:east), @views(:south)] }
  distance = safe_distance(misreads, unreadable)
  upright = @views(:north)
  side = separating_side(upright, others, distance, largest) else return :never
  spec answer = max(side, smallest)
  prove every a: Pose {
    every b: Pose {
      if a != b
          and @has_room(a, answer, answer)
          and @has_room(b, answer, answer)
          and (a.facing == b.facing or not knows_facing) {
        @distance(a, b, answer, answer) >= distance
      }
    }
  } by {
    @all_are_apart(upright, others, a, b, side, distance)
    @distance_grows(a, b, (side, side), (answer, answer))
  }

  :at_least(max(side, smallest))
}

fn Sheet.views(self, facing: Facing) -> Views {
  claim @are_views(result, facing)

  Views { patch: turned(@symbols(), Int(facing)), starts: @extent.width * @extent.height }
}
