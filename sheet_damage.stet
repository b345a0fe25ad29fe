// Locates a glimpse of a sheet through scratches and dirt, and says how much to read.

part of sheet

// Finds where a glimpse came from, if up to `allowance` of its readable symbols may be misread. All
// four facings are tried, unless you give one.
pub fn Sheet.locate_damaged(
  self,
  glimpse: DamagedPatch,
  allowance: Allowance,
  facing: Facing? = none,
) -> Recovery<Pose, Cell> {
  var fits = List<Pose>()
  for tried in Facing.all {
    if fits.size < 2 and (facing is none or facing == tried) {
      more = @near_fits(glimpse, allowance, tried) else return :too_damaged
      fits.append(more)
    }
  }

  if fits.size >= 2 { return :ambiguous(fits) }
  pose = fits.first() else return :nowhere
  printed = @read(pose, glimpse.extent()) else panic("a fit is on the sheet")
  misreads = misreads_in(glimpse.symbols, printed.symbols)
  :found(pose, misreads.map(each => Misread { at: glimpse.cell(each.at), printed: each.printed }))
}

// Returns the places where a damaged glimpse fits with one facing, or none if it's too damaged. It
// stops looking once it has two.
fn Sheet.near_fits(
  self,
  glimpse: DamagedPatch,
  allowance: Allowance,
  facing: Facing,
) -> List<Pose>? {
  spare = Allowance.of(allowance - @alphabet.foreign_count(glimpse.symbols)) else return []
  covered = footprint(glimpse.extent(), facing)
  last = (@extent.width - covered.width, @extent.height - covered.height)
  if last.0 < 0 or last.1 < 0 { return [] }

  marks = @upright_marks(glimpse, facing)
  search = FoldSearch { fold: @fold, marks, covered, allowance: spare, last }
  corners = if @is_small() { search.scan() } else { try search.look_up() }

  (right, down) = first_symbol_in(covered, facing)
  corners.map(((left, top)) => Pose { x: left + right, y: top + down, facing })
}

fn Sheet.is_small(self) -> Bool { i128(@extent.width) * @extent.height <= max_scanned }

// Returns the glimpse's symbols as the fold would have them, but for the unreadable and foreign
// ones.
fn Sheet.upright_marks(self, glimpse: DamagedPatch, facing: Facing) -> List<Mark> {
  var marks = List<Mark>()
  for at, seen in glimpse.symbols {
    symbol = @alphabet.number_of(seen) else continue
    (x, y) = place_in_footprint(glimpse.cell(at), glimpse.extent(), facing)
    marks.push(Mark { x, y, symbol })
  }

  marks
}

// Returns how far east and south a cell of a view is from the top left of its footprint.
fn place_in_footprint(cell: Cell, view: Extent, facing: Facing) -> (Int, Int) {
  match facing {
    :north => (cell.column, cell.row)
    :east => (view.height - 1 - cell.row, cell.column)
    :south => (view.width - 1 - cell.column, view.height - 1 - cell.row)
    :west => (cell.row, view.width - 1 - cell.column)
  }
}

// Returns the side of the smallest square that covers a window, at which `locate_damaged` finds
// every glimpse that has at most this much damage, when `misreads` is the allowance. It can take
// seconds.
pub fn Sheet.enough_to_read(
  self,
  misreads: Allowance,
  unreadable: UnreadableCount,
  knows_facing: Bool = false,
) -> Enough fails TooLargeToMeasure {
  if not @is_small() { fail TooLargeToMeasure {} }

  (smallest, largest) = (max(@window.width, @window.height), min(@extent.width, @extent.height))
  if smallest > largest { return :never }

  // Turning two views together doesn't change how they differ. So one can always face north, while
  // the other is at most two quarter turns on from it.
  others: List<Views> = if knows_facing { [] } else { [@views(:east), @views(:south)] }
  distance = safe_distance(misreads, unreadable)
  side = separating_side(@views(:north), others, distance, largest) else return :never
  :at_least(max(side, smallest))
}

fn Sheet.views(self, facing: Facing) -> Views {
  Views { patch: turned(@symbols(), Int(facing)), starts: @extent.width * @extent.height }
}
