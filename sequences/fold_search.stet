// Searches a fold for an upright patch, of which some symbols are unknown and a few may be wrong.

import ../damage { Allowance, at_most }
import ../patch { Extent, Patch }
import ./clues { Clue, windows_near }
import ./fold { Fold }

// This many marks nearly always fill nine groups of clues, even for the longest register. A larger
// glimpse is spared making clues of the rest, unless they're needed.
const first_marks = 1000

// A symbol that's known, and how far east and south it is from the patch's top left corner.
pub data Mark { x: Size, y: Size, symbol: u8 }

pub data FoldSearch {
  fold: read Fold,
  marks: [Mark],
  covered: Extent,  // This is the whole patch, with its unknown symbols.
  allowance: Allowance,
  last: (Int, Int),  // The corner's x and y are each at most these.
}

// Returns the first two corners where the patch fits, by writing out the whole sheet.
pub fn FoldSearch.scan(self) -> List<(Int, Int)> {
  extent = Extent { width: @last.0 + @covered.width, height: @last.1 + @covered.height }
  whole = @fold.read(0, 0, extent)
  var corners = List<(Int, Int)>()
  for top in 0..@last.1 + 1 {
    for left in 0..@last.0 + 1 {
      if @is_near(whole, left, top) { corners.push((left, top)) }
      if corners.size >= 2 { return corners }
    }
  }

  corners
}

// Says whether the patch fits some printed symbols, with its corner at a place among them.
fn FoldSearch.is_near(self, printed: Patch, left: Int, top: Int) -> Bool {
  at_most(@allowance, @marks, mark => mark.symbol != printed.row(top + mark.y)[left + mark.x])
}

// Returns up to two corners where the patch fits, by solving for the register's window there and
// looking that up. It returns none if there are too many ways to read the patch.
pub fn FoldSearch.look_up(self) -> List<(Int, Int)>? {
  windows = try (@windows_near(@marks.first_items(first_marks)) else @windows_near(@marks))
  var corners = List<(Int, Int)>()
  for window in windows {
    for (left, top) in @fold.places_of(window, @last) {
      if @is_near(@fold.read(left, top, @covered), 0, 0) { corners.push_unique((left, top)) }
      if corners.size >= 2 { return corners }
    }
  }

  corners
}

fn FoldSearch.windows_near(self, marks: [Mark]) -> Set<List<u8>>? {
  rule = @fold.rule()
  across = @fold.weights_along((1, 0), @covered.width)
  down = @fold.weights_along((0, 1), @covered.height)
  clues = marks.map(mark => Clue {
    weights: rule.combine(across[mark.x], down[mark.y]),
    symbol: mark.symbol,
  })

  windows_near(rule, clues, @allowance)
}
