// Searches a fold for an upright patch, of which some symbols are unknown and a few may be wrong.

import ../damage { Allowance, at_most }
import ../patch { Extent, Patch }
import ./fold { Fold }

// A symbol that's known, and how far east and south it is from the patch's top left corner.
pub data Mark { x: Size, y: Size, symbol: u8 }

pub data FoldSearch {
  fold: read Fold,
  marks: [Mark],
  covered: Extent,  // This is the whole patch, with its unknown symbols.
  allowance: Allowance,
  last: (Int, Int),  // The corner's x and y are each at most these.
}

// Returns the first two corners where the patch fits, by writing out the whole sheet.
pub fn FoldSearch.scan(self) -> List<(Int, Int)> {
  extent = Extent { width: @last.0 + @covered.width, height: @last.1 + @covered.height }
  whole = @fold.read(0, 0, extent)
  var corners = List<(Int, Int)>()
  for top in 0..@last.1 + 1 {
    for left in 0..@last.0 + 1 {
      if @is_near(whole, left, top) { corners.push((left, top)) }
      if corners.size >= 2 { return corners }
    }
  }

  corners
}

// Says whether the patch fits some printed symbols, with its corner at a place among them.
fn FoldSearch.is_near(self, printed: Patch, left: Int, top: Int) -> Bool {
  at_most(@allowance, @marks, mark => mark.symbol != printed.row(top + mark.y)[left + mark.x])
}
