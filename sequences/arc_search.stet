// Searches an arc for a stretch of symbols, of which some are unknown and a few may be wrong.

import ../damage { Allowance, at_most, is_misread }
import ./arc { Arc }

pub type ArcSearch {
  arc: read Arc,
  seen: [u8?],
  readable: List<Int>,  // These say where `seen` has symbols, so that a long gap costs nothing.
  allowance: Allowance,
  last: Size,  // The stretch starts at a position up to this one.
}

pub fn ArcSearch.new(arc: Arc, seen: [u8?], allowance: Allowance, last: Size) -> ArcSearch {
  readable = List.filled_by(seen.size, at => at).filter(at => seen[at] is not none)
  ArcSearch { arc, seen, readable, allowance, last }
}

// Returns the first two positions where the stretch fits, by writing out the whole arc.
pub fn ArcSearch.scan(self) -> List<Int> {
  symbols = @arc.symbols(0, @last + @seen.size)
  var starts = List<Int>()
  for start in 0..@last + 1 {
    if @is_near(symbols[start..]) { starts.push(start) }
    if starts.size >= 2 { break }
  }

  starts
}

// Says whether the stretch fits the first of these symbols.
fn ArcSearch.is_near(self, symbols: [u8]) -> Bool {
  at_most(@allowance, @readable, at => is_misread(@seen[at], symbols[at]))
}
