// Searches an arc for a stretch of symbols, of which some are unknown and a few may be wrong.
//
// There are two ways. One scans positions in turn. The other chooses a few windows of the stretch,
// and looks up each way to read them, once following or sifting has ruled out most of the wrong
// ones. Each of those jobs has its own part.

part arc_search/scanning, arc_search/choosing, arc_search/lookup
part arc_search/following, arc_search/sifting, proofs/arc_search

import ../damage { Allowance, differs, is_misread }
import ./arc { Arc }
import ./arithmetic { steps_undo }
import ./clues { Sighting }
import ./de_bruijn { Sieve }
import ./field { FieldSize, are_below }
import ./readings { is_reading, max_readings, misreads_of, reading_count, readings }

pub type ArcSearch {
  pub readonly arc: read Arc,
  symbol_count: FieldSize,
  seen: List<u8?>,
  readable: List<Int>,  // These say where `seen` has symbols, so that a long gap costs nothing.
  allowance: Allowance,
  last: Int,  // The stretch starts at a position up to this one.
}
  claim @symbol_count == @arc.symbol_count() and has_room(@arc, @seen.size, @last)
  claim @readable == range_list(0, @seen.size).filter(at => @seen[at] is not none)

spec fn has_room(arc: Arc, count: Int, last: Int) -> Bool {
  last < arc.length and (arc.is_closed() or last + count <= arc.length)
}

pub spec fn misreads_on(arc: Arc, seen: [u8?], start: Int) -> Int {
  opaque
  range_list(0, seen.size).count(at => differs(seen[at], arc.symbol_at(start + at)))
}

pub spec fn ArcSearch.fits(self, start: Int) -> Bool {
  0 <= start <= @last and misreads_on(@arc, @seen, start) <= @allowance
}

// Says whether these are all the positions where the stretch fits, or else two or more of them.
pub spec fn ArcSearch.is_answer(self, starts: [Int]) -> Bool {
  starts.all_distinct(start => start)
    and every start in starts { @fits(start) }
    and every start: Int {
      if @fits(start) { starts.size >= 2 or starts.has(start) }
    }
}

pub fn ArcSearch.new(
  arc: Arc,
  symbol_count: FieldSize,
  take seen: List<u8?>,
  allowance: Allowance,
  last: Int,
) -> ArcSearch {
  proved require symbol_count == arc.symbol_count() and has_room(arc, seen.size, last)

  claim identical(result.arc, arc)
  claim every start: Int {
    result.fits(start) == (0 <= start <= last and misreads_on(arc, old seen, start) <= allowance)
  }

  readable = List.filled_by(seen.size, at => at).filter(at => seen[at] is not none)
  ArcSearch { arc, symbol_count, seen, readable, allowance, last }
}

// Says whether the stretch fits at a position, given the arc's symbols from there on.
fn ArcSearch.fits_on(self, symbols: [u8], start: Int) -> Bool {
  proved require every at, symbol in symbols { symbol == @arc.symbol_at(start + at) }

  claim result == (misreads_on(@arc, @seen, start) <= @allowance)

  proof @only_readable_are_misread(start, @seen.size)
  var misreads = 0
  for done, at in @readable {
    invariant misreads <= @allowance
      and misreads
        == @readable[..done].count(each => differs(@seen_at(each), @arc.symbol_at(start + each)))

    misreads += Int(is_misread(@seen[at], symbols[at]))
    if misreads > @allowance { return false }
  }

  true
}
