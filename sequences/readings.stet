// The ways to read a few symbols, of which some are unknown and some may be wrong.
//
// A large pattern can't be tried at every place. So a search takes separate pieces of the glimpse,
// and looks up each way to read them. The misreads are shared among the pieces, so with n of them,
// one has at most allowance / n. More pieces than the allowance leave one with none.

import ../damage { Allowance, is_misread }
import ./field { FieldSize }

// A glimpse that takes more readings than this, in one direction or facing, is too damaged.
pub const max_readings = 5000

// Returns each word that differs from the known symbols in at most `tolerance` places.
pub fn readings(seen: [u8?], symbol_count: FieldSize, tolerance: Allowance) -> List<List<u8>> {
  // Each word is paired with how many misreads it takes.
  var words: List<(List<u8>, Int)> = [([], 0)]
  for next in seen {
    var longer = List<(List<u8>, Int)>()
    for (word, misreads) in words {
      for symbol in 0..symbol_count {
        total = misreads + Int(is_misread(next, u8(symbol)))
        if total <= tolerance { longer.push((word + [u8(symbol)], total)) }
      }
    }

    words = longer
  }

  words.map(((word, _)) => word)
}

// Counts those words without making them. There's at most a register's window of symbols in all, so
// the count fits.
pub fn reading_count(
  known: Size,
  unknown: Size,
  symbol_count: FieldSize,
  tolerance: Allowance,
) -> Int {
  var total = 0, choices = 1
  for misreads in 0..=min(tolerance, known) {
    total += choices * (symbol_count - 1).pow(misreads)
    choices = choices * (known - misreads) / (misreads + 1)
  }

  total * symbol_count.pow(unknown)
}
