// The ways to read a few symbols, of which some are unknown and some may be wrong.
//
// A large pattern can't be tried at every place. So a search takes separate pieces of the glimpse,
// and looks up each way to read them. The misreads are shared among the pieces, so with n of them,
// one has at most allowance / n. More pieces than the allowance leave one with none.

import ../damage { Allowance, differs, is_misread }
import ./field { FieldSize, are_below }

// A glimpse that takes more readings than this, in one direction or facing, is too damaged.
pub const max_readings = 5000

// Counts the known symbols that a word differs from, among the first few.
pub spec fn misreads_of(seen: [u8?], word: [u8], count: Int) -> Int {
  decreases count
  claim result >= 0

  if not (1 <= count <= min(seen.size, word.size)) { return 0 }
  misreads_of(seen, word, count - 1) + Int(differs(seen[count - 1], word[count - 1]))
}

pub spec fn is_reading(word: [u8], seen: [u8?], symbol_count: Int, tolerance: Int) -> Bool {
  word.size == seen.size
    and are_below(word, symbol_count)
    and misreads_of(seen, word, seen.size) <= tolerance
}

// Returns each word that differs from the known symbols in at most `tolerance` places.
pub fn readings(seen: [u8?], symbol_count: FieldSize, tolerance: Allowance) -> List<List<u8>> {
  claim every word in result { word.size == seen.size and are_below(word, symbol_count) }
  claim every word: List<u8> {
    if is_reading(word, seen, symbol_count, tolerance) { result.has(word) }
  }

  // Each word is paired with how many misreads it takes.
  var words: List<(List<u8>, Int)> = [([], 0)]
  for done, next in seen {
    invariant every pair in words { pair.0.size == done and are_below(pair.0, symbol_count) }
    invariant every whole: List<u8> {
      if whole.size == seen.size
          and are_below(whole, symbol_count)
          and misreads_of(seen, whole, done) <= tolerance {
        any pair in words {
          pair.0 == whole[..done] and pair.1 == misreads_of(seen, whole, done)
        }
      }
    }

    words = extended(words, next, symbol_count, tolerance)
  }

  words.map(((word, _)) => word)
}

// Adds each symbol to each word, unless that's a misread too many.
fn extended(
  words: [(List<u8>, Int)],
  next: u8?,
  symbol_count: FieldSize,
  tolerance: Allowance,
) -> List<(List<u8>, Int)> {
  claim every made in result {
    any pair in words {
      made.0.last() is some(last) and last < symbol_count and made.0 == pair.0 + [last]
    }
  }

  claim every pair in words {
    every symbol: u8 {
      total = pair.1 + Int(differs(next, symbol))
      if symbol < symbol_count and total <= tolerance {
        any made in result { made.0 == pair.0 + [symbol] and made.1 == total }
      }
    }
  }

  var longer = List<(List<u8>, Int)>()
  for (word, misreads) in words {
    for symbol in 0..symbol_count {
      total = misreads + Int(is_misread(next, u8(symbol)))
      if total <= tolerance { longer.push((word + [u8(symbol)], total)) }
    }
  }

  longer
}

// Counts those words without making them. There's at most a register's window of symbols in all, so
// the count fits.
pub fn reading_count(
  known: Size,
  unknown: Size,
  symbol_count: FieldSize,
  tolerance: Allowance,
) -> Int {
  var total = 0, choices = 1
  for misreads in 0..=min(tolerance, known) {
    total += choices * (symbol_count - 1).pow(misreads)
    choices = choices * (known - misreads) / (misreads + 1)
  }

  total * symbol_count.pow(unknown)
}
