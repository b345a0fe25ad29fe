// Slow, plain versions of the rules, which look only at a pattern's symbols.

// Returns that many symbols, which differ from their own numbers.
pub fn alphabet_of(size: Int) -> List<u8> { List.filled_by(size, at => u8(255 - at)) }

pub fn has_unique_windows(symbols: [u8], window: Int) -> Bool {
  count = symbols.size - window + 1
  Set.of(List.filled_by(count, at => copy symbols[at..at + window])).size == count
}
