// The user's symbols, which the sequences know only by their numbers.

import ./refusal { Refusal }
import ./sequences/field { FieldSize }

pub type Alphabet { symbols: List<u8> } where 2 <= symbols.size <= 256

pub spec fn is_repeated(symbol: u8, symbols: [u8]) -> Bool {
  any at in 0..symbols.size { symbols[at] == symbol and symbols[..at].has(symbol) }
}

pub fn Alphabet.new(symbols: [u8]) -> Alphabet {
  for at, symbol in symbols {
    // A repeated symbol would make different windows look alike.
    if symbols[..at].has(symbol) { fail Refusal.repeated_symbol(symbol) }
  }

  if symbols.size < 2 { fail Refusal.too_few_symbols }
  Alphabet { symbols }
}

pub fn Alphabet.size(self) -> FieldSize { @symbols.size }

pub fn Alphabet.symbols_of(self, numbers: [u8]) -> List<u8> {
  numbers.map(number => @symbols[number])
}

// Returns none if any of the symbols isn't in the alphabet.
pub fn Alphabet.numbers_of(self, symbols: [u8]) -> List<u8>? {
  var numbers = List<u8>()
  for symbol in symbols { numbers.push(u8(try @symbols.find(symbol))) }
  numbers
}
