// The user's symbols, which the sequences know only by their numbers.

import ./damage { differs }
import ./refusal { Refusal }
import ./sequences/field { FieldSize }

pub type Alphabet { symbols: List<u8> } where 2 <= symbols.size <= 256
  claim @symbols.all_distinct(symbol => symbol)

pub spec fn Alphabet.symbol_of(self, number: u8) -> u8 { @symbols.get(number) else 0 }

pub spec fn Alphabet.has(self, symbol: u8) -> Bool { @symbols.has(symbol) }

pub spec fn is_repeated(symbol: u8, symbols: [u8]) -> Bool {
  any at in 0..symbols.size { symbols[at] == symbol and symbols[..at].has(symbol) }
}

pub fn Alphabet.new(symbols: [u8]) -> Alphabet {
  for at, symbol in symbols {
    // A repeated symbol would make different windows look alike.
    if symbols[..at].has(symbol) { fail Refusal.repeated_symbol(symbol) }
  }

  if symbols.size < 2 { fail Refusal.too_few_symbols }
  Alphabet { symbols }
}

pub fn Alphabet.size(self) -> FieldSize { @symbols.size }

pub fn Alphabet.symbols_of(self, numbers: [u8]) -> List<u8> {
  claim result.size == numbers.size
    and every at in 0..numbers.size { result[at] == @symbol_of(numbers[at]) }

  numbers.map(number => @symbols[number])
}

// Returns none if any of the symbols isn't in the alphabet.
pub fn Alphabet.numbers_of(self, symbols: [u8]) -> List<u8>? {
  claim if result is some(numbers) {
    numbers.size == symbols.size and every at in 0..symbols.size {
      numbers[at] < @size() and @symbol_of(numbers[at]) == symbols[at]
    }
  } else {
    any symbol in symbols { not @has(symbol) }
  }

  var numbers = List<u8>()
  for symbol in symbols { numbers.push(u8(try @symbols.find(symbol))) }
  numbers
}

pub spec fn Alphabet.is_foreign(self, seen: u8?) -> Bool {
  seen is some(symbol) and not @has(symbol)
}

pub spec fn Alphabet.is_number_of(self, known: u8?, seen: u8?) -> Bool {
  number = known else return seen is none or @is_foreign(seen)
  number < @size() and seen == @symbol_of(number)
}

// A misread is a foreign symbol, or else one that has the wrong number.
pub proof fn Alphabet.misread_is_one_kind(self, known: u8?, seen: u8?, printed: u8) {
  require @is_number_of(known, seen), printed < @size()

  claim Int(differs(seen, @symbol_of(printed)))
    == Int(@is_foreign(seen)) + Int(differs(known, printed))
}

// Returns the number of a damaged glimpse's symbol, or none if it's unreadable or foreign.
pub fn Alphabet.number_of(self, seen: u8?) -> u8? {
  claim @is_number_of(result, seen)

  u8(try @symbols.find(try seen))
}

// Counts the readable symbols that aren't in the alphabet. Each is one misread at every place.
pub fn Alphabet.foreign_count(self, glimpse: [u8?]) -> Size {
  claim result == glimpse.count(seen => @is_foreign(seen))

  glimpse.count(seen => seen is some(symbol) and not @symbols.has(symbol))
}
