// Arithmetic on a set of symbols whose size is a power of a prime (a finite field).

pub type FieldSize = Int where 2 <= it <= 256

// The elements are the numbers below `size`. Each stands for the polynomial whose coefficients are
// its digits in base `prime`.
pub type Field { pub readonly size: FieldSize, prime: Int, sums: List<u8>, products: List<u8> }

// Returns the primes that divide a number, in rising order.
pub fn prime_factors(number: Int) -> List<Int> {
  require number >= 1

  var primes = List<Int>(), rest = number, divisor = 2
  while divisor <= rest / divisor {
    if rest % divisor == 0 { primes.push(divisor) }
    while rest % divisor == 0 { rest /= divisor }
    divisor += 1
  }

  if rest > 1 { primes.push(rest) }
  primes
}

// Returns a number's lowest digits, lowest first. Counting up goes through every list of symbols.
pub fn digits_of(number: Int, base: FieldSize, count: Size) -> List<u8> {
  List.filled_by(count, place => u8(number / base.pow(place) % base))
}

pub fn is_prime_power(number: FieldSize) -> Bool { prime_factors(number).size == 1 }

pub fn Field.new(size: FieldSize) -> Field {
  [prime] = prime_factors(size) else panic("a field's size is a power of a prime")
  sums = List.filled_by(size * size, at => u8(digit_sum(at / size, at % size, prime)))
  powers = generator_powers(size, prime)

  var products = List.filled(size * size, u8(0))
  for i, a in powers {
    for j, b in powers { products[a * size + b] = u8(powers[(i + j) % powers.size]) }
  }

  Field { size, prime, sums, products }
}

// Adds two numbers digit by digit, with no carries.
fn digit_sum(a: Int, b: Int, base: Int) -> Int {
  var sum = 0, place = 1
  while place <= max(a, b) {
    sum += (a / place + b / place) % base * place
    place *= base
  }

  sum
}

// Lists the nonzero elements as the powers of x. Multiplying by x shifts the digits up, and each
// unit that falls off the top is worth `overflow`. Only some overflows reach every element.
fn generator_powers(size: FieldSize, prime: Int) -> List<Int> {
  for overflow in 1..size {
    var powers = List<Int>(), power = 1
    while not powers.has(power) {
      powers.push(power)
      shifted = power * prime
      power = shifted % size
      for _ in 0..shifted / size { power = digit_sum(power, overflow, prime) }
    }

    if power == 1 and powers.size == size - 1 { return powers }
  }

  panic("every finite field has a generator")
}

pub fn Field.has_all(self, numbers: [u8]) -> Bool { numbers.all(number => number < @size) }

pub fn Field.plus(self, a: u8, b: u8) -> u8 { @sums[Int(a) * @size + b] }

pub fn Field.times(self, a: u8, b: u8) -> u8 { @products[Int(a) * @size + b] }

pub fn Field.negative(self, a: u8) -> u8 { @times(a, u8(@prime - 1)) }

pub fn Field.inverse(self, a: u8) -> u8 {
  multiples = @products[Int(a) * @size..][..@size]
  u8(multiples.find(1) else panic("only zero has no inverse"))
}

// Returns the sum of the products of two lists' elements.
pub fn Field.dot(self, a: [u8], b: [u8]) -> u8 {
  require a.size == b.size

  // A prime field is plain arithmetic with a remainder, which is faster than the tables.
  if @size == @prime {
    var total = 0
    for i in 0..a.size { total += Int(a[i]) * Int(b[i]) }
    return u8(total % @prime)
  }

  var sum = u8(0)
  for i in 0..a.size { sum = @plus(sum, @times(a[i], b[i])) }
  sum
}

// Adds `factor` times each element of `source` to the one beside it in `target`.
pub fn Field.add_multiple(self, edit target: [u8], factor: u8, source: [u8]) {
  require target.size == source.size, @has_all(source)

  if factor == 0 { return }
  for i in 0..target.size { target[i] = @plus(target[i], @times(factor, source[i])) }
}
