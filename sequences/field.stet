// Arithmetic on a set of symbols whose size is a power of a prime (a finite field).

part proofs/primes, proofs/sums

import ./arithmetic { divisor_survives, is_prime, number_of, prime_by_trial }
import ./tables { Tables }

pub type FieldSize = Int where 2 <= it <= 256

// The elements are the numbers below `size`. Each stands for the polynomial whose coefficients are
// its digits in base `prime`.
pub type Field { pub readonly size: FieldSize, tables: Tables }
  claim @tables.size == @size and @tables.obeys_every_law()

// Returns the primes that divide a number, in rising order.
pub fn prime_factors(number: Int) -> List<Int> {
  require number >= 1

  claim are_factors_below(result, number, number + 1)
  claim covers_divisors(result, number, 1)

  var primes = List<Int>(), rest = number, divisor = 2
  while divisor <= rest / divisor {
    invariant 1 <= rest <= number and number % rest == 0 and 2 <= divisor <= number + 1
    invariant are_factors_below(primes, number, divisor)
    invariant every smaller in 2..divisor { rest % smaller != 0 }

    prove if rest % divisor == 0 { is_prime(divisor) }

    if rest % divisor == 0 { primes.push(divisor) }
    while rest % divisor == 0 {
      proof dividing_out(primes, number, rest, divisor)
      rest /= divisor
    }

    divisor += 1
  }

  if rest > 1 {
    proof prime_by_trial(rest, divisor)
    prove rest % rest == 0
    primes.push(rest)
  }

  primes
}

// These are primes that divide the number, in rising order.
pub spec fn are_factors_below(primes: [Int], number: Int, limit: Int) -> Bool {
  (every prime in primes { is_prime(prime) and number % prime == 0 and prime < limit })
    and every at in 1..primes.size { primes[at - 1] < primes[at] }
}

// Each divisor of the number is a multiple of one of the primes, unless it divides the rest.
pub spec fn covers_divisors(primes: [Int], number: Int, rest: Int) -> Bool {
  every divisor in 2..=number {
    if number % divisor == 0 and rest % divisor != 0 {
      any prime in primes { prime >= 2 and divisor % prime == 0 }
    }
  }
}

// Returns a number's lowest digits, lowest first. Counting up goes through every list of symbols.
pub fn digits_of(number: Int, base: FieldSize, count: Size) -> List<u8> {
  require number >= 0

  claim result.size == count and are_below(result, base)
  claim if number < base.power(count) { number_of(result, base) == number }

  digits = List.filled_by(count, place => u8(number / base.pow(place) % base))
  proof arithmetic.digits_add_up(digits, number, base)
  digits
}

pub spec fn is_only_prime_factor(prime: Int, number: Int) -> Bool {
  is_prime(prime) and every divisor in 2..=number { number % divisor != 0 or divisor % prime == 0 }
}

pub spec fn has_one_prime_factor(number: Int) -> Bool {
  any prime in 2..=number { is_only_prime_factor(prime, number) }
}

pub fn is_prime_power(number: FieldSize) -> Bool {
  claim result == has_one_prime_factor(number)

  primes = prime_factors(number)
  proof one_factor_is_a_prime_power(primes, number)
  primes.size == 1
}

pub fn Field.new(size: FieldSize) -> Field {
  claim result.size == size

  [prime] = prime_factors(size) else panic("a field's size is a power of a prime")
  sums = List.filled_by(size * size, at => u8(digit_sum(at / size, at % size, prime)))
  powers = generator_powers(size, prime)

  var products = List.filled(size * size, u8(0))
  for i, a in powers {
    for j, b in powers { products[a * size + b] = u8(powers[(i + j) % powers.size]) }
  }

  tables = Tables { size, prime, sums, products }
  if not tables.is_field(powers.map(power => u8(power))) { panic("these tables make a field") }
  Field { size, tables }
}

// Adds two numbers digit by digit, with no carries.
fn digit_sum(a: Int, b: Int, base: Int) -> Int {
  var sum = 0, place = 1
  while place <= max(a, b) {
    sum += (a / place + b / place) % base * place
    place *= base
  }

  sum
}

// Lists the nonzero elements as the powers of x. Multiplying by x shifts the digits up, and each
// unit that falls off the top is worth `overflow`. Only some overflows reach every element.
fn generator_powers(size: FieldSize, prime: Int) -> List<Int> {
  for overflow in 1..size {
    var powers = List<Int>(), power = 1
    while not powers.has(power) {
      powers.push(power)
      shifted = power * prime
      power = shifted % size
      for _ in 0..shifted / size { power = digit_sum(power, overflow, prime) }
    }

    if power == 1 and powers.size == size - 1 { return powers }
  }

  panic("every finite field has a generator")
}

pub fn Field.has_all(self, numbers: [u8]) -> Bool {
  claim result == are_below(numbers, @size)

  numbers.all(number => number < @size)
}

pub spec fn are_below(numbers: [u8], limit: Int) -> Bool {
  every at in 0..numbers.size { numbers[at] < limit }
}

pub fn Field.plus(self, a: u8, b: u8) -> u8 {
  claim if a < @size and b < @size { result == @sum(a, b) }

  @tables.plus(a, b)
}

pub fn Field.times(self, a: u8, b: u8) -> u8 {
  claim if a < @size and b < @size { result == @product(a, b) }

  @tables.times(a, b)
}

pub fn Field.negative(self, a: u8) -> u8 {
  claim if a < @size { result == @product(a, @minus_one()) }

  @times(a, u8(@tables.prime - 1))
}

pub fn Field.inverse(self, a: u8) -> u8 {
  claim if a < @size { result < @size and @product(a, result) == 1 }

  multiples = @tables.products[Int(a) * @size..][..@size]
  u8(multiples.find(1) else panic("only zero has no inverse"))
}

// Returns the sum of the products of two lists' elements.
pub fn Field.dot(self, a: [u8], b: [u8]) -> u8 {
  require a.size == b.size

  spec are_elements = are_below(a, @size) and are_below(b, @size)

  claim if are_elements { result == @weighted_sum(a, b, a.size) }

  // A prime field is plain arithmetic with a remainder, which is faster than the tables.
  if @size == @tables.prime {
    var total = 0
    for i in 0..a.size {
      proof if are_elements { @one_more_term(total, a[i], b[i]) }
      total += Int(a[i]) * Int(b[i])
    }

    return u8(total % @size)
  }

  var sum = u8(0)
  for i in 0..a.size { sum = @plus(sum, @times(a[i], b[i])) }

  sum
}

// Adds `factor` times each element of `source` to the one beside it in `target`.
pub fn Field.add_multiple(self, edit target: [u8], factor: u8, source: [u8]) {
  require target.size == source.size, @has_all(source)

  spec are_elements = are_below(old target, @size) and factor < @size

  claim if are_elements { target == @plus_multiple(old target, factor, source) }

  if factor == 0 { return }
  for i in 0..target.size {
    invariant if are_elements {
      every at in 0..i {
        target[at] == @sum((old target)[at], @product(factor, source[at]))
      }
    }

    target[i] = @plus(target[i], @times(factor, source[i]))
  }
}
