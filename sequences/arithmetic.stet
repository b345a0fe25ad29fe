// Facts about remainders, divisors and primes, for the proofs in other modules.

pub spec fn is_prime(number: Int) -> Bool {
  number >= 2 and every divisor in 2..number { number % divisor != 0 }
}

pub proof fn remainder_ignores_multiples(number: Int, count: Int, modulus: Int) {
  require number >= 0, modulus >= 1, number + count * modulus >= 0

  claim (number + count * modulus) % modulus == number % modulus
}

pub proof fn remainder_of_sum(a: Int, b: Int, modulus: Int) {
  require a >= 0, b >= 0, modulus >= 1

  claim (a % modulus + b) % modulus == (a + b) % modulus
}

// This is Euclid's lemma. It shrinks `a` as his algorithm does, which a prime only lets end at 1.
pub proof fn prime_divides_a_factor(prime: Int, a: Int, b: Int) {
  require is_prime(prime), a >= 0, b >= 0, a * b % prime == 0, a % prime != 0
  decreases a

  claim b % prime == 0

  if a > prime {
    prime_divides_a_factor(prime, a % prime, b)
  } else if a > 1 {
    prime_divides_a_factor(prime, prime % a, b)
  }
}

// Dividing by a prime loses no divisor, apart from multiples of that prime.
pub proof fn divisor_survives(number: Int, prime: Int, divisor: Int) {
  require is_prime(prime), number >= 1, divisor >= 1, number % prime == 0

  claim if number % divisor == 0 and divisor % prime != 0 { number / prime % divisor == 0 } by {
    other = number / divisor
    prime_divides_a_factor(prime, divisor, other)
    multiply_both_sides(other, other / prime * prime, divisor)
  }
}

// Trial division can stop at the square root.
pub proof fn prime_by_trial(number: Int, tried: Int) {
  require number >= 2, tried >= 2, tried > number / tried
  require every divisor in 2..tried { number % divisor != 0 }

  claim is_prime(number)

  prove every divisor in tried..number { number % divisor != 0 } by {
    other = number / divisor
    division_is_unique(number, other, divisor, 0)
  }
}

// Reads digits as a number, highest first.
pub spec fn value_of(digits: [u8], base: Int) -> Int {
  last = digits.last() else return 0
  value_of(digits[..digits.size - 1], base) * base + last
}

pub proof fn value_is_bounded(digits: [u8], base: Int) {
  require base >= 1, every digit in digits { digit < base }

  claim 0 <= value_of(digits, base) < base.power(digits.size)

  if digits.size > 0 {
    higher = digits[..digits.size - 1]
    value_is_bounded(higher, base)
  }
}

pub proof fn value_fixes_digits(a: [u8], b: [u8], base: Int) {
  require base >= 1, a.size == b.size, every at in 0..a.size { a[at] < base and b[at] < base }

  claim if value_of(a, base) == value_of(b, base) { a == b }

  if a.size > 0 {
    last = a.size - 1
    value_fixes_digits(a[..last], b[..last], base)
  }
}

pub proof fn value_of_highest_digit(digits: [u8], base: Int) {
  require digits.size >= 1

  claim value_of(digits, base)
    == digits[0] * base.power(digits.size - 1) + value_of(digits[1..], base)

  if digits.size > 1 {
    higher = digits[..digits.size - 1]
    value_of_highest_digit(higher, base)
  }
}

// On a circle, stepping back undoes stepping on.
pub proof fn steps_undo(from: Int, steps: Int, modulus: Int) {
  require 0 <= from < modulus

  claim ((from + steps).floor_mod(modulus) - steps).floor_mod(modulus) == from
}

pub proof fn remainder_splits(number: Int, low: Int, high: Int) {
  require number >= 0, low >= 1, high >= 1

  claim low * high >= 1 and number % (low * high) == number / low % high * low + number % low
}

// This is the half of the Chinese remainder theorem that says that there's only one answer.
pub proof fn remainders_combine(a: Int, b: Int, low: Int, high: Int, inverse: Int) {
  require a >= 0, b >= 0, low >= 1, high >= 1, inverse >= 0, low * inverse % high == 1
  require a % low == b % low, a % high == b % high

  claim low * high >= 1 and a % (low * high) == b % (low * high)
}

pub proof fn floor_mod_of_sum(a: Int, b: Int, modulus: Int) {
  require modulus >= 1

  claim (a.floor_mod(modulus) + b).floor_mod(modulus) == (a + b).floor_mod(modulus)
}

pub proof fn next_with_remainder(number: Int, modulus: Int) {
  require number >= 0, modulus >= 1

  claim (number + modulus) % modulus == number % modulus
  claim every between in number + 1..number + modulus { between % modulus != number % modulus }
}

// Reads digits as a number, lowest first.
pub spec fn number_of(digits: [u8], base: Int) -> Int {
  last = digits.last() else return 0
  last * base.power(digits.size - 1) + number_of(digits[..digits.size - 1], base)
}

pub proof fn number_is_bounded(digits: [u8], base: Int) {
  require base >= 1, every digit in digits { digit < base }

  claim 0 <= number_of(digits, base) < base.power(digits.size)

  if digits.last() is some(last) { number_is_bounded(digits[..digits.size - 1], base) }
}

pub proof fn number_fixes_digits(a: [u8], b: [u8], base: Int) {
  require base >= 1, a.size == b.size, every at in 0..a.size { a[at] < base and b[at] < base }

  claim if number_of(a, base) == number_of(b, base) { a == b }

  if a.size > 0 {
    last = a.size - 1
    number_is_bounded(a[..last], base)
    number_fixes_digits(a[..last], b[..last], base)
  }
}

pub proof fn digits_add_up(digits: [u8], number: Int, base: Int) {
  require number >= 0, base >= 1
  require every place, digit in digits { digit == number / base.power(place) % base }

  claim number_of(digits, base) == number % base.power(digits.size)

  if digits.size > 0 { digits_add_up(digits[..digits.size - 1], number, base) }
}
