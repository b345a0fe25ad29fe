// Why trial division finds every prime factor.

part of field

proof fn dividing_out(primes: [Int], number: Int, rest: Int, prime: Int) {
  require is_prime(prime), primes.has(prime), rest >= 1, rest % prime == 0
  require number >= 1, number % rest == 0
  require covers_divisors(primes, number, rest), every smaller in 2..prime { rest % smaller != 0 }

  claim 1 <= rest / prime <= rest and number % (rest / prime) == 0
  claim covers_divisors(primes, number, rest / prime)
  claim every smaller in 2..prime { rest / prime % smaller != 0 }

  division_is_unique(rest, rest / prime, prime, 0)
  divides_in_turn(rest / prime, rest, number)
  prove every smaller in 2..prime { rest / prime % smaller != 0 } by {
    divides_in_turn(smaller, rest / prime, rest)
  }

  prove every divisor in 2..=number {
    if rest % divisor == 0 and divisor % prime != 0 { rest / prime % divisor == 0 }
  } by {
    divisor_survives(rest, prime, divisor)
  }
}

proof fn one_factor_is_a_prime_power(primes: [Int], number: Int) {
  require number >= 2, are_factors_below(primes, number, number + 1)
  require covers_divisors(primes, number, 1)

  claim (primes.size == 1) == has_one_prime_factor(number)

  prove number % number == 0 and 1 % number != 0
  prove primes.size >= 1

  if primes.size == 1 {
    prove is_only_prime_factor(primes[0], number)
  } else {
    prove every prime in 2..=number { not is_only_prime_factor(prime, number) } by {
      prove primes[0] % prime == 0 and primes[1] % prime == 0
      prove prime <= primes[0] < primes[1]
    }
  }
}
