// Why trial division finds every prime factor.

part of field

proof fn dividing_out(primes: [Int], number: Int, rest: Int, prime: Int) {
  require is_prime(prime), primes.has(prime), rest >= 1, rest % prime == 0
  require number >= 1, number % rest == 0
  require covers_divisors(primes, number, rest), every smaller in 2..prime { rest % smaller != 0 }

  claim 1 <= rest / prime <= rest and number % (rest / prime) == 0
  claim covers_divisors(primes, number, rest / prime)
  claim every smaller in 2..prime { rest / prime % smaller != 0 }

  prove every divisor in 2..=number {
    if rest % divisor == 0 and divisor % prime != 0 { rest / prime % divisor == 0 }
  } by {
    divisor_survives(rest, prime, divisor)
  }
}

proof fn one_factor_is_a_prime_power(primes: [Int], number: Int) {
  require number >= 2, are_factors_below(primes, number, number + 1)
  require covers_divisors(primes, number, 1)

  claim (primes.size == 1) == has_one_prime_factor(number)

  if primes.size != 1 {
    prove every prime in 2..=number { not is_only_prime_factor(prime, number) } by {
      prove prime <= primes[0] < primes[1]
    }
  }
}
