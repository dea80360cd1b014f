fn is_prime(n: Int) -> Bool {
  for divisor in 2..=n.isqrt() {
    if n % divisor == 0 { return false }
  }

  true
}

test "the primes are those that trial division finds" {
  // Each of these but the first is just above a composite number that passes the test with base 2.
  var limit = each(prime_limit, 2_048, 314_822, 1_373_654, 25_326_002)
  for _ in 0..100 {
    prime = prime_below(limit)
    expect is_prime(prime)
    for skipped in prime + 1..limit { expect not is_prime(skipped) }
    limit = prime
  }
}

test "a residue times its inverse is 1" (n: Int) {
  prime = prime_below(prime_limit)
  value = residue(Integer.from_int(n), prime)
  expect value == n.floor_mod(prime)
  if value != 0 { expect value * inverse(value, prime) % prime == 1 }
}
