import random

expect "{Chance.of(6, 8)}" == "3/4"
expect "{Chance.of(0, 8)}" == "0/1"
expect Chance.of(8, 8) == Chance.of(1, 1)
expect Chance.of(1, 3).to_float() == 1.0 / 3.0
expect Chance.of(0, 3).to_float() == 0.0

fn mean_of(shares: [Share], events: Int) -> Chance {
  weighted_mean(terms_of(shares, events, weight: 1), total_weight: 1)
}

expect mean_of([], 3) == Chance.of(0, 1)

expect mean_of([Share { hits: 1, total: 4 }, Share { hits: 1, total: 6 }], 5) == Chance.of(1, 12)

test "a mean doesn't overflow" {
  certain = Share { hits: Int.max_value(), total: Int.max_value() }
  expect mean_of([certain, certain, certain], 4) == Chance.of(3, 4)
}

test "a weighted term doesn't overflow" {
  most = Int.max_value()
  term = Term { weight: most, hits: i128(most) * most, total: most, events: most }
  expect weighted_mean([term], most) == Chance.of(1, 1)
}

type Total = Int where 1 <= it <= 1 << 53

fn share_from(pair: (Total, Total)) -> Share {
  Share { hits: pair.0 % (pair.1 + 1), total: pair.1 }
}

// Euclid's way, since the code relies on `Nat.gcd`.
fn have_no_common_factor(take a: Nat, take b: Nat) -> Bool {
  while a.div_rem(b) is some(division) {
    a = b
    b = division.remainder
  }

  a == nat(1)
}

test "a mean is in lowest terms" (pairs: List<(Total, Total)>, zeros: u8) {
  found = mean_of(pairs.map(share_from), pairs.size + zeros + 1)
  expect have_no_common_factor(found.numerator, found.denominator)
}

// Both numbers are exact as floats, so dividing them rounds just once.
test "to_float gives the nearest float" (pair: (Total, Total)) {
  share = share_from(pair)
  expect Chance.of(share.hits, share.total).to_float() == F64(share.hits) / F64(share.total)
}

type FactorCount = Int where 1 <= it <= 40

// These have up to 20 limbs. They're made from a small pool, so they share factors and their
// powers.
fn random_factors(count: Int, pool: [Nat], edit rng: random.Rng) -> List<Nat> {
  List.filled_by(count, _ => {
    var factor = nat(1)
    for _ in 0..rng.below(20) { factor = factor.mul(pool[rng.below(pool.size)]) }
    factor
  })
}

fn random_product(factors: [Nat], edit rng: random.Rng) -> Product {
  if factors is [only] { return Product { nat: only } }
  cut = rng.between(1, factors.size - 1)
  random_product(factors[..cut], edit rng).times(random_product(factors[cut..], edit rng))
}

test "a product's greatest common divisor is the plain one, however it was multiplied" (
  counts: (FactorCount, FactorCount),
  seed: u64,
) {
  var rng = random.new(seed)
  pool = List.filled_by(rng.between(1, 200), _ => nat(rng.between(1, 1 << rng.below(63))))
  product = random_product(random_factors(counts.0, pool, edit rng), edit rng)
  other = random_product(random_factors(counts.1, pool, edit rng), edit rng).nat
  for n in [nat(0), nat(1), product.nat, other, other.add(nat(1)), other.mul(product.nat)] {
    expect product.gcd(n) == n.gcd(product.nat)
  }
}
