// An exact probability. Its parts are big numbers, since a sum over events can outgrow any Int.

import big { Integer, Nat }

// It's always in lowest terms, so equal chances are ==.
pub type Chance { pub readonly numerator: Nat, pub readonly denominator: Nat }

Chance is Equal

Chance is Shown {
  fn text(self) -> Text { "{@numerator}/{@denominator}" }
}

// The chance of `hits` in `total`.
pub fn Chance.of(hits: Int, total: Int) -> Chance {
  require 0 <= hits <= total and total > 0
  claim result.equals(hits, total)

  common = hits.gcd(total)
  Chance { numerator: nat(hits / common), denominator: nat(total / common) }
}

// A fraction that needn't be in lowest terms.
pub data Share { hits: Int, total: Int } where 0 <= hits <= total and total > 0

// Returns the mean of `count` chances, which are these shares and then zeros.
pub fn mean(shares: [Share], count: Int) -> Chance {
  require count > 0 and shares.size <= count

  // Most events have the same number of windows, so this leaves few sums of big numbers.
  var hits_by_total = Map<Int, i128>()
  for share in shares { hits_by_total.get_or_insert(share.total, 0) += share.hits }

  // The denominator is the least common multiple of the totals so far.
  var numerator = nat(0), denominator = nat(1)
  for total, hits in hits_by_total {
    common = denominator.gcd(nat(total))
    scale = divide(nat(total), common)
    added = Integer.from_i128(hits).magnitude.mul(divide(denominator, common))
    numerator = numerator.mul(scale).add(added)
    denominator = denominator.mul(scale)
  }

  denominator = denominator.mul(nat(count))
  common = numerator.gcd(denominator)
  Chance { numerator: divide(numerator, common), denominator: divide(denominator, common) }
}

// Returns the nearest float.
pub fn Chance.to_float(self) -> F64 {
  @numerator.to_integer().divide_to_float(@denominator.to_integer())
    else panic("a chance is from 0 to 1")
}

pub spec fn Chance.equals(self, hits: Int, total: Int) -> Bool {
  @denominator.value() > 0 and @numerator.value() * total == hits * @denominator.value()
}

fn nat(n: Int) -> Nat {
  require n >= 0

  Nat.from_u64(u64(n))
}

fn divide(n: Nat, divisor: Nat) -> Nat {
  n.div_rem(divisor)?.quotient else panic("a divisor of a denominator isn't 0")
}
