// An exact probability. Its parts are big numbers, since a sum over events can outgrow any Int.

part mean

import big { Integer, Nat }

// It's always in lowest terms, so equal chances are ==.
pub type Chance { pub readonly numerator: Nat, pub readonly denominator: Nat }

Chance is Equal

Chance is Shown {
  fn text(self) -> Text { "{@numerator}/{@denominator}" }
}

// The chance of `hits` in `total`.
pub fn Chance.of(hits: Int, total: Int) -> Chance {
  require 0 <= hits <= total and total > 0
  claim result.equals(hits, total)

  common = hits.gcd(total)
  Chance { numerator: nat(hits / common), denominator: nat(total / common) }
}

// Returns the nearest float.
pub fn Chance.to_float(self) -> F64 {
  @numerator.to_integer().divide_to_float(@denominator.to_integer())
    else panic("a chance is from 0 to 1")
}

pub spec fn Chance.equals(self, hits: Int, total: Int) -> Bool {
  @denominator.value() > 0 and @numerator.value() * total == hits * @denominator.value()
}

fn nat(n: Int) -> Nat {
  require n >= 0

  Nat.from_u64(u64(n))
}
