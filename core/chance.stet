// An exact probability. Its parts are big numbers, since a sum over events can outgrow any Int.
//
// If a draw chooses just once, its chance is one Share, which `Chance.of` reduces. If it first
// chooses an event, or a part of a mix, its chance is added up in four steps:
// 1. A Share says how many of one event's windows cover the position.
// 2. A Term stands for all the shares that have one total, scaled by how likely their events are to
//    be chosen. `terms_of` makes those of one way to draw, and a mix puts its ways' in one list.
// 3. A Sum is the terms added up, and not yet reduced. Its denominator is a Product, which
//    remembers its factors.
// 4. A Chance is that sum divided by the total weight, and reduced with the help of those factors.
// `weighted_mean` takes the last two steps.

part mean
part product
part sum

import big { Integer, Nat }

// It's always in lowest terms, so equal chances are ==.
pub type Chance { pub readonly numerator: Nat, pub readonly denominator: Nat }

Chance is Equal

Chance is Shown {
  fn text(self) -> Text { "{@numerator}/{@denominator}" }
}

// The chance of `hits` in `total`.
pub fn Chance.of(hits: Int, total: Int) -> Chance {
  require 0 <= hits <= total and total > 0
  claim result.equals(hits, total)
  claim result.denominator.value() <= total and result.is_in_lowest_terms()

  common = hits.gcd(total)
  prove every factor in 2..=total {
    hits / common % factor != 0 or total / common % factor != 0
  } by {
    no_factor_is_left(hits, total, factor)
  }

  Chance { numerator: nat(hits / common), denominator: nat(total / common) }
}

// Returns the nearest float.
pub fn Chance.to_float(self) -> F64 {
  @numerator.to_integer().divide_to_float(@denominator.to_integer())
    else panic("a chance is from 0 to 1")
}

pub spec fn Chance.equals(self, hits: Int, total: Int) -> Bool {
  @denominator.value() > 0 and @numerator.value() * total == hits * @denominator.value()
}

pub spec fn Chance.is_in_lowest_terms(self) -> Bool {
  every factor in 2..=@denominator.value() {
    @numerator.value() % factor != 0 or @denominator.value() % factor != 0
  }
}

fn nat(n: Int) -> Nat {
  require n >= 0

  Nat.from_u64(u64(n))
}

// A factor that was left would give a larger common divisor than the greatest.
proof fn no_factor_is_left(hits: Int, total: Int, factor: Int) {
  require 0 <= hits <= total <= Int.max_value() and 2 <= factor <= total

  spec common = hits.gcd(total)
  claim hits / common % factor != 0 or total / common % factor != 0

  if hits / common % factor == 0 and total / common % factor == 0 {
    spec larger = common * factor
    division_is_unique(hits, larger, hits / common / factor, 0)

    // It divides the total too, so it would divide `common`, which is smaller.
    prove common % larger == 0
  }
}
