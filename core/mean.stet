// The exact mean of many chances that have different denominators.

part of chance

// A fraction that needn't be in lowest terms.
pub data Share { hits: Int, total: Int } where 0 <= hits <= total and total > 0

// Claims have no fractions, so they add up shares over a common denominator, which has no limit.
pub spec data Denominator { value: Int }

pub spec fn Denominator.suits(self, shares: [Share]) -> Bool {
  @value > 0 and every share in shares { @value % share.total == 0 }
}

// The numerator that `hits` in `total` has over this denominator.
pub spec fn Denominator.numerator_of(self, hits: Int, total: Int) -> Int {
  if total > 0 { hits * (@value / total) } else { 0 }
}

pub spec fn Denominator.sum_of(self, shares: [Share]) -> Int {
  shares.sum(share => @numerator_of(share.hits, share.total))
}

spec fn Denominator.sum_of_groups(self, groups: [MapEntry<Int, i128>]) -> Int {
  groups.sum(group => @numerator_of(group.value, group.key))
}

// Returns the mean of `count` chances, which are these shares and then zeros.
pub fn mean(shares: [Share], count: Int) -> Chance {
  require count > 0 and shares.size <= count
  claim every common: Denominator {
    if common.suits(shares) { result.equals(common.sum_of(shares), common.value * count) }
  }

  var sum = Sum.zero()
  groups = hits_by_total(shares).entry_list()
  for at, group in groups {
    invariant every common: Denominator {
      if common.suits(shares) { sum.equals(common.sum_of_groups(groups[..at]), common.value) }
    }

    spec before = sum
    sum = sum.plus(Integer.from_i128(group.value).magnitude, nat(group.key))
    prove every common: Denominator {
      if common.suits(shares) {
        sum.equals(common.sum_of_groups(groups[..at + 1]), common.value)
      }
    } by {
      numerators_add(
        before,
        sum,
        common,
        common.sum_of_groups(groups[..at]),
        group.value,
        group.key,
      )
    }
  }

  sum.divided_by(count)
}

// Most events have the same number of windows, so this leaves few sums of big numbers.
fn hits_by_total(shares: [Share]) -> Map<Int, i128> {
  claim every total, hits in result {
    hits >= 0 and any share in shares { share.total == total }
  }

  claim every common: Denominator {
    common.sum_of_groups(result.entry_list()) == common.sum_of(shares)
  }

  var groups = Map<Int, i128>()
  for at, share in shares {
    // This shows that the sums fit.
    invariant every _, hits in groups { hits <= at * Int.max_value() }

    spec before = groups
    spec earlier = groups.get(share.total) else 0
    groups.get_or_insert(share.total, 0) += share.hits
    prove every common: Denominator {
      common.sum_of_groups(groups.entry_list())
        == common.sum_of_groups(before.entry_list()) + common.numerator_of(share.hits, share.total)
    } by {
      prove common.numerator_of(earlier + share.hits, share.total)
        == common.numerator_of(earlier, share.total) + common.numerator_of(share.hits, share.total)
    }
  }

  groups
}

// A sum of fractions. Its denominator is the least common multiple of theirs.
pub type Sum { numerator: Nat, denominator: Nat }

pub spec fn Sum.equals(self, hits: Int, total: Int) -> Bool {
  @denominator.value() > 0 and @numerator.value() * total == hits * @denominator.value()
}

pub spec fn Sum.is_after_adding(self, before: Sum, chance: Chance, weight: Int) -> Bool {
  spec d = before.denominator.value()
  spec total = chance.denominator.value()
  d <= 0
    or total <= 0
    or @equals(before.numerator.value() * total + chance.numerator.value() * weight * d, d * total)
}

pub fn Sum.zero() -> Sum { Sum { numerator: nat(0), denominator: nat(1) } }

fn Sum.plus(self, hits: Nat, total: Nat) -> Sum {
  claim if @denominator.value() > 0 and total.value() > 0 {
    result.equals(
      @numerator.value() * total.value() + hits.value() * @denominator.value(),
      @denominator.value() * total.value(),
    )
  }

  factor = @denominator.gcd(total)
  scale = divide(total, factor)
  added = hits.mul(divide(@denominator, factor))
  Sum { numerator: @numerator.mul(scale).add(added), denominator: @denominator.mul(scale) }
}

// Adds a chance `weight` times.
pub fn Sum.plus_times(self, chance: Chance, weight: Int) -> Sum {
  require weight >= 0
  claim result.is_after_adding(self, chance, weight)

  @plus(chance.numerator.mul(nat(weight)), chance.denominator)
}

// Returns the mean of `count` chances that have this sum.
pub fn Sum.divided_by(self, count: Int) -> Chance {
  require count > 0

  in_lowest_terms(@numerator, @denominator.mul(nat(count)))
}

fn in_lowest_terms(numerator: Nat, denominator: Nat) -> Chance {
  claim if denominator.value() > 0 { result.equals(numerator.value(), denominator.value()) }

  factor = numerator.gcd(denominator)
  Chance { numerator: divide(numerator, factor), denominator: divide(denominator, factor) }
}

// Divides by a result of `Nat.gcd`. That has no claims, so this checks that nothing is left over.
fn divide(n: Nat, divisor: Nat) -> Nat {
  claim divisor.value() > 0 and result.value() * divisor.value() == n.value()

  division = n.div_rem(divisor) else panic("a divisor of a denominator isn't 0")
  if not division.remainder.is_zero() { panic("a common divisor leaves no remainder") }
  division.quotient
}

// Adding a fraction by cross-multiplying adds its numerator over the common denominator.
proof fn numerators_add(
  before: Sum,
  after: Sum,
  common: Denominator,
  so_far: Int,
  hits: Int,
  total: Int,
) {
  spec n = before.numerator.value()
  spec d = before.denominator.value()

  require total > 0 and common.value % total == 0
  require before.equals(so_far, common.value)
  require after.equals(n * total + hits * d, d * total)

  claim after.equals(so_far + common.numerator_of(hits, total), common.value)

  // The cross-multiplied sum equals both `after` and the sum over the common denominator.
  fractions_chain(
    after.numerator.value(),
    after.denominator.value(),
    n * total + hits * d,
    d * total,
    so_far + common.numerator_of(hits, total),
    common.value,
  )
}

// The same for a chance of `hits` in `total` that's added `weight` times, whatever terms it's in.
pub proof fn weighted_numerators_add(
  before: Sum,
  after: Sum,
  common: Denominator,
  so_far: Int,
  chance: Chance,
  weight: Int,
  hits: Int,
  total: Int,
) {
  require total > 0 and common.value % total == 0
  require before.equals(so_far, common.value) and chance.equals(hits, total)
  require after.is_after_adding(before, chance, weight)

  claim after.equals(so_far + weight * common.numerator_of(hits, total), common.value)

  numerators_add(before, after, common, so_far, weight * hits, total)
}

// Dividing a sum by `count` multiplies the common denominator by it.
pub proof fn denominator_scales(
  sum: Sum,
  divided: Chance,
  count: Int,
  hits: Int,
  common: Denominator,
) {
  require count > 0 and sum.equals(hits, common.value)
  require divided.equals(sum.numerator.value(), sum.denominator.value() * count)
  claim divided.equals(hits, common.value * count)
}

// If a/b is c/d, and c/d is e/f, then a/b is e/f.
proof fn fractions_chain(a: Int, b: Int, c: Int, d: Int, e: Int, f: Int) {
  require d > 0 and a * d == c * b and c * f == e * d
  claim a * f == e * b
}
