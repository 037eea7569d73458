// The exact mean of many chances that have different denominators.

part of chance

// A fraction that needn't be in lowest terms.
pub data Share { hits: Int, total: Int } where 0 <= hits <= total and total > 0

// Claims have no fractions, so they add up shares over a common denominator, which has no limit.
pub spec data Denominator { value: Int }

pub spec fn Denominator.suits(self, shares: [Share]) -> Bool {
  @value > 0 and every share in shares { @value % share.total == 0 }
}

// The numerator that `hits` in `total` has over this denominator.
pub spec fn Denominator.numerator_of(self, hits: Int, total: Int) -> Int {
  if total > 0 { hits * (@value / total) } else { 0 }
}

pub spec fn Denominator.sum_of(self, shares: [Share]) -> Int {
  shares.sum(share => @numerator_of(share.hits, share.total))
}

spec fn Denominator.sum_of_groups(self, groups: [MapEntry<Int, i128>]) -> Int {
  groups.sum(group => @numerator_of(group.value, group.key))
}

// Returns the mean of `count` chances, which are these shares and then zeros.
pub fn mean(shares: [Share], count: Int) -> Chance {
  require count > 0 and shares.size <= count
  claim every common: Denominator {
    if common.suits(shares) { result.equals(common.sum_of(shares), common.value * count) }
  }

  var sum = Sum { numerator: nat(0), denominator: nat(1) }
  groups = hits_by_total(shares).entry_list()
  for at, group in groups {
    invariant every common: Denominator {
      if common.suits(shares) { sum.equals(common.sum_of_groups(groups[..at]), common.value) }
    }

    spec before = sum
    sum = sum.plus(group.value, group.key)
    prove every common: Denominator {
      if common.suits(shares) {
        sum.equals(common.sum_of_groups(groups[..at + 1]), common.value)
      }
    } by {
      numerators_add(
        before,
        sum,
        common,
        common.sum_of_groups(groups[..at]),
        group.value,
        group.key,
      )
    }
  }

  in_lowest_terms(sum.numerator, sum.denominator.mul(nat(count)))
}

// Most events have the same number of windows, so this leaves few sums of big numbers.
fn hits_by_total(shares: [Share]) -> Map<Int, i128> {
  claim every total, hits in result {
    hits >= 0 and any share in shares { share.total == total }
  }

  claim every common: Denominator {
    common.sum_of_groups(result.entry_list()) == common.sum_of(shares)
  }

  var groups = Map<Int, i128>()
  for at, share in shares {
    // This shows that the sums fit.
    invariant every _, hits in groups { hits <= at * Int.max_value() }

    spec before = groups
    spec earlier = groups.get(share.total) else 0
    groups.get_or_insert(share.total, 0) += share.hits
    prove every common: Denominator {
      common.sum_of_groups(groups.entry_list())
        == common.sum_of_groups(before.entry_list()) + common.numerator_of(share.hits, share.total)
    } by {
      prove common.numerator_of(earlier + share.hits, share.total)
        == common.numerator_of(earlier, share.total) + common.numerator_of(share.hits, share.total)
    }
  }

  groups
}

// A sum of fractions. Its denominator is the least common multiple of theirs.
type Sum { numerator: Nat, denominator: Nat }

spec fn Sum.equals(self, hits: Int, total: Int) -> Bool {
  @denominator.value() > 0 and @numerator.value() * total == hits * @denominator.value()
}

fn Sum.plus(self, hits: i128, total: Int) -> Sum {
  require hits >= 0 and total > 0
  claim if @denominator.value() > 0 {
    result.equals(
      @numerator.value() * total + hits * @denominator.value(),
      @denominator.value() * total,
    )
  }

  factor = @denominator.gcd(nat(total))
  scale = divide(nat(total), factor)
  added = Integer.from_i128(hits).magnitude.mul(divide(@denominator, factor))
  Sum { numerator: @numerator.mul(scale).add(added), denominator: @denominator.mul(scale) }
}

fn in_lowest_terms(numerator: Nat, denominator: Nat) -> Chance {
  claim if denominator.value() > 0 { result.equals(numerator.value(), denominator.value()) }

  factor = numerator.gcd(denominator)
  Chance { numerator: divide(numerator, factor), denominator: divide(denominator, factor) }
}

// Divides by a result of `Nat.gcd`. That has no claims, so this checks that nothing is left over.
fn divide(n: Nat, divisor: Nat) -> Nat {
  claim divisor.value() > 0 and result.value() * divisor.value() == n.value()

  division = n.div_rem(divisor) else panic("a divisor of a denominator isn't 0")
  if not division.remainder.is_zero() { panic("a common divisor leaves no remainder") }
  division.quotient
}

// Adding a fraction by cross-multiplying adds its numerator over the common denominator.
proof fn numerators_add(
  before: Sum,
  after: Sum,
  common: Denominator,
  so_far: Int,
  hits: Int,
  total: Int,
) {
  spec n = before.numerator.value()
  spec d = before.denominator.value()

  require total > 0 and common.value % total == 0
  require before.equals(so_far, common.value)
  require after.equals(n * total + hits * d, d * total)

  claim after.equals(so_far + common.numerator_of(hits, total), common.value)

  // The cross-multiplied sum equals both `after` and the sum over the common denominator.
  fractions_chain(
    after.numerator.value(),
    after.denominator.value(),
    n * total + hits * d,
    d * total,
    so_far + common.numerator_of(hits, total),
    common.value,
  )
}

// If a/b is c/d, and c/d is e/f, then a/b is e/f.
proof fn fractions_chain(a: Int, b: Int, c: Int, d: Int, e: Int, f: Int) {
  require d > 0 and a * d == c * b and c * f == e * d
  claim a * f == e * b
}
