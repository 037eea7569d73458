// Adding up many fractions, in time that's nearly linear in the digits of their denominators.

part of chance

// A sum of fractions, which needn't be in lowest terms.
type Sum { numerator: Nat, denominator: Product }

spec fn Sum.equals(self, hits: Int, total: Int) -> Bool {
  @denominator.nat.value() > 0 and @numerator.value() * total == hits * @denominator.nat.value()
}

spec fn Sum.is_sum_of(self, a: Sum, b: Sum) -> Bool {
  spec below_a = a.denominator.nat.value()
  spec below_b = b.denominator.nat.value()
  below_a <= 0
    or below_b <= 0
    or @equals(a.numerator.value() * below_b + b.numerator.value() * below_a, below_a * below_b)
}

// This adds by halves. Adding one term at a time would go over the whole sum for each.
fn Sum.of(terms: [Term]) -> Sum {
  decreases terms.size
  claim every common: Denominator {
    if common.suits_terms(terms) { result.equals(common.sum_of_terms(terms), common.value) }
  }

  match terms {
    [] => Sum { numerator: nat(0), denominator: Product { nat: nat(1) } }
    [term] => Sum {
      numerator: Integer.from_i128(term.hits).magnitude.mul(nat(term.weight)),
      denominator: Product { nat: Integer.from_i128(i128(term.total) * term.events).magnitude },
    }
    else => {
      half = terms.size / 2
      first = Sum.of(terms[..half])
      second = Sum.of(terms[half..])
      spec (a, b) = (first, second)
      sum = first.plus(second)
      prove every common: Denominator {
        if common.suits_terms(terms) { sum.equals(common.sum_of_terms(terms), common.value) }
      } by {
        numerators_add(
          a,
          b,
          sum,
          common.sum_of_terms(terms[..half]),
          common.sum_of_terms(terms[half..]),
          common.value,
        )
      }

      sum
    }
  }
}

fn Sum.plus(take self, take other: Sum) -> Sum {
  claim result.is_sum_of(old self, old other)

  if @denominator.size() + other.denominator.size() > small_size {
    numerator = @numerator.mul(other.denominator.nat).add(other.numerator.mul(@denominator.nat))
    return Sum { numerator, denominator: @denominator.times(other.denominator) }
  }

  // While it's quick to find, the least common multiple keeps the denominator short.
  factor = @denominator.nat.gcd(other.denominator.nat)
  scale = divide(other.denominator.nat, factor)
  added = other.numerator.mul(divide(@denominator.nat, factor))
  Sum {
    numerator: @numerator.mul(scale).add(added),
    denominator: Product { nat: @denominator.nat.mul(scale) },
  }
}

// Returns the quotient in lowest terms.
fn Sum.divided_by(take self, total_weight: Int) -> Chance {
  require total_weight > 0
  claim if (old self).denominator.nat.value() > 0 {
    result.equals((old self).numerator.value(), (old self).denominator.nat.value() * total_weight)
  }

  denominator = Product { nat: nat(total_weight) }.times(@denominator)
  factor = denominator.gcd(@numerator)
  Chance { numerator: divide(@numerator, factor), denominator: divide(denominator.nat, factor) }
}

// Divides by a greatest common divisor. Those have no claims, so this checks that nothing is left
// over.
fn divide(n: Nat, divisor: Nat) -> Nat {
  claim divisor.value() > 0 and result.value() * divisor.value() == n.value()

  division = n.div_rem(divisor) else panic("a divisor of a denominator isn't 0")
  if not division.remainder.is_zero() { panic("a common divisor leaves no remainder") }
  division.quotient
}

// Adding fractions by cross-multiplying adds their numerators over a common denominator.
proof fn numerators_add(a: Sum, b: Sum, sum: Sum, hits_a: Int, hits_b: Int, common: Int) {
  require a.equals(hits_a, common) and b.equals(hits_b, common) and sum.is_sum_of(a, b)
  claim sum.equals(hits_a + hits_b, common)

  spec below_a = a.denominator.nat.value()
  spec below_b = b.denominator.nat.value()
  fractions_chain(
    sum.numerator.value(),
    sum.denominator.nat.value(),
    a.numerator.value() * below_b + b.numerator.value() * below_a,
    below_a * below_b,
    hits_a + hits_b,
    common,
  )
}

// If a/b is c/d, and c/d is e/f, then a/b is e/f.
proof fn fractions_chain(a: Int, b: Int, c: Int, d: Int, e: Int, f: Int) {
  require d > 0 and a * d == c * b and c * f == e * d
  claim a * f == e * b
}
