// Adding up many fractions, in time that's nearly linear in the digits of their denominators.

part of chance

// A sum of fractions, which needn't be in lowest terms.
type Sum { numerator: Nat, denominator: Product }

spec fn Sum.equals(self, hits: Int, total: Int) -> Bool {
  @denominator.nat.value() > 0 and @numerator.value() * total == hits * @denominator.nat.value()
}

// This adds by halves. Adding one term at a time would go over the whole sum for each.
fn Sum.of(terms: [Term]) -> Sum {
  decreases terms.size
  claim every common: Denominator {
    if common.suits_terms(terms) { result.equals(common.sum_of_terms(terms), common.value) }
  }

  match terms {
    [] => Sum { numerator: nat(0), denominator: Product { nat: nat(1) } }
    [term] => Sum {
      numerator: Integer.from_i128(term.hits).magnitude.mul(nat(term.weight)),
      denominator: Product { nat: Integer.from_i128(i128(term.total) * term.count).magnitude },
    }
    else => Sum.of(terms[..terms.size / 2]).plus(Sum.of(terms[terms.size / 2..]))
  }
}

fn Sum.plus(take self, take other: Sum) -> Sum {
  if @denominator.size() + other.denominator.size() > small_size {
    numerator = @numerator.mul(other.denominator.nat).add(other.numerator.mul(@denominator.nat))
    return Sum { numerator, denominator: @denominator.times(other.denominator) }
  }

  // While it's quick to find, the least common multiple keeps the denominator short.
  factor = @denominator.nat.gcd(other.denominator.nat)
  scale = divide(other.denominator.nat, factor)
  added = other.numerator.mul(divide(@denominator.nat, factor))
  Sum {
    numerator: @numerator.mul(scale).add(added),
    denominator: Product { nat: @denominator.nat.mul(scale) },
  }
}

// Returns the mean of `count` chances that have this sum, in lowest terms.
fn Sum.divided_by(take self, count: Int) -> Chance {
  require count > 0

  denominator = Product { nat: nat(count) }.times(@denominator)
  factor = denominator.gcd(@numerator)
  Chance { numerator: divide(@numerator, factor), denominator: divide(denominator.nat, factor) }
}

// Divides by a greatest common divisor. Those have no claims, so this checks that nothing is left
// over.
fn divide(n: Nat, divisor: Nat) -> Nat {
  claim divisor.value() > 0 and result.value() * divisor.value() == n.value()

  division = n.div_rem(divisor) else panic("a divisor of a denominator isn't 0")
  if not division.remainder.is_zero() { panic("a common divisor leaves no remainder") }
  division.quotient
}
