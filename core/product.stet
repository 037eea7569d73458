// A big number that remembers its factors, to find common divisors quickly. `Nat.gcd` takes time
// that goes with the square of the digits, while multiplying and dividing are nearly linear. So
// this divides its way down to small factors, and only gives those to `Nat.gcd`.

part of chance

// `Nat.gcd` is quick enough for a number of this many 64-bit limbs.
const small_size = 64

type Product { nat: Nat, factors: Box<(Product, Product)>? = none }

fn Product.size(self) -> Int { @nat.limbs.size }

fn Product.times(take self, take other: Product) -> Product {
  claim result.nat.value() == (old self).nat.value() * (old other).nat.value()

  nat = @nat.mul(other.nat)
  if nat.limbs.size <= small_size { return Product { nat } }
  Product { nat, factors: Box.of((self, other)) }
}

// Returns the greatest common divisor. That of n and a × b is g times that of n ÷ g and b, where g
// is that of n and a.
fn Product.gcd(self, n: Nat) -> Nat {
  factors = @factors else return n.gcd(@nat)

  // The remainder has the same common divisors, and its size halves at each level. There's none
  // only if the product is 0, and the greatest common divisor of n and 0 is n.
  division = n.div_rem(@nat) else return n
  first = factors.0.gcd(division.remainder)
  first.mul(factors.1.gcd(divide(division.remainder, first)))
}
