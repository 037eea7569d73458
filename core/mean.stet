// The exact mean of many chances that have different denominators.

part of chance

// A fraction that needn't be in lowest terms.
pub data Share { hits: Int, total: Int } where 0 <= hits <= total and total > 0

// The fraction (weight × hits) ÷ (total × events). It stands for the shares that have one total, in
// a way to draw that has this weight, and chooses among this many events. A way that has only one
// share counts as having one event.
pub data Term { weight: Int, hits: i128, total: Int, events: Int }
  where weight >= 0 and hits >= 0 and total > 0 and events > 0

// Claims have no fractions, so they add up shares over a common denominator, which has no limit.
pub spec data Denominator { value: Int }

// The product of the items' totals, leaving out any that isn't positive.
pub spec fn common_denominator<T: Exact>(items: [T], total_of: pure fn(T) -> Int) -> Denominator {
  claim result.value > 0
  claim every item in items {
    if total_of(item) > 0 { result.value % total_of(item) == 0 }
  }

  last = items.last() else return Denominator { value: 1 }
  earlier = common_denominator(items[..items.size - 1], total_of).value
  total = max(total_of(last), 1)
  proof multiple_stays_divisible(total, earlier, total)
  prove every item in items[..items.size - 1] {
    if total_of(item) > 0 { (earlier * total) % total_of(item) == 0 }
  } by {
    multiple_stays_divisible(earlier, total, total_of(item))
  }

  Denominator { value: earlier * total }
}

pub spec fn Denominator.suits(self, shares: [Share]) -> Bool {
  @value > 0 and every share in shares { @value % share.total == 0 }
}

pub spec fn Denominator.suits_terms(self, terms: [Term]) -> Bool {
  @value > 0 and every term in terms { @value % (term.total * term.events) == 0 }
}

// The numerator that `hits` in `total` has over this denominator.
pub spec fn Denominator.numerator_of(self, hits: Int, total: Int) -> Int {
  if total > 0 { hits * (@value / total) } else { 0 }
}

pub spec fn Denominator.sum_of(self, shares: [Share]) -> Int {
  shares.sum(share => @numerator_of(share.hits, share.total))
}

pub spec fn Denominator.sum_of_terms(self, terms: [Term]) -> Int {
  terms.sum(term => @numerator_of(term.weight * term.hits, term.total * term.events))
}

spec fn Denominator.sum_of_groups(self, groups: [MapEntry<Int, i128>]) -> Int {
  groups.sum(group => @numerator_of(group.value, group.key))
}

// Whether the terms add up to `hits` in `total`, over every multiple of that total.
pub spec fn add_up_to(terms: [Term], hits: Int, total: Int) -> Bool {
  every common: Denominator {
    if common.value > 0 and total > 0 and common.value % total == 0 {
      common.suits_terms(terms) and common.sum_of_terms(terms) == common.numerator_of(hits, total)
    }
  }
}

// Returns the terms of `weight` times the mean share of this many events. Those that aren't listed
// have a share of 0.
pub fn terms_of(shares: [Share], events: Int, weight: Int) -> List<Term> {
  require events > 0 and shares.size <= events and weight >= 0
  claim every common: Denominator {
    if common.suits(shares) {
      add_up_to(result, weight * common.sum_of(shares), common.value * events)
    }
  }

  groups = hits_by_total(shares).entry_list()
  terms = groups.map(group => Term { weight, hits: group.value, total: group.key, events })
  prove every common: Denominator {
    if common.suits(shares) {
      add_up_to(terms, weight * common.sum_of(shares), common.value * events)
    }
  } by {
    prove every larger: Denominator {
      if larger.value > 0 and larger.value % (common.value * events) == 0 {
        larger.suits_terms(terms)
          and larger.sum_of_terms(terms)
            == larger.numerator_of(weight * common.sum_of(shares), common.value * events)
      }
    } by {
      groups_add_up(groups, terms, events, weight, common, larger)
    }
  }

  terms
}

// Most events have the same number of windows, so this leaves few sums of big numbers.
fn hits_by_total(shares: [Share]) -> Map<Int, i128> {
  claim every total, hits in result {
    hits >= 0 and any share in shares { share.total == total }
  }

  claim every common: Denominator {
    common.sum_of_groups(result.entry_list()) == common.sum_of(shares)
  }

  var groups = Map<Int, i128>()
  for at, share in shares {
    // This shows that the sums fit.
    invariant every _, hits in groups { hits <= at * Int.max_value() }

    spec before = groups
    spec earlier = groups.get(share.total) else 0
    groups.get_or_insert(share.total, 0) += share.hits
    prove every common: Denominator {
      common.sum_of_groups(groups.entry_list())
        == common.sum_of_groups(before.entry_list()) + common.numerator_of(share.hits, share.total)
    } by {
      prove common.numerator_of(earlier + share.hits, share.total)
        == common.numerator_of(earlier, share.total) + common.numerator_of(share.hits, share.total)
    }
  }

  groups
}

// Returns the chance of a draw that chooses a way by its weight, from the terms of all its ways.
pub fn weighted_mean(take terms: List<Term>, total_weight: Int) -> Chance {
  require total_weight > 0
  claim every common: Denominator {
    if common.suits_terms(old terms) {
      result.equals(common.sum_of_terms(old terms), common.value * total_weight)
    }
  }

  // A mix may reach one event in several ways. Side by side, its terms share a denominator.
  terms.sort_by(term => term.total)
  Sum.of(terms).divided_by(total_weight)
}

// A term for each group gives their weighted mean.
proof fn groups_add_up(
  groups: [MapEntry<Int, i128>],
  terms: [Term],
  events: Int,
  weight: Int,
  common: Denominator,
  larger: Denominator,
) {
  require events > 0 and common.value > 0 and terms.size == groups.size
  require larger.value > 0 and larger.value % (common.value * events) == 0
  require every at, term in terms {
    term.weight == weight
      and term.hits == groups[at].value
      and term.total == groups[at].key
      and term.events == events
      and common.value % term.total == 0
  }

  spec scale = larger.value / (common.value * events)
  claim larger.suits_terms(terms)
  claim larger.sum_of_terms(terms) == weight * common.sum_of_groups(groups) * scale

  if terms.last() is some(last) {
    spec rest = terms.size - 1
    groups_add_up(groups[..rest], terms[..rest], events, weight, common, larger)
    quotients_multiply(larger.value, common.value, last.total, events)
    prove larger.numerator_of(last.weight * last.hits, last.total * last.events)
      == weight * common.numerator_of(groups[rest].value, groups[rest].key) * scale
  }
}

proof fn quotients_multiply(larger: Int, common: Int, total: Int, events: Int) {
  require larger > 0 and common > 0 and total > 0 and events > 0
  require larger % (common * events) == 0 and common % total == 0

  spec quotient = larger / (common * events) * (common / total)
  claim larger % (total * events) == 0 and larger / (total * events) == quotient
}

proof fn multiple_stays_divisible(n: Int, factor: Int, divisor: Int) {
  require n >= 0 and factor >= 0 and divisor > 0 and n % divisor == 0
  claim (n * factor) % divisor == 0
}
