// The tickets of each event's windows, arranged so that those near a position are quick to find.

import ./chance { Chance, Denominator, Share, mean }
import ./source { Span }

// The spans are sorted by start, and read as a balanced tree: the middle one is the root, and each
// side is a subtree. reach[i] is the furthest end in the subtree whose root is spans[i].
pub type EventSpans {
  pub readonly given: ProofOnly<List<Span>>,  // These are the spans in the events' own order.
  spans: List<Span>,
  reach: List<Int>,
}
  claim is_permutation(@spans, @given)
  claim @reach.size == @spans.size
  claim every span in @spans { 0 <= span.start < span.end }
  claim are_in_order(@spans)
  claim is_reach_of(@spans, @reach)

pub fn EventSpans.of(take spans: List<Span>) -> EventSpans {
  proved require every span in spans { 0 <= span.start < span.end }
  claim result.given == old spans

  spec given = spans
  spans.sort_by_int(span => span.start)

  var reach = List.filled(spans.size, 0)
  fill_reach(spans, edit reach)
  EventSpans { given: proof_only(given), spans, reach }
}

// Returns the chance of a ticket in `wanted`, if a span is chosen evenly, and then one of its
// tickets.
pub fn EventSpans.chance_of(self, wanted: Span) -> Chance {
  proved require @given.size > 0
  claim @is_chance_of(wanted, result)

  shares = @shares_in(wanted)
  spec common = common_denominator(@given)
  proof shares_add_up(@spans, wanted, common)

  // Sorting the spans didn't change their sum.
  proof permutation_sum(@spans, @given, span => weight_in(span, wanted, common))
  mean(shares, @spans.size)
}

// Whether a chance is the mean, over all the spans, of the share of each that's in `wanted`.
pub spec fn EventSpans.is_chance_of(self, wanted: Span, chance: Chance) -> Bool {
  spec common = common_denominator(@given)
  chance.equals(@given.sum(span => weight_in(span, wanted, common)), common.value * @given.size)
}

// The share of a span that's in `wanted`, as a numerator over the common denominator.
pub spec fn weight_in(span: Span, wanted: Span, common: Denominator) -> Int {
  common.numerator_of(span.count_in(wanted), span.end - span.start)
}

// The product of the spans' sizes.
pub spec fn common_denominator(spans: [Span]) -> Denominator {
  claim result.value > 0
  claim every span in spans {
    if span.start < span.end { result.value % (span.end - span.start) == 0 }
  }

  last = spans.last() else return Denominator { value: 1 }
  earlier = common_denominator(spans[..spans.size - 1]).value
  size = max(last.end - last.start, 1)
  proof multiple_stays_divisible(size, earlier, size)
  prove every span in spans[..spans.size - 1] {
    if span.start < span.end { (earlier * size) % (span.end - span.start) == 0 }
  } by {
    multiple_stays_divisible(earlier, size, span.end - span.start)
  }

  Denominator { value: earlier * size }
}

// For each span that overlaps `wanted`, returns how much of it does.
fn EventSpans.shares_in(self, wanted: Span) -> List<Share> {
  // The search skips only spans that don't overlap it.
  claim result == @spans.filter_map(span => share_of(span, wanted))

  // An empty span overlaps nothing, however many others lie across it.
  var shares = List<Share>()
  if wanted.start < wanted.end { add_shares(@spans, @reach, wanted, edit shares) }
  shares
}

// Adds the shares of one subtree, in order.
fn add_shares(spans: [Span], reach: [Int], wanted: Span, edit shares: List<Share>) {
  proved require reach.size == spans.size and is_reach_of(spans, reach) and are_in_order(spans)
  proved require wanted.start < wanted.end and every span in spans { 0 <= span.start < span.end }
  decreases spans.size
  claim shares == old shares + spans.filter_map(span => share_of(span, wanted))

  root = spans.size / 2
  if spans.is_empty() or reach[root] <= wanted.start { return }
  prove spans == spans[..root] + [spans[root]] + spans[root + 1..]
  add_shares(spans[..root], reach[..root], wanted, edit shares)
  if spans[root].start >= wanted.end { return }
  if share_of(spans[root], wanted) is some(share) { shares.push(share) }
  add_shares(spans[root + 1..], reach[root + 1..], wanted, edit shares)
}

fn fill_reach(spans: [Span], edit reach: [Int]) {
  proved require reach.size == spans.size
  decreases spans.size
  claim is_reach_of(spans, reach)

  furthest = spans.max_by(span => span.end) else return
  root = spans.size / 2
  reach[root] = furthest.end
  fill_reach(spans[..root], edit reach[..root])
  fill_reach(spans[root + 1..], edit reach[root + 1..])
}

spec fn is_reach_of(spans: [Span], reach: [Int]) -> Bool {
  if reach.size != spans.size { return false }
  if spans.size == 0 { return true }
  root = spans.size / 2
  (every span in spans { span.end <= reach[root] })
    and (any span in spans { span.end == reach[root] })
    and is_reach_of(spans[..root], reach[..root])
    and is_reach_of(spans[root + 1..], reach[root + 1..])
}

spec fn are_in_order(spans: [Span]) -> Bool {
  every j in 0..spans.size {
    every i in 0..j { spans[i].start <= spans[j].start }
  }
}

fn share_of(span: Span, wanted: Span) -> Share? {
  require span.start >= 0

  hits = span.overlap(wanted)
  if hits > 0 { Share { hits, total: span.size() } } else { none }
}

// A span that has no share adds nothing to the sum.
proof fn shares_add_up(spans: [Span], wanted: Span, common: Denominator) {
  require common.value > 0
  require every span in spans {
    0 <= span.start < span.end and common.value % (span.end - span.start) == 0
  }

  spec shares = spans.filter_map(span => share_of(span, wanted))
  claim common.suits(shares)
  claim common.sum_of(shares) == spans.sum(span => weight_in(span, wanted, common))

  if spans.size > 0 { shares_add_up(spans[..spans.size - 1], wanted, common) }
}

proof fn multiple_stays_divisible(n: Int, factor: Int, divisor: Int) {
  require n >= 0 and factor >= 0 and divisor > 0 and n % divisor == 0
  claim (n * factor) % divisor == 0
}
