// The tickets of each event's windows, arranged so that those near a position are quick to find.

import ./chance {
  Chance, Denominator, Share, Term, add_up_to, common_denominator, terms_of, weighted_mean,
}
import ./source { EventId, Span }

// An event, and the tickets of its windows.
pub data EventSpan { id: EventId, span: Span }

// The events are sorted by their spans' starts, and read as a balanced tree: the middle one is the
// root, and each side is a subtree. reach[i] is the furthest end in the subtree whose root is
// events[i].
pub type EventSpans {
  pub readonly given: ProofOnly<List<EventSpan>>,  // These are the events in their own order.
  events: List<EventSpan>,
  reach: List<Int>,
}
  claim is_permutation(@events, @given)
  claim @reach.size == @events.size
  claim every event in @events { 0 <= event.span.start < event.span.end }
  claim are_sorted_by_start(@events)
  claim is_reach_of(@events, @reach)

pub fn EventSpans.of(take events: List<EventSpan>) -> EventSpans {
  proved require every event in events { 0 <= event.span.start < event.span.end }
  claim result.given == old events

  spec given = events
  events.sort_by_int(event => event.span.start)

  var reach = List.filled(events.size, 0)
  fill_reach(events, edit reach)
  EventSpans { given: proof_only(given), events, reach }
}

// Returns the chance of a ticket in `wanted`, if an event is chosen evenly, and then one of its
// tickets. `Index.chance` could make these two calls itself, but without the claim here its proof
// takes a long search.
pub fn EventSpans.chance_of(self, wanted: Span) -> Chance {
  proved require @given.size > 0
  claim result.equals(@hits(wanted), @outcomes())

  weighted_mean(@terms(wanted, weight: 1), total_weight: 1)
}

// Returns terms that add up to `weight` times that chance.
pub fn EventSpans.terms(self, wanted: Span, weight: Int) -> List<Term> {
  proved require @given.size > 0 and weight >= 0
  claim add_up_to(result, weight * @hits(wanted), @outcomes())

  shares = @shares_in(wanted)
  spec common = @denominator()
  proof shares_add_up(@events, wanted, common)

  // Sorting the events didn't change their sum.
  proof permutation_sum(@events, @given, event => weight_in(event.span, wanted, common))
  terms_of(shares, @events.size, weight)
}

// The mean, over all the spans, of the share of each that's in `wanted`, is `hits` in `outcomes`.
pub spec fn EventSpans.hits(self, wanted: Span) -> Int {
  claim result == 0 or any event in @given { overlaps(event.span, wanted) }

  @given.sum(event => weight_in(event.span, wanted, @denominator()))
}

pub spec fn EventSpans.outcomes(self) -> Int { @denominator().value * @given.size }

// The share of a span that's in `wanted`, as a numerator over the common denominator.
pub spec fn weight_in(span: Span, wanted: Span, common: Denominator) -> Int {
  common.numerator_of(span.count_in(wanted), span.end - span.start)
}

// Every event's share is over the size of its span, which divides this.
spec fn EventSpans.denominator(self) -> Denominator {
  common_denominator(@given, event => event.span.end - event.span.start)
}

// For each span that overlaps `wanted`, returns how much of it does.
fn EventSpans.shares_in(self, wanted: Span) -> List<Share> {
  @overlapping(wanted).map(event => share_of(event.span, wanted))
}

// Returns the events that have a ticket in `wanted`. It may stop once it has more than `limit`.
pub fn EventSpans.overlapping(self, wanted: Span, limit: Int = Int.max_value()) -> List<EventSpan> {
  // The search skips only spans that don't overlap it.
  claim if result.size <= limit {
    result == @events.filter(event => overlaps(event.span, wanted))
      and every event in @given { result.has(event) == overlaps(event.span, wanted) }
  }

  // An empty span overlaps nothing, however many others lie across it.
  var found = List<EventSpan>()
  if wanted.start < wanted.end { add_overlapping(@events, @reach, wanted, limit, edit found) }
  found
}

// Adds those of one subtree, in order.
fn add_overlapping(
  events: [EventSpan],
  reach: [Int],
  wanted: Span,
  limit: Int,
  edit found: List<EventSpan>,
) {
  proved require reach.size == events.size
    and is_reach_of(events, reach)
    and are_sorted_by_start(events)
  decreases events.size
  claim found.size >= (old found).size
  claim found.size > limit
    or found == old found + events.filter(event => overlaps(event.span, wanted))

  root = events.size / 2
  if events.is_empty() or reach[root] <= wanted.start or found.size > limit { return }

  // So filtering the subtree is filtering each of these three in turn.
  prove events == events[..root] + [events[root]] + events[root + 1..]
  add_overlapping(events[..root], reach[..root], wanted, limit, edit found)
  if events[root].span.start >= wanted.end { return }
  if overlaps(events[root].span, wanted) { found.push(events[root]) }
  add_overlapping(events[root + 1..], reach[root + 1..], wanted, limit, edit found)
}

fn fill_reach(events: [EventSpan], edit reach: [Int]) {
  proved require reach.size == events.size
  decreases events.size
  claim is_reach_of(events, reach)

  furthest = events.max_by(event => event.span.end) else return
  root = events.size / 2
  reach[root] = furthest.span.end
  fill_reach(events[..root], edit reach[..root])
  fill_reach(events[root + 1..], edit reach[root + 1..])
}

spec fn is_reach_of(events: [EventSpan], reach: [Int]) -> Bool {
  if reach.size != events.size { return false }
  if events.size == 0 { return true }
  root = events.size / 2
  (every event in events { event.span.end <= reach[root] })
    and (any event in events { event.span.end == reach[root] })
    and is_reach_of(events[..root], reach[..root])
    and is_reach_of(events[root + 1..], reach[root + 1..])
}

spec fn are_sorted_by_start(events: [EventSpan]) -> Bool {
  every j in 0..events.size {
    every i in 0..j { events[i].span.start <= events[j].span.start }
  }
}

pub fn overlaps(span: Span, wanted: Span) -> Bool {
  max(span.start, wanted.start) < min(span.end, wanted.end)
}

fn share_of(span: Span, wanted: Span) -> Share {
  require 0 <= span.start < span.end

  Share { hits: span.overlap(wanted), total: span.size() }
}

// A span that has no share adds nothing to the sum.
proof fn shares_add_up(events: [EventSpan], wanted: Span, common: Denominator) {
  require common.value > 0
  require every event in events {
    0 <= event.span.start < event.span.end
      and common.value % (event.span.end - event.span.start) == 0
  }

  spec shares =
    events.filter(event => overlaps(event.span, wanted)).map(event => share_of(event.span, wanted))
  claim common.suits(shares)
  claim common.sum_of(shares) == events.sum(event => weight_in(event.span, wanted, common))

  if events.size > 0 { shares_add_up(events[..events.size - 1], wanted, common) }
}
