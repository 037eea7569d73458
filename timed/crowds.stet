// However events crowd around a position, its chance takes seconds, in every way that adds them up.
// This draws logs in which nearly every event has a different number of windows.

import random { Rng }
import random_windows { Chance, EventId, Index, Part, Sampling, Source, Span }
import /test/timing { timed }

// For this many events, work that's nearly linear takes about a quarter of the limit. One `Nat.gcd`
// of the whole fraction takes about twice the limit.
const event_count = 96_000
const time_limit = 5s

type Crowd = at_the_end | after_a_dropout | of_many_lengths | longer_than_a_window
type Question = any_event | one_kind | every_kind | overlapping_ways | each_event

// Returns a source, and a position that some of each event's windows cover.
fn crowded_source(crowd: Crowd, size: Int, edit rng: Rng) -> (Source, Int) {
  length = 8 * size
  middle = 4 * size
  events = List.filled_by(event_count, _ => match crowd {
    :at_the_end => Span.at(length - 1 - rng.below(size))
    :after_a_dropout => Span.at(middle + rng.below(size))
    :of_many_lengths => Span { start: middle + 1, end: middle + 1 + rng.between(1, size - 1) }
    :longer_than_a_window => Span { start: middle - rng.below(size), end: middle + 2 * size }
  })

  unusable: List<Span> = if crowd is :after_a_dropout { [Span.at(middle - 1)] } else { [] }
  (Source { length, unusable, events }, if crowd is :at_the_end { length - 1 } else { middle })
}

fn ways_for(question: Question, kinds: [Text]) -> List<Sampling> {
  by_kind = kinds.map(kind => Sampling.around_kind(kind))
  match question {
    :any_event => [:around_any_event]
    :one_kind | :every_kind => by_kind
    :overlapping_ways => by_kind + [Sampling.around_any_event, :by_start, :by_position]
    :each_event => List.filled_by(event_count, event => :around_event(EventId { source: 0, event }))
  }
}

fn check(crowd: Crowd, question: Question, edit rng: Rng) {
  size = rng.between(1 << 36, 1 << 42)
  (source, position) = crowded_source(crowd, size, edit rng)
  kind_count = if question is :one_kind { 1 } else { rng.between(2, 4 << rng.below(12)) }
  kinds = List.filled_by(kind_count, k => "kind {k}")
  labels: List<Text?> = List.filled_by(event_count, k => some(kinds[k % kind_count]))
  index = Index.new([Source { ..source, kinds: labels }], size)
  parts = ways_for(question, kinds).map(sampling => Part { sampling, weight: rng.between(1, 1000) })
  mix = index.mix(parts)

  chance: Chance = timed(
    "{crowd}, {question}, {parts.size} parts, windows of {size}",
    () => if parts is [only] {
      index.chance(only.sampling, 0, position)
    } else {
      mix.chance(0, position)
    },
    time_limit,
  )

  if chance.denominator.bit_length() < 16 * event_count {
    panic("the sum is too easy to be a test")
  }
}

fn main() {
  var rng = random.new(1)
  for crowd in Crowd.all {
    for question in Question.all { check(crowd, question, edit rng) }
  }
}
