import big { Nat }
import random
import random_windows {
  Chance, EventId, Index, NoSuchPosition, NothingToDraw, Part, Sampling, Source, Span,
}
import ./helpers { draws }
import ./model { Margin, Sketch, WindowSize }

fn example() -> Index {
  Index.new([Source { length: 8, unusable: [Span.at(6)], events: [Span.at(0), Span.at(2)] }], 3)
}

fn chances(sampling: Sampling) -> Text {
  index = example()
  List.filled_by(8, position => "{index.chance(sampling, 0, position)}").join(" ")
}

test "drawing by start neglects the edges, and padding corrects that" {
  expect chances(:by_start) == "1/4 1/2 3/4 3/4 1/2 1/4 0/1 0/1"
  expect chances(:by_position) == "3/11 3/11 3/11 3/11 3/11 3/11 0/1 3/11"
}

test "the chances around any event are the mean of those around each" {
  expect chances(:around_event(EventId { source: 0, event: 0 }))
    == "1/1 1/1 1/1 0/1 0/1 0/1 0/1 0/1"
  expect chances(:around_event(EventId { source: 0, event: 1 }))
    == "1/3 2/3 1/1 2/3 1/3 0/1 0/1 0/1"
  expect chances(:around_any_event) == "2/3 5/6 1/1 1/3 1/6 0/1 0/1 0/1"
}

// The event at k has k + 1 windows, and one of them covers position 0.
test "a chance stays exact when it outgrows an Int" {
  index = Index.new([Source { length: 1000, events: List.filled_by(100, k => Span.at(k)) }], 100)
  chance = index.chance(:around_any_event, 0, 0)
  expect "{chance.numerator}" == "14466636279520351160221518043104131447711"
  expect "{chance.denominator}" == "278881500918849908658135235741249214227200"
  expect chance.to_float() == 0.0518737751763962
}

test "a chance adds up a whole window's worth of events at an edge" {
  size = 48_000
  events = List.filled_by(size, k => Span.at(k))
  chance = Index.new([Source { length: 3600 * size, events }], size).chance(:around_any_event, 0, 0)
  expected = List.filled_by(size, k => 1.0 / F64(k + 1)).sum() / F64(size)
  expect (chance.to_float() / expected - 1.0).abs() <= 1e-9
}

test "events that have different numbers of windows add up, in each way that chooses among them" {
  events = [Span.at(0), Span.at(1), Span.at(2), Span.at(5)]
  index = Index.new([Source { length: 100, events, kinds: ["owl", "owl", "frog", "frog"] }], 10)
  expect "{index.chance(:around_any_event, 0, 0)}" == "1/2"
  expect "{index.chance(:around_kind("owl"), 0, 0)}" == "3/4"
  expect "{index.chance(:around_kind("frog"), 0, 0)}" == "1/4"
  expect "{index.chance(:around_any_event, 0, 15)}" == "0/1"

  mix = index.mix([
    Part { sampling: :around_kind("owl"), weight: 1 },
    Part { sampling: :around_kind("frog"), weight: 3 },
  ])

  expect "{mix.chance(0, 0)}" == "3/8"
}

test "a position that every window covers is certain, under 2,000 events of different lengths" {
  size = 1_000_000_000_000
  start = 4 * size
  events = List.filled_by(2000, k => Span { start, end: start + (k + 1) * 1_000_003 })
  index = Index.new([Source { length: 8 * size, events }], size)
  expect "{index.chance(:around_any_event, 0, start)}" == "1/1"

  mix = index.mix([
    Part { sampling: :around_any_event, weight: 1 },
    Part { sampling: :background, weight: 2 },
  ])

  expect "{mix.chance(0, start)}" == "1/3"
}

test "a position that doesn't exist is refused" {
  (source, position) = each((0, -1), (0, 8), (1, 0), (-1, 0), (0, Int.max_value()))
  expect example().chance(:by_start, source, position) fails NoSuchPosition { .. }
}

test "every position's chance is the model's" (
  sketches: List<Sketch>,
  size: WindowSize,
  margin: Margin,
) {
  pad_clips = each(false, true)
  sources = model.sources_for(sketches.first_items(3), size, pad_clips)
  index = Index.new(sources, size, margin, pad_clips)
  var samplings: List<Sampling> = [:by_start, :by_position, :around_any_event]
  for id in model.event_ids(sources) { samplings.push(:around_event(id)) }
  for kind in model.kinds { samplings.push(:around_kind(kind)) }

  for sampling in samplings {
    groups = model.outcomes(sources, size, sampling, margin, pad_clips)
    for number, source in sources {
      for position in 0..source.length {
        if groups.is_empty() {
          expect index.chance(sampling, number, position) fails NothingToDraw { .. }
        } else {
          (hits, total) = model.chance(groups, number, position)
          expect index.chance(sampling, number, position) == Chance.of(hits, total)
        }
      }
    }
  }
}

test "real draws cover each position as often as its chance says" {
  sampling: Sampling = each(:by_start, :by_position, :around_any_event)
  index = example()
  windows = draws(index, sampling, 10_000)
  for position in 0..8 {
    seen = F64(windows.count(window => window.covers(0, position))) / 10_000.0

    // The standard deviation is at most 0.005.
    expect (seen - index.chance(sampling, 0, position).to_float()).abs() < 0.02
  }
}

type CrowdSize = Int where 1 <= it <= 400

// Adds up each `(weight, chance)` over the product of all the denominators, and reduces just once.
fn weighted_mean(weighted: [(Int, Chance)]) -> (Nat, Nat) {
  var numerator = Nat.zero(), denominator = Nat.from_u64(1)
  for (weight, chance) in weighted {
    added = chance.numerator.mul(Nat.from_u64(u64(weight))).mul(denominator)
    numerator = numerator.mul(chance.denominator).add(added)
    denominator = denominator.mul(chance.denominator)
  }

  denominator = denominator.mul(Nat.from_u64(u64(weighted.sum(each => each.0))))
  factor = numerator.gcd(denominator)
  (quotient(numerator, factor), quotient(denominator, factor))
}

fn quotient(n: Nat, divisor: Nat) -> Nat { n.div_rem(divisor)?.quotient else panic("it's not 0") }

// Each event's number of windows is a product of a few numbers from a pool, so that events far
// apart in the sum share large factors and their powers. The fractions have thousands of digits.
test "a crowded chance is the mean of its events' chances, in lowest terms" (
  count: CrowdSize,
  seed: u64,
) {
  var rng = random.new(seed)
  pool = List.filled_by(rng.between(1, 2 * count), _ => rng.between(1, 1 << 19))
  events = List.filled_by(count, _ => {
    picks = List.filled_by(3, _ => pool[rng.below(pool.size)])
    Span.at(picks[0] * picks[1] * picks[2] - 1)
  })

  kinds: List<Text?> = List.filled_by(count, k => some(model.kinds[k % model.kinds.size]))
  index = Index.new([Source { length: 1 << 59, events, kinds }], 1 << 57)
  position = if rng.below(2) == 0 { 0 } else { events[0].start }
  ways = List.filled_by(count, event => Sampling.around_event(EventId { source: 0, event }))
  any_event = index.chance(:around_any_event, 0, position)
  expect (any_event.numerator, any_event.denominator)
    == weighted_mean(ways.map(way => (1, index.chance(way, 0, position))))

  parts = (
    index.kinds().map(found => Sampling.around_kind(found.kind))
      + [Sampling.around_any_event, :by_start]
      + ways.first_items(20)
  ).map(sampling => Part { sampling, weight: rng.between(1, 1 << 50) })
  mixed = index.mix(parts).chance(0, position)
  expect (mixed.numerator, mixed.denominator)
    == weighted_mean(parts.map(part => (part.weight, index.chance(part.sampling, 0, position))))
}
