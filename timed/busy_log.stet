// Asks for one chance under 192,000 events that each have a different number of windows. The log is
// a day long, its windows are an hour, and all the events are in its first hour.

import random_windows { Chance, Index, Part, Source, Span }
import /test/timing

const event_count = 192_000
const hour_of_nanoseconds = 3_600_000_000_000
const hour_of_samples = 172_800_000
const time_limit = 10s

// The events take these kinds in turn.
fn busy_log(hour: Int, kinds: [Text]) -> Index {
  source = Source {
    length: 24 * hour,
    events: List.filled_by(event_count, k => Span.at(k * hour / event_count)),
    kinds: List.filled_by(event_count, k => some(kinds[k % kinds.size])),
  }

  Index.new([source], hour)
}

fn in_time<E>(what: Str, ask: fn() -> Chance fails E) -> Chance {
  timing.timed(what, ask, time_limit)
}

// `about` is in millionths, rounded to ten digits.
fn check_value(chance: Chance, about: Str, digits: Int) {
  if (chance.to_float() * 1e6).to_fixed(9) != about { panic("a chance is wrong") }
  if chance.denominator.decimal().size != digits { panic("a denominator has the wrong size") }
}

fn check_mixes(any_event: Chance) {
  kinds = List.filled_by(400, k => "kind {k}")
  many = busy_log(hour_of_nanoseconds, kinds)
  even = many.mix(kinds.map(kind => Part { sampling: :around_kind(kind), weight: 1 }))
  if in_time("400 kinds", () => even.chance(0, 0)) != any_event { panic("400 kinds differ") }

  two = busy_log(hour_of_nanoseconds, ["owl", "frog"])
  balanced = two.mix([
    Part { sampling: :around_kind("owl"), weight: 1 },
    Part { sampling: :around_kind("frog"), weight: 1 },
    Part { sampling: :background, weight: 2 },
  ])

  // The numerator is odd, so halving doubles the denominator.
  half = in_time("owls, frogs and background", () => balanced.chance(0, 0))
  if half.numerator != any_event.numerator or half.denominator != any_event.denominator.shl(1) {
    panic("half background doesn't halve the chance")
  }

  more_frogs = two.mix([
    Part { sampling: :around_any_event, weight: 1 },
    Part { sampling: :around_kind("frog"), weight: 3 },
  ])

  check_value(
    in_time("any event and frogs", () => more_frogs.chance(0, 0)),
    "1.302087017",
    1_581_552,
  )
}

fn main() {
  owls = busy_log(hour_of_nanoseconds, ["owl"])
  any_event = in_time("any event", () => owls.chance(:around_any_event, 0, 0))
  check_value(any_event, "5.208336873", 1_581_555)
  if in_time("owls", () => owls.chance(:around_kind("owl"), 0, 0)) != any_event {
    panic("the only kind differs from any event")
  }

  sound = busy_log(hour_of_samples, ["owl"])
  check_value(
    in_time("in samples", () => sound.chance(:around_any_event, 0, 0)),
    "5.282063874",
    752_371,
  )
  check_mixes(any_event)
}
