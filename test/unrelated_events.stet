// Checks that a chance isn't slowed by a million events that add nothing to it, because they're of
// other kinds or can't cover its position.

import random
import random_windows { Index, Source, Span }
import ./sound { balanced, hour, window_size }
import ./timing { best_time, check_not_slowed }

// A million events all cover one position, and a mix only pays for those of its own 20 kinds.
fn check_other_kinds() {
  var source = Source {
    length: hour,
    events: List.filled(20, Span.at(0)),
    kinds: List.filled_by(20, k => some("kind {k}")),
  }

  alone = time_mix_chances("a mix's chance", source)
  source.events.grow_by(1_000_000, Span.at(0))
  source.kinds.grow_by(1_000_000, "rain")
  check_not_slowed(time_mix_chances("the same among other kinds", source), alone)
}

fn time_mix_chances(what: Str, source: Source) -> Duration {
  index = Index.new([source], window_size)
  mix = index.mix(balanced(20))
  best_time(what, k => { _ = mix.chance(0, k) })
}

// A label over a whole recording, such as "rain", adds just one share to each chance.
fn check_long_event() {
  count = 1_000_000
  length = 2 * window_size * count
  var events = List.filled_by(count, k => Span.at(2 * window_size * k))
  without = time_chances("a chance among a million events", Source { length, events })
  events.push(Span { start: 0, end: length })
  check_not_slowed(time_chances("the same under a long event", Source { length, events }), without)
}

// These events lie between two of the positions that are asked about, so they add no shares,
// whether they're apart, overlapping, nested or at random.
fn check_far_events() {
  count = 1_000_000
  gap = 10 * window_size * count
  whole = Span { start: 0, end: 1000 * gap }
  alone = time_chances("a chance under one event", Source { length: whole.end, events: [whole] })

  var rng = random.new(3)
  first = 500 * gap + 2 * window_size
  for shape in 0..4 {
    events = List.filled_by(count, k => {
      (start, size) = match shape {
        0 => (2 * window_size * k, 1)
        1 => (k, gap / 2)
        2 => (k, gap / 2 - 2 * k)
        else => (rng.below(gap / 4), rng.between(1, gap / 4))
      }

      Span { start: first + start, end: first + start + size }
    })

    source = Source { length: whole.end, events: events + [whole] }
    check_not_slowed(time_chances("the same among far events", source), alone)
  }
}

fn time_chances(what: Str, source: Source) -> Duration {
  index = Index.new([source], window_size)
  best_time(what, k => {
    chance = index.chance(:around_any_event, 0, source.length / 1000 * k)
    if chance.numerator.is_zero() { panic("an event has no chance") }
  })
}

fn main() {
  check_other_kinds()
  check_long_event()
  check_far_events()
}
