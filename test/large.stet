// Runs the package on a large archive, and logs how long each part takes.

import random
import random_windows { Chance, Index, Part, Sampling, Source, Span, Window }
import ./timing { best_time, check_not_slowed, timed }

const source_count = 100_000
const hour = 3600 * 48_000
const window_size = 48_000
const kind_count = 1000
const margin = 24_000

// Most are up to ten hours of sound, with 20 dropouts and 10 events. Every hundredth is too short.
fn archive() -> List<Source> {
  var rng = random.new(1)
  List.filled_by(source_count, number => {
    if number % 100 == 0 { return Source { length: window_size - 1 } }
    length = rng.between(hour, 10 * hour)
    unusable = List.filled_by(20, _ => random_span(edit rng, length, 100 * window_size))
    events = List.filled_by(10, _ => random_span(edit rng, length, 2 * window_size))
    kinds: List<Text?> = events.map(event => some("kind {event.start % kind_count}"))
    Source { length, unusable, events, kinds }
  })
}

fn random_span(edit rng: random.Rng, length: Int, longest: Int) -> Span {
  start = rng.below(length - longest)
  Span { start, end: start + rng.between(1, longest) }
}

fn is_safe(source: Source, window: Window) -> Bool {
  end = window.offset + window.size
  0 <= window.offset < end <= source.length
    and window.pad_before + window.size + window.pad_after == window_size
    and source.unusable.all(bad => bad.end <= window.offset or end <= bad.start)
}

fn check_reports(index: Index) {
  if index.short_sources().size != source_count / 100 { panic("the short sources are miscounted") }
  if index.unreachable_events().is_empty() { panic("some events should be in dropouts") }
  if index.kinds().size != kind_count { panic("the kinds are miscounted") }
  if not index.sources_without_background().is_empty() { panic("every long source has background") }
}

fn check_draws(index: Index, name: Str, sampling: Sampling) {
  var rng = random.new(2)
  windows = timed(
    "a million draws {name}",
    () => List.filled_by(1_000_000, _ => index.draw(sampling, edit rng)),
  )

  if not windows.all(window => is_safe(index.sources()[window.source], window)) {
    panic("a window is unsafe")
  }

  timed("100,000 chances {name}", () => {
    for window in windows[..100_000] {
      chance = index.chance(sampling, window.source, window.offset)
      if chance.numerator.is_zero() { panic("a position was drawn that has no chance") }
    }
  })
}

// Half of this mix is background, and the rest is shared evenly by this many kinds.
fn balanced(kinds: Int) -> List<Part> {
  List.filled_by(kinds, k => Part { sampling: :around_kind("kind {k}"), weight: 1 })
    + [Part { sampling: :background, weight: kinds }]
}

fn check_labels(index: Index) {
  mix = index.mix(balanced(kind_count))
  var rng = random.new(2)
  for _ in 0..200_000 {
    drawn = mix.draw(edit rng)
    window = drawn.window
    source = index.sources()[window.source]
    is_right = if window.event is some(event) {
      source.kinds[event] == "kind {drawn.part}"
    } else {
      drawn.part == kind_count
        and source.events.all(
          event => event.end + margin <= window.offset
            or window.offset + window_size <= event.start - margin
        )
    }

    if not is_right or not is_safe(source, window) { panic("a mix's window doesn't suit its part") }
  }
}

// However many kinds a mix has, a draw costs about as much as one around any event, and a chance
// about as much as one of those and one by start, which stands for the background.
fn check_mix_speed(index: Index) {
  var rng = random.new(2)
  windows = List.filled_by(1000, _ => index.draw(:around_any_event, edit rng))
  plain_draws = best_time("a plain draw", _ => { _ = index.draw(:around_any_event, edit rng) })
  plain_chances = best_time("two plain chances", k => {
    _ = index.chance(:around_any_event, windows[k].source, windows[k].offset)
    _ = index.chance(:by_start, windows[k].source, windows[k].offset)
  })

  for kinds in [2, 7, kind_count] {
    mix = index.mix(balanced(kinds))
    draws = best_time("a draw of {kinds} kinds", _ => { _ = mix.draw(edit rng) })
    check_not_slowed(draws, plain_draws)

    chances = best_time("a chance of {kinds} kinds", k => {
      _ = mix.chance(windows[k].source, windows[k].offset)
    })

    check_not_slowed(chances, plain_chances)
  }
}

// A million events all cover one position, and a mix only pays for those of its own 20 kinds.
fn check_other_kinds() {
  var source = Source {
    length: hour,
    events: List.filled(20, Span.at(0)),
    kinds: List.filled_by(20, k => some("kind {k}")),
  }

  alone = time_mix_chances("a mix's chance", source)
  source.events.grow_by(1_000_000, Span.at(0))
  source.kinds.grow_by(1_000_000, "rain")
  check_not_slowed(time_mix_chances("the same among other kinds", source), alone)
}

fn time_mix_chances(what: Str, source: Source) -> Duration {
  index = Index.new([source], window_size)
  mix = index.mix(balanced(20))
  best_time(what, k => { _ = mix.chance(0, k) })
}

// A library of a million clips has one call in each, and a mix of all its kinds stays quick.
fn check_clips() {
  var rng = random.new(4)
  clips = List.filled_by(1_000_000, number => {
    length = rng.between(1, window_size - 1)
    Source { length, events: [Span.at(rng.below(length))], kinds: ["kind {number % kind_count}"] }
  })

  index = timed(
    "indexing a million clips",
    () => Index.new(clips + [Source { length: hour }], window_size, pad_clips: true),
  )

  if not index.unreachable_events().is_empty() { panic("a clip's event has no window") }

  check_draws(index, "around clips", :around_any_event)
  check_labels(index)
  check_mix_speed(index)
}

// This is the hardest sum, since each event has a different number of windows.
fn check_crowded_edge() {
  events = List.filled_by(window_size, position => Span.at(position))
  index = Index.new([Source { length: hour, events }], window_size)
  chance =
    timed("one chance under {window_size} events", () => index.chance(:around_any_event, 0, 0))

  expected = List.filled_by(window_size, k => 1.0 / F64(k + 1)).sum() / F64(window_size)
  if (chance.to_float() / expected - 1.0).abs() > 1e-9 { panic("the crowded chance is wrong") }
}

// A label over a whole recording, such as "rain", adds just one share to each chance.
fn check_long_event() {
  count = 1_000_000
  length = 2 * window_size * count
  var events = List.filled_by(count, k => Span.at(2 * window_size * k))
  without = time_chances("a chance among a million events", Source { length, events })
  events.push(Span { start: 0, end: length })
  check_not_slowed(time_chances("the same under a long event", Source { length, events }), without)
}

// These events lie between two of the positions that are asked about, so they add no shares,
// whether they're apart, overlapping, nested or at random.
fn check_far_events() {
  count = 1_000_000
  gap = 10 * window_size * count
  whole = Span { start: 0, end: 1000 * gap }
  alone = time_chances("a chance under one event", Source { length: whole.end, events: [whole] })

  var rng = random.new(3)
  first = 500 * gap + 2 * window_size
  for shape in 0..4 {
    events = List.filled_by(count, k => {
      (start, size) = match shape {
        0 => (2 * window_size * k, 1)
        1 => (k, gap / 2)
        2 => (k, gap / 2 - 2 * k)
        else => (rng.below(gap / 4), rng.between(1, gap / 4))
      }

      Span { start: first + start, end: first + start + size }
    })

    source = Source { length: whole.end, events: events + [whole] }
    check_not_slowed(time_chances("the same among far events", source), alone)
  }
}

fn time_chances(what: Str, source: Source) -> Duration {
  index = Index.new([source], window_size)
  best_time(what, k => {
    chance = index.chance(:around_any_event, 0, source.length / 1000 * k)
    if chance.numerator.is_zero() { panic("an event has no chance") }
  })
}

fn main() {
  sources = archive()
  index = timed("indexing", () => Index.new(sources, window_size, margin))
  timed("the reports", () => check_reports(index))
  check_draws(index, "by start", :by_start)
  check_draws(index, "by position", :by_position)
  check_draws(index, "around events", :around_any_event)
  check_draws(index, "around a kind", :around_kind("kind 7"))
  check_draws(index, "of background", :background)
  check_labels(index)
  check_mix_speed(index)
  check_other_kinds()
  check_clips()
  check_crowded_edge()
  check_long_event()
  check_far_events()
}
