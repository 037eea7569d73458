// Indexes an archive of 100,000 recordings, and then a library of a million clips. It checks their
// reports, draws and mixes, logs how long each takes, and checks that a mix isn't slowed by having
// a thousand kinds.

import random
import random_windows { Index, Sampling, Source, Span, Window }
import ./sound { balanced, hour, window_size }
import ./timing { best_time, check_not_slowed, timed }

const source_count = 100_000
const kind_count = 1000
const margin = 24_000

// Most are up to ten hours of sound, with 20 dropouts and 10 events. Every hundredth is too short.
fn archive() -> List<Source> {
  var rng = random.new(1)
  List.filled_by(source_count, number => {
    if number % 100 == 0 { return Source { length: window_size - 1 } }
    length = rng.between(hour, 10 * hour)
    unusable = List.filled_by(20, _ => random_span(edit rng, length, 100 * window_size))
    events = List.filled_by(10, _ => random_span(edit rng, length, 2 * window_size))
    kinds: List<Text?> = events.map(event => some("kind {event.start % kind_count}"))
    Source { length, unusable, events, kinds }
  })
}

fn random_span(edit rng: random.Rng, length: Int, longest: Int) -> Span {
  start = rng.below(length - longest)
  Span { start, end: start + rng.between(1, longest) }
}

fn is_safe(source: Source, window: Window) -> Bool {
  end = window.offset + window.size
  0 <= window.offset < end <= source.length
    and window.pad_before + window.size + window.pad_after == window_size
    and source.unusable.all(bad => bad.end <= window.offset or end <= bad.start)
}

fn check_reports(index: Index) {
  if index.short_sources().size != source_count / 100 { panic("the short sources are miscounted") }
  if index.unreachable_events().is_empty() { panic("some events should be in dropouts") }
  if index.kinds().size != kind_count { panic("the kinds are miscounted") }
  if not index.sources_without_background().is_empty() { panic("every long source has background") }
}

fn check_draws(index: Index, name: Str, sampling: Sampling) {
  var rng = random.new(2)
  windows = timed(
    "a million draws {name}",
    () => List.filled_by(1_000_000, _ => index.draw(sampling, edit rng)),
  )

  if not windows.all(window => is_safe(index.sources()[window.source], window)) {
    panic("a window is unsafe")
  }

  timed("100,000 chances {name}", () => {
    for window in windows[..100_000] {
      chance = index.chance(sampling, window.source, window.offset)
      if chance.numerator.is_zero() { panic("a position was drawn that has no chance") }
    }
  })
}

fn check_labels(index: Index) {
  mix = index.mix(balanced(kind_count))
  var rng = random.new(2)
  for _ in 0..200_000 {
    drawn = mix.draw(edit rng)
    window = drawn.window
    source = index.sources()[window.source]
    is_right = if window.event is some(event) {
      source.kinds[event] == "kind {drawn.part}"
    } else {
      drawn.part == kind_count
        and source.events.all(
          event => event.end + margin <= window.offset
            or window.offset + window_size <= event.start - margin
        )
    }

    if not is_right or not is_safe(source, window) { panic("a mix's window doesn't suit its part") }
  }
}

// However many kinds a mix has, a draw costs about as much as one around any event, and a chance
// about as much as one of those and one by start, which stands for the background.
fn check_mix_speed(index: Index) {
  var rng = random.new(2)
  windows = List.filled_by(1000, _ => index.draw(:around_any_event, edit rng))
  plain_draws = best_time("a plain draw", _ => { _ = index.draw(:around_any_event, edit rng) })
  plain_chances = best_time("two plain chances", k => {
    _ = index.chance(:around_any_event, windows[k].source, windows[k].offset)
    _ = index.chance(:by_start, windows[k].source, windows[k].offset)
  })

  for kinds in [2, 7, kind_count] {
    mix = index.mix(balanced(kinds))
    draws = best_time("a draw of {kinds} kinds", _ => { _ = mix.draw(edit rng) })
    check_not_slowed(draws, plain_draws)

    chances = best_time("a chance of {kinds} kinds", k => {
      _ = mix.chance(windows[k].source, windows[k].offset)
    })

    check_not_slowed(chances, plain_chances)
  }
}

// A library of a million clips has one call in each, and a mix of all its kinds stays quick.
fn check_clips() {
  var rng = random.new(4)
  clips = List.filled_by(1_000_000, number => {
    length = rng.between(1, window_size - 1)
    Source { length, events: [Span.at(rng.below(length))], kinds: ["kind {number % kind_count}"] }
  })

  index = timed(
    "indexing a million clips",
    () => Index.new(clips + [Source { length: hour }], window_size, pad_clips: true),
  )

  if not index.unreachable_events().is_empty() { panic("a clip's event has no window") }

  check_draws(index, "around clips", :around_any_event)
  check_labels(index)
  check_mix_speed(index)
}

fn main() {
  sources = archive()
  index = timed("indexing", () => Index.new(sources, window_size, margin))
  timed("the reports", () => check_reports(index))
  check_draws(index, "by start", :by_start)
  check_draws(index, "by position", :by_position)
  check_draws(index, "around events", :around_any_event)
  check_draws(index, "around a kind", :around_kind("kind 7"))
  check_draws(index, "of background", :background)
  check_labels(index)
  check_mix_speed(index)
  check_clips()
}
