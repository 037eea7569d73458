// Runs the package on a large archive, and logs how long each part takes.

import random
import random_windows { Chance, Index, Part, Sampling, Source, Span, Window }

const source_count = 100_000
const hour = 3600 * 48_000
const window_size = 48_000
const kind_count = 1000
const margin = 24_000

// Most are up to ten hours of sound, with 20 dropouts and 10 events. Every hundredth is too short.
fn archive() -> List<Source> {
  var rng = random.new(1)
  List.filled_by(source_count, number => {
    if number % 100 == 0 { return Source { length: window_size - 1 } }
    length = rng.between(hour, 10 * hour)
    unusable = List.filled_by(20, _ => random_span(edit rng, length, 100 * window_size))
    events = List.filled_by(10, _ => random_span(edit rng, length, 2 * window_size))
    kinds: List<Text?> = events.map(event => some("kind {event.start % kind_count}"))
    Source { length, unusable, events, kinds }
  })
}

fn random_span(edit rng: random.Rng, length: Int, longest: Int) -> Span {
  start = rng.below(length - longest)
  Span { start, end: start + rng.between(1, longest) }
}

fn is_safe(source: Source, window: Window) -> Bool {
  end = window.offset + window.size
  0 <= window.offset < end <= source.length
    and window.pad_before + window.size + window.pad_after == window_size
    and source.unusable.all(bad => bad.end <= window.offset or end <= bad.start)
}

fn check_draws(index: Index, name: Str, sampling: Sampling) {
  var rng = random.new(2), started = Clock.monotonic()
  windows = List.filled_by(1_000_000, _ => index.draw(sampling, edit rng))
  log_time("a million draws {name}", started)
  if not windows.all(window => is_safe(index.sources()[window.source], window)) {
    panic("a window is unsafe")
  }

  started = Clock.monotonic()
  for window in windows[..100_000] {
    chance = index.chance(sampling, window.source, window.offset)
    if chance.numerator.is_zero() { panic("a position was drawn that has no chance") }
  }

  log_time("100,000 chances {name}", started)
}

// Half of this mix is background, and the rest is shared evenly by this many kinds.
fn balanced(kinds: Int) -> List<Part> {
  List.filled_by(kinds, k => Part { sampling: :around_kind("kind {k}"), weight: 1 })
    + [Part { sampling: :background, weight: kinds }]
}

fn check_labels(index: Index) {
  mix = index.mix(balanced(kind_count))
  var rng = random.new(2)
  for _ in 0..200_000 {
    drawn = mix.draw(edit rng)
    window = drawn.window
    source = index.sources()[window.source]
    is_right = if window.event is some(event) {
      source.kinds[event] == "kind {drawn.part}"
    } else {
      drawn.part == kind_count
        and source.events.all(
          event => event.end + margin <= window.offset
            or window.offset + window_size <= event.start - margin
        )
    }

    if not is_right or not is_safe(source, window) { panic("a mix's window doesn't suit its part") }
  }
}

// However many kinds a mix has, a draw costs about as much as one around any event, and a chance
// about as much as one of those and one by start, which stands for the background.
fn check_mix_speed(index: Index) {
  var rng = random.new(2)
  windows = List.filled_by(1000, _ => index.draw(:around_any_event, edit rng))
  plain_draws = best_time(_ => { _ = index.draw(:around_any_event, edit rng) })
  plain_chances = best_time(k => {
    _ = index.chance(:around_any_event, windows[k].source, windows[k].offset)
    _ = index.chance(:by_start, windows[k].source, windows[k].offset)
  })

  Log.line("no mix, 1,000 draws: {plain_draws.micros()} us, chances: {plain_chances.micros()} us")
  for kinds in [2, 7, kind_count] {
    mix = index.mix(balanced(kinds))
    draws = best_time(_ => { _ = mix.draw(edit rng) })
    chances = best_time(k => { _ = mix.chance(windows[k].source, windows[k].offset) })
    Log.line("{kinds} kinds, 1,000 draws: {draws.micros()} us, chances: {chances.micros()} us")
    if draws > plain_draws * 10 or chances > plain_chances * 10 { panic("a mix is slow") }
  }
}

// A million events all cover one position, and a mix only pays for those of its own 20 kinds.
fn check_other_kinds() {
  var source = Source {
    length: hour,
    events: List.filled(20, Span.at(0)),
    kinds: List.filled_by(20, k => some("kind {k}")),
  }

  alone = time_mix_chances(source)
  source.events.grow_by(1_000_000, Span.at(0))
  source.kinds.grow_by(1_000_000, "rain")
  among = time_mix_chances(source)
  Log.line("1,000 mixed chances: {alone.micros()} us, and among other kinds {among.micros()} us")
  if among > alone * 10 { panic("other kinds' events slow a mix's chance") }
}

fn time_mix_chances(source: Source) -> Duration {
  index = Index.new([source], window_size)
  mix = index.mix(balanced(20))
  best_time(k => { _ = mix.chance(0, k) })
}

// A library of a million clips has one call in each, and a mix of all its kinds stays quick.
fn check_clips() {
  var rng = random.new(4)
  clips = List.filled_by(1_000_000, number => {
    length = rng.between(1, window_size - 1)
    Source { length, events: [Span.at(rng.below(length))], kinds: ["kind {number % kind_count}"] }
  })

  started = Clock.monotonic()
  index = Index.new(clips + [Source { length: hour }], window_size, pad_clips: true)
  log_time("indexing a million clips", started)
  if not index.unreachable_events().is_empty() { panic("a clip's event has no window") }

  check_draws(index, "around clips", :around_any_event)
  check_labels(index)
  check_mix_speed(index)
}

// This is the hardest sum, since each event has a different number of windows.
fn check_crowded_edge() {
  events = List.filled_by(window_size, position => Span.at(position))
  index = Index.new([Source { length: hour, events }], window_size)
  started = Clock.monotonic()
  chance = index.chance(:around_any_event, 0, 0)
  log_time("one chance under {window_size} events", started)

  expected = List.filled_by(window_size, k => 1.0 / F64(k + 1)).sum() / F64(window_size)
  if (chance.to_float() / expected - 1.0).abs() > 1e-9 { panic("the crowded chance is wrong") }
}

// A label over a whole recording, such as "rain", adds just one share to each chance.
fn check_long_event() {
  count = 1_000_000
  length = 2 * window_size * count
  var events = List.filled_by(count, k => Span.at(2 * window_size * k))
  without = time_chances(Source { length, events })
  events.push(Span { start: 0, end: length })
  under = time_chances(Source { length, events })

  Log.line("1,000 chances: {without.micros()} us, and under a long event {under.micros()} us")
  if under > without * 10 { panic("a long event slows the chances under it") }
}

// These events lie between two of the positions that are asked about, so they add no shares,
// whether they're apart, overlapping, nested or at random.
fn check_far_events() {
  count = 1_000_000
  gap = 10 * window_size * count
  whole = Span { start: 0, end: 1000 * gap }
  alone = time_chances(Source { length: whole.end, events: [whole] })

  var rng = random.new(3)
  first = 500 * gap + 2 * window_size
  for shape in 0..4 {
    events = List.filled_by(count, k => {
      (start, size) = match shape {
        0 => (2 * window_size * k, 1)
        1 => (k, gap / 2)
        2 => (k, gap / 2 - 2 * k)
        else => (rng.below(gap / 4), rng.between(1, gap / 4))
      }

      Span { start: first + start, end: first + start + size }
    })

    among = time_chances(Source { length: whole.end, events: events + [whole] })
    Log.line("1,000 chances: {alone.micros()} us, and among far events {among.micros()} us")
    if among > alone * 10 { panic("far events slow a chance") }
  }
}

fn time_chances(source: Source) -> Duration {
  index = Index.new([source], window_size)
  best_time(k => {
    chance = index.chance(:around_any_event, 0, source.length / 1000 * k)
    if chance.numerator.is_zero() { panic("an event has no chance") }
  })
}

// Times 1,000 steps. It takes the best of several runs, so that a busy machine doesn't count.
fn best_time<E>(step: fn(Int) fails E) -> Duration {
  var best = 24h
  for _ in 0..9 {
    started = Clock.monotonic()
    for k in 0..1000 { step(k) }
    best = min(best, Clock.monotonic() - started)
  }

  best
}

fn log_time(what: Str, started: MonotonicTime) {
  Log.line("{what}: {(Clock.monotonic() - started).ms()} ms")
}

fn main() {
  sources = archive()
  var started = Clock.monotonic()
  index = Index.new(sources, window_size, margin)
  log_time("indexing", started)

  started = Clock.monotonic()
  if index.short_sources().size != source_count / 100 { panic("the short sources are miscounted") }
  if index.unreachable_events().is_empty() { panic("some events should be in dropouts") }
  if index.kinds().size != kind_count { panic("the kinds are miscounted") }
  if not index.sources_without_background().is_empty() { panic("every long source has background") }
  log_time("the reports", started)

  check_draws(index, "by start", :by_start)
  check_draws(index, "by position", :by_position)
  check_draws(index, "around events", :around_any_event)
  check_draws(index, "around a kind", :around_kind("kind 7"))
  check_draws(index, "of background", :background)
  check_labels(index)
  check_mix_speed(index)
  check_other_kinds()
  check_clips()
  check_crowded_edge()
  check_long_event()
  check_far_events()
}
