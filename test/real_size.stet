// Compares the package with a plain model at real window sizes, for every window and position, and
// real draws with their chances.

import big { Nat }
import random
import random_windows { Chance, Index, Part, Sampling, Source, Span, Window }
import ./sweep

const draw_count = 1_000_000

fn span(start: Int, end: Int) -> Span { Span { start, end } }

// These are only a few windows long, so that most positions are near an edge.
fn awkward_sources(size: Int) -> List<Source> {
  half = size / 2
  [
    Source {
      length: 6 * size,
      unusable: [span(5 * size, 5 * size + half), span(3 * size, 3 * size + 9), Span.at(3 * size)],
      events: [
        Span.at(size + half),
        span(size, 4 * size + half),  // It's longer than a window, and has a dropout.
        Span.at(3 * size + 4),        // It's inside that dropout.
        span(size / 4, half),         // It's near the start.
        span(size / 4, half),
        Span.at(6 * size - 1),  // It's in a stretch that's too short.
      ],
      kinds: ["owl", "rain", "owl", "owl", none, "bat"],
    },
    Source { length: size - 1 },
    Source { length: 0 },
    Source { length: size, events: [span(0, size)] },
    Source { length: size + half + 1, events: [span(half, size + 7)], kinds: ["owl"] },

    // It has background on both sides of an event, whose margin runs on across a dropout.
    Source {
      length: 3 * size,
      unusable: [Span.at(size + half + 5)],
      events: [Span.at(size + half)],
    },
  ]
}

// These have clips from one position to nearly a window, between sources that have legal starts.
fn clip_sources(size: Int) -> List<Source> {
  half = size / 2
  [
    Source { length: 1, events: [Span.at(0)], kinds: ["owl"] },
    Source { length: size + half, events: [Span.at(half)], kinds: ["owl"] },
    Source { length: half, events: [span(0, half), Span.at(9)], kinds: ["bat", "owl"] },
    Source { length: half, unusable: [Span.at(half - 1)], events: [Span.at(0)], kinds: ["owl"] },
    Source { length: size - 1, events: [Span.at(half)] },
    Source { length: size + 9 },
  ]
}

// The windows that the package numbers are the model's, in the same order.
fn check_windows(index: Index, sampling: Sampling, groups: [List<Window>]) {
  numbered = match sampling {
    :by_start => List.filled_by(index.start_count(), n => index.nth_start(n))
    :by_position => List.filled_by(index.padded_count(), n => index.nth_padded(n))
    :around_event(id) => {
      // A padded clip's windows have no public numbers, so only `check_evenness` sees them.
      if index.pad_clips and index.sources()[id.source].length < index.window_size { return }
      starts = index.starts_around(id)
      List.filled_by(starts.size(), n => Window {
        ..index.nth_start(starts.start + n),
        event: id.event,
      })
    }
    :background => List.filled_by(index.background_count(), n => index.nth_background(n))
    :around_any_event | :around_kind(_) => return
  }

  if numbered != groups.flat_map(group => group) {
    stop("{sampling}: the windows aren't the model's")
  }
}

fn check_chances(index: Index, sampling: Sampling, groups: [List<Window>]) {
  for number, source in index.sources() {
    hits = groups.map(group => sweep.coverage(group, number, source.length))
    for position in 0..source.length {
      // This adds up each group's share as it's done at school, and never reduces the sum.
      var numerator = nat(0), denominator = nat(1)
      for at, group in groups {
        numerator = numerator.mul(nat(group.size)).add(denominator.mul(nat(hits[at][position])))
        denominator = denominator.mul(nat(group.size))
      }

      denominator = denominator.mul(nat(groups.size))
      chance = index.chance(sampling, number, position)
      if chance.numerator.mul(denominator) != numerator.mul(chance.denominator) {
        stop("{sampling}: {number}/{position} has chance {chance}, not {numerator}/{denominator}")
      }
    }
  }
}

// Each position is covered about as often as the package says.
fn check_coverage<E>(
  what: Str,
  sources: [Source],
  draws: [Window],
  chance_of: fn(Int, Int) -> Chance fails E,
) {
  for number, source in sources {
    for position, seen in sweep.coverage(draws, number, source.length) {
      chance = chance_of(number, position).to_float()
      if not is_plausible(seen, chance) {
        stop("{what}: {number}/{position} was covered {seen} times, with chance {chance}")
      }
    }
  }
}

// The same for a mix of every way. Its weights add up to three quarters of 2^63, where a choice
// that took a remainder would be far from even.
fn check_mix(index: Index, edit rng: random.Rng) {
  ways = sweep.samplings(index.sources()).filter(way => not index.is_empty(way))
  units = ways.size * (ways.size + 1) / 2
  mix = index.mix(List.filled_by(ways.size, at => Part {
    sampling: ways[at],
    weight: (3 << 61) / units * (at + 1),
  }))

  draws = List.filled_by(draw_count, _ => mix.draw(edit rng))
  for at in 0..ways.size {
    if not is_plausible(draws.count(drawn => drawn.part == at), F64(at + 1) / F64(units)) {
      stop("mix: part {at} isn't drawn by its weight")
    }
  }

  windows = draws.map(drawn => drawn.window)
  check_coverage(
    "mix",
    index.sources(),
    windows,
    (source, position) => mix.chance(source, position),
  )
}

// By Bernstein's inequality, fewer than one fair count in 10^10 is further than this from its mean.
fn is_plausible(seen: Int, chance: F64) -> Bool {
  mean = chance * F64(draw_count)
  variance = mean * (1.0 - chance)
  limit = if variance == 0.0 { 0.0 } else { 7.0 * variance.sqrt() + 16.0 }
  (F64(seen) - mean).abs() <= limit
}

// Only the model's windows are drawn, each about as often as it should be. Coverage wouldn't show
// that every other offset is skipped, so this is Pearson's chi-squared test over single windows.
fn check_evenness(sampling: Sampling, groups: [List<Window>], draws: [Window]) {
  var counts = Map<Window, Int>()
  for window in draws { counts.increment(window) }

  var statistic = 0.0, matched = 0
  for group in groups {
    mean = F64(draw_count) / F64(groups.size * group.size)
    for window in group {
      seen = counts.get(window) else 0
      matched += seen
      statistic += (F64(seen) - mean).powi(2) / mean
    }
  }

  if matched != draw_count {
    stop("{sampling}: a window was drawn that isn't the model's")
  }

  // The statistic's standard deviation is about the square root of twice its degrees of freedom.
  freedom = F64(groups.sum(group => group.size) - 1)
  if (statistic - freedom).abs() > 5.0 * (2.0 * freedom).sqrt() {
    stop("{sampling}: chi-squared is {statistic}, with {freedom} degrees of freedom")
  }
}

// The proofs assume that the generator is even. With three quarters of 2^63 windows, one that took
// a remainder or scaled a float would be far from that.
fn check_huge_source(edit rng: random.Rng) {
  third = 1 << 61
  rainy = Source { length: 3 * third, events: [span(0, 3 * third)], kinds: ["rain"] }
  for sampling in sweep.samplings([rainy]) {
    source = if sampling is :background { Source { length: 3 * third } } else { rainy }
    index = Index.new([source], 48_000)
    offsets = List.filled_by(draw_count, _ => index.draw(sampling, edit rng).offset)
    for part in 0..3 {
      if not is_plausible(offsets.count(offset => offset / third == part), 1.0 / 3.0) {
        stop("{sampling}: a huge source's thirds are drawn unevenly")
      }
    }

    if not is_plausible(offsets.count(offset => offset % 2 == 1), 0.5) {
      stop("{sampling}: a huge source's offsets have lost their low bits")
    }
  }
}

// A built program's panic leaves out the values in its message, so this logs them first.
fn stop(message: Str) {
  Log.line("{message}")
  panic("a check failed")
}

fn nat(n: Int) -> Nat { Nat.from_u64(u64(n)) }

fn check_index(index: Index, edit rng: random.Rng) {
  for sampling in sweep.samplings(index.sources()) {
    groups =
      sweep.outcomes(index.sources(), index.window_size, sampling, index.margin, index.pad_clips)
    check_windows(index, sampling, groups)
    if groups.is_empty() { continue }
    check_chances(index, sampling, groups)

    draws = List.filled_by(draw_count, _ => index.draw(sampling, edit rng))
    check_coverage(
      "{sampling}",
      index.sources(),
      draws,
      (source, position) => index.chance(sampling, source, position),
    )
    check_evenness(sampling, groups, draws)
  }

  check_mix(index, edit rng)
}

fn main() {
  var rng = random.new(1)
  for size in [1023, 48_000] {
    Log.line("window size {size}")
    check_index(Index.new(awkward_sources(size), size, margin: size / 8), edit rng)
    check_index(Index.new(clip_sources(size), size, pad_clips: true), edit rng)
  }

  check_huge_source(edit rng)
}
