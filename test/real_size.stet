// Compares the package with a plain model at real window sizes, for every window and position.

import big { Nat }
import random_windows { Chance, Index, Sampling, Source, Span, Window }
import ./sweep

fn span(start: Int, end: Int) -> Span { Span { start, end } }

// These are only a few windows long, so that most positions are near an edge.
fn awkward_sources(size: Int) -> List<Source> {
  half = size / 2
  [
    Source {
      length: 6 * size,
      unusable: [span(5 * size, 5 * size + half), span(3 * size, 3 * size + 9), Span.at(3 * size)],
      events: [
        Span.at(size + half),
        span(size, 4 * size + half),  // It's longer than a window, and has a dropout.
        Span.at(3 * size + 4),        // It's inside that dropout.
        span(size / 4, half),         // It's near the start.
        span(size / 4, half),
        Span.at(6 * size - 1),  // It's in a stretch that's too short.
      ],
    },
    Source { length: size - 1 },
    Source { length: 0 },
    Source { length: size, events: [span(0, size)] },
    Source { length: size + half + 1, events: [span(half, size + 7)] },
  ]
}

// The windows that the package numbers are the model's, in the same order.
fn check_windows(index: Index, sampling: Sampling, groups: [List<Window>]) {
  numbered = match sampling {
    :by_start => List.filled_by(index.start_count(), n => index.nth_start(n))
    :by_position => List.filled_by(index.padded_count(), n => index.nth_padded(n))
    :around_event(id) => {
      starts = index.starts_around(id)
      List.filled_by(starts.size(), n => Window {
        ..index.nth_start(starts.start + n),
        event: id.event,
      })
    }
    :around_any_event => return
  }

  if numbered != groups.flat_map(group => group) {
    panic("{sampling}: the windows aren't the model's")
  }
}

fn check_chances(index: Index, sampling: Sampling, groups: [List<Window>]) {
  for number, source in index.sources() {
    hits = groups.map(group => sweep.coverage(group, number, source.length))
    for position in 0..source.length {
      // This adds up each group's share as it's done at school, and never reduces the sum.
      var numerator = nat(0), denominator = nat(1)
      for at, group in groups {
        numerator = numerator.mul(nat(group.size)).add(denominator.mul(nat(hits[at][position])))
        denominator = denominator.mul(nat(group.size))
      }

      denominator = denominator.mul(nat(groups.size))
      chance = index.chance(sampling, number, position)
      if chance.numerator.mul(denominator) != numerator.mul(chance.denominator) {
        panic("{sampling}: {number}/{position} has chance {chance}, not {numerator}/{denominator}")
      }
    }
  }
}

fn nat(n: Int) -> Nat { Nat.from_u64(u64(n)) }

fn main() {
  for size in [1023, 48_000] {
    Log.line("window size {size}")
    sources = awkward_sources(size)
    index = Index.new(sources, size)
    for sampling in sweep.samplings(sources) {
      groups = sweep.outcomes(sources, size, sampling)
      check_windows(index, sampling, groups)
      if groups.is_empty() { continue }
      check_chances(index, sampling, groups)
    }
  }
}
