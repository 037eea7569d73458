// Ways to draw, count and compare, which several files share.

import random
import random_windows { Index, Mix, MixedWindow, Sampling, Window }

pub fn draws(index: Index, sampling: Sampling, count: Int, seed: u64 = 1) -> List<Window> {
  var rng = random.new(seed)
  List.filled_by(count, _ => index.draw(sampling, edit rng))
}

pub fn mixed_draws(mix: Mix, count: Int, seed: u64 = 1) -> List<MixedWindow> {
  var rng = random.new(seed)
  List.filled_by(count, _ => mix.draw(edit rng))
}

// A window's count should be less than `tolerance` away from `mean`.
pub data Expected { window: Window, mean: Int, tolerance: Int }

pub fn evenly(windows: [Window], mean: Int, tolerance: Int) -> List<Expected> {
  windows.map(window => Expected { window, mean, tolerance })
}

// Each of these windows was drawn about as often as expected, and no other was.
pub fn expect_counts(drawn: [Window], expected: [Expected]) {
  var counts = Map<Window, Int>()
  for window in drawn { counts.increment(window) }

  expect counts.size == expected.size
  for one in expected {
    expect ((counts.get(one.window) else 0) - one.mean).abs() < one.tolerance
  }
}

// In each of these ways, two indexes draw the same window from one seed, and give it one chance.
pub fn expect_same_draws(index: Index, plain: Index, ways: [Sampling]) {
  var rng = random.new(1), plain_rng = random.new(1)
  for way in ways {
    expect index.is_empty(way) == plain.is_empty(way)
    if index.is_empty(way) { continue }
    window = index.draw(way, edit rng)
    expect window == plain.draw(way, edit plain_rng)
    expect index.chance(way, window.source, window.offset)
      == plain.chance(way, window.source, window.offset)
  }
}

// Returns what a call's failure prints, or none if it succeeds.
pub fn refusal<T, E: Shown>(call: fn() -> T fails E) -> Text? {
  _ = call() catch e { return "{e}" }
  none
}
