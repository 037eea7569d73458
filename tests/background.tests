import random
import random_windows {
  BarredSource, Chance, Index, NothingToDraw, ShortSource, Source, Span, Window,
}
import /test/sweep
import ./helpers { draws, evenly, expect_counts, expect_same_draws }
import ./model { Margin, Sketch, WindowSize, span }
import ./survey

fn all_background(index: Index) -> List<Window> {
  List.filled_by(index.background_count(), n => index.nth_background(n))
}

fn windows_at(offsets: [Int]) -> List<Window> {
  offsets.map(offset => Window { source: 0, offset, size: 4 })
}

test "every event bars its positions, with or without a kind or a window" {
  index = survey.index()
  expect all_background(index) == windows_at([0, 1, 7, 14, 15, 16, 21, 22, 23, 24])
  expect index.chance(:background, 0, 24) == Chance.of(2, 5)
  expect index.chance(:background, 0, 11) == Chance.of(0, 1)
  expect index.sources_without_background() == [BarredSource { source: 1, longest: span(3, 6) }]
  expect index.short_sources() == [ShortSource { source: 2, longest: span(0, 3) }]
}

test "a margin bars positions on both sides" {
  index = survey.index(margin: 1)
  expect all_background(index) == windows_at([0, 14, 15, 22, 23])
  expect index.sources_without_background() == [BarredSource { source: 1, longest: span(4, 6) }]
}

test "a margin runs on across an unusable stretch" {
  index = survey.index(margin: 2)
  var rng = random.new(1), untouched = random.new(1)
  expect index.draw(:background, edit rng) fails NothingToDraw { sampling: :background }
  expect index.chance(:background, 0, 0) fails NothingToDraw { sampling: :background }
  expect rng.next() == untouched.next()
  expect index.sources_without_background() == [
    BarredSource { source: 0, longest: span(0, 3) },
    BarredSource { source: 1, longest: span(5, 6) },
  ]
}

expect survey.index(margin: -1) fails :bad_margin(-1)

test "the largest margin bars all of its source" {
  index = survey.index(margin: Int.max_value())
  expect index.sources_without_background()
    == [BarredSource { source: 0, longest: none }, BarredSource { source: 1, longest: none }]
  expect index.start_count() == 25 and index.padded_count() == 49
}

test "a margin stops at the end of its source" {
  busy = Source { length: 2, events: [Span.at(1)] }
  index = Index.new([busy, Source { length: 2 }, busy], 2, margin: Int.max_value())
  expect all_background(index) == [Window { source: 1, offset: 0, size: 2 }]
}

test "each background start is drawn about as often as the others" {
  index = survey.index()

  // Each count's standard deviation is 30.
  expect_counts(
    draws(index, :background, 10_000),
    evenly(all_background(index), 1000, tolerance: 120),
  )
}

test "the background and its report are the model's" (
  sketches: List<Sketch>,
  size: WindowSize,
  margin: Margin,
) {
  sources = model.sources_from(sketches)
  index = Index.new(sources, size, margin)
  expect all_background(index) == model.background_windows(sources, size, margin)
  expect index.sources_without_background() == model.barred_sources(sources, size, margin)
}

test "the margin affects nothing but background" (sketches: List<Sketch>, size: WindowSize) {
  sources = model.sources_from(sketches.first_items(4))
  plain = Index.new(sources, size)
  index = Index.new(sources, size, margin: each(2, Int.max_value()))
  expect index.kinds() == plain.kinds() and index.short_sources() == plain.short_sources()
  expect index.unreachable_events() == plain.unreachable_events()
  expect_same_draws(index, plain, sweep.samplings(sources).filter(way => way is not :background))
}
