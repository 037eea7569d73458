import random
import random_windows { Index, NothingToDraw, Source, Window }
import ./helpers { draws, evenly, expect_counts }
import ./model { Sketch, WindowSize, span }

fn all_starts(index: Index) -> List<Window> {
  List.filled_by(index.start_count(), n => index.nth_start(n))
}

fn example() -> Index {
  Index.new(
    [Source { length: 9, unusable: [span(4, 5)] }, Source { length: 2 }, Source { length: 3 }],
    3,
  )
}

test "a start is legal if its whole window is usable and in one source" {
  starts = all_starts(example()).map(window => (window.source, window.offset))
  expect starts == [(0, 0), (0, 1), (0, 5), (0, 6), (2, 0)]
}

test "the starts are those that the model finds" (sketches: List<Sketch>, size: WindowSize) {
  sources = model.sources_from(sketches)
  expect all_starts(Index.new(sources, size)) == model.legal_windows(sources, size)
}

test "each start is drawn about as often as the others" {
  index = example()

  // Each count's standard deviation is 40.
  expect_counts(draws(index, :by_start, 10_000), evenly(all_starts(index), 2000, tolerance: 150))
}

test "a draw fails if no source has room" {
  var rng = random.new(1)
  expect Index.new([], 3).draw(:by_start, edit rng) fails NothingToDraw { sampling: :by_start }
  expect Index.new([Source { length: 2 }], 3).draw(:by_start, edit rng) fails NothingToDraw { .. }
}
