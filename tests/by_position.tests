import random
import random_windows { Index, NothingToDraw, Source, Window }
import /test/sweep
import ./helpers { draws }
import ./model { Sketch, WindowSize, span }

fn all_padded(index: Index) -> List<Window> {
  List.filled_by(index.padded_count(), n => index.nth_padded(n))
}

// Cuts a window out of a text as a caller would, with dots for the padding.
fn cut(text: Str, window: Window) -> Text {
  ".".repeat(window.pad_before)
    + text[window.offset..window.offset + window.size]
    + ".".repeat(window.pad_after)
}

test "a window hangs over the ends of a stretch, and never reaches the next" {
  index = Index.new([Source { length: 6, unusable: [span(4, 5)] }], 3)
  expect all_padded(index).map(window => cut("abcd#e", window)).join(" ")
    == "..a .ab abc bcd cd. d.. ..e .e. e.."
}

test "the padded windows are the model's" (sketches: List<Sketch>, size: WindowSize) {
  sources = model.sources_from(sketches)
  expect all_padded(Index.new(sources, size)) == model.padded_windows(sources, size)
}

test "each usable position is covered about as often as the others" {
  index = Index.new([Source { length: 6, unusable: [span(4, 5)] }, Source { length: 4 }], 3)
  drawn = draws(index, :by_position, 10_000)
  var counts = sweep.coverage(drawn, 0, 6) + sweep.coverage(drawn, 1, 4)
  expect counts.remove(4) == 0

  // Each usable position is in 3 of the 15 windows, and its count's standard deviation is 40.
  expect counts.all(count => 1850 < count < 2150)
}

test "a draw fails only if nothing is usable" {
  var rng = random.new(1)
  expect Index.new([Source { length: 1 }], 5).draw(:by_position, edit rng).size == 1

  blocked = Index.new([Source { length: 9, unusable: [span(0, 9)] }], 5)
  expect blocked.draw(:by_position, edit rng) fails NothingToDraw { sampling: :by_position }
}

// The owner wants this, and README.md says how to leave scraps out.
test "each scrap of a damaged source has a window's worth of padded windows" {
  second = 48_000
  choppy = Source {
    length: second,
    unusable: List.filled_by(second / 2, k => span(2 * k, 2 * k + 1)),
  }

  expect Index.new([choppy], second).padded_count() == second / 2 * second
}
