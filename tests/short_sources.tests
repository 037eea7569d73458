import random_windows { Index, ShortSource, Source }
import ./model { Sketch, WindowSize, span }

test "a source with no room is reported with its longest usable stretch" {
  sources = [
    Source { length: 4 },
    Source { length: 3 },
    Source { length: 10, unusable: [span(2, 3), span(6, 7)] },  // Two stretches tie.
    Source { length: 10, unusable: [span(0, 10)] },
    Source { length: 0 },
  ]

  expect Index.new(sources, 4).short_sources() == [
    ShortSource { source: 1, longest: span(0, 3) },
    ShortSource { source: 2, longest: span(3, 6) },
    ShortSource { source: 3, longest: none },
    ShortSource { source: 4, longest: none },
  ]
}

test "the report is the model's" (sketches: List<Sketch>, size: WindowSize) {
  sources = model.sources_from(sketches)
  expect Index.new(sources, size).short_sources() == model.short_sources(sources, size)
}

expect "{ShortSource { source: 3, longest: none }}" == "source 3 has nothing usable"
