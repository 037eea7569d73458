// The examples in README.md give what it shows.

import random_windows { Index, Source, Span, Window }
import ./helpers { draws, mixed_draws }
import ./model { span }
import ./survey

pub fn first_example() -> Index {
  first = Source { length: 1000, unusable: [span(400, 450)], events: [Span.at(700)] }
  Index.new([first, Source { length: 60 }], 100)
}

test "the README's example gives what it shows" {
  index = first_example()
  expect draws(index, :by_start, 1, seed: 7) == [Window { source: 0, offset: 675, size: 100 }]
  expect "{index.chance(:by_start, 0, 0)}, {index.chance(:by_start, 0, 200)}" == "1/752, 25/188"
  expect "{index.chance(:by_position, 0, each(0, 200))}" == "100/1307"
}

test "the README's owls and frogs give what it shows" {
  events = [span(100, 130), Span.at(500), Span.at(800)]
  night = Source { length: 1000, events, kinds: ["owl", "frog", "owl"] }
  index = Index.new([night], 50, margin: 20)
  expect index.kinds().map(count => "{count}")
    == [`"owl": 2 events, 2 with a window`, `"frog": 1 event, 1 with a window`]
  expect index.sources_without_background() == []

  mix = index.mix(survey.owls_and_frogs)
  drawn = mixed_draws(mix, 4, seed: 3)
  expect drawn.map(one => (one.part, one.window.offset)) == [(2, 626), (0, 772), (1, 486), (2, 246)]
  expect "{mix.chance(0, 500)}" == "1/4"
}

test "the README's clip gives what it shows" {
  clip = Source { length: 30, events: [span(5, 20)], kinds: ["owl"] }
  index = Index.new([Source { length: 1000 }, clip], 50, pad_clips: true)
  window = draws(index, :around_kind("owl"), 1)[0]
  expect (window.pad_before, window.size, window.pad_after) == (10, 30, 10)
  expect window.covers(1, 29)
}
