import random
import random_windows { Chance, Index, KindCount, NothingToDraw, Source, Span, Window }
import ./helpers { draws, evenly, expect_counts }
import ./model { Sketch, WindowSize }
import ./survey

test "the kinds are listed in order of first appearance, even one that has no window" {
  expect survey.index(margin: each(0, Int.max_value())).kinds() == [
    KindCount { kind: "owl", events: 2, with_window: 2 },
    KindCount { kind: "bat", events: 1, with_window: 0 },
    KindCount { kind: "frog", events: 1, with_window: 1 },
  ]
}

expect "{survey.index().kinds()[1]}" == "\"bat\": 1 event, 0 with a window"

test "an owl with one window is drawn as often as an owl with three" {
  index = survey.index(margin: each(0, Int.max_value()))
  only = [Window { source: 0, offset: 26, size: 4, event: 3 }]
  three = [3, 4, 5].map(offset => Window { source: 0, offset, size: 4, event: 0 })

  // The counts' standard deviations are 39 and 29.
  expect_counts(
    draws(index, :around_kind("owl"), 6000),
    evenly(only, 3000, tolerance: 150) + evenly(three, 1000, tolerance: 110),
  )
}

test "a kind's chance is the mean of its own events' chances" {
  index = survey.index(margin: each(0, Int.max_value()))
  expect index.chance(:around_kind("owl"), 0, 4) == Chance.of(1, 3)
  expect index.chance(:around_kind("owl"), 0, 20) == Chance.of(0, 1)
}

test "an owl that's listed twice counts twice" {
  events = [Span.at(500), Span.at(500), Span.at(800)]
  index = Index.new([Source { length: 1000, events, kinds: ["owl", "owl", "owl"] }], 10)
  expect index.kinds() == [KindCount { kind: "owl", events: 3, with_window: 3 }]
  expect [500, 800, 491].map(position => "{index.chance(:around_kind("owl"), 0, position)}")
    == ["2/3", "1/3", "1/15"]
}

// Source 1's event has no kind, so it isn't of the kind "".
test "a kind that has no window, or isn't spelt exactly, is refused" {
  index = survey.index()
  kind: Text = each("bat", "Owl", "owl ", "")
  var rng = random.new(1), untouched = random.new(1)
  expect index.draw(:around_kind(kind), edit rng) fails NothingToDraw { .. }
  expect index.chance(:around_kind(kind), 0, 4) fails NothingToDraw { .. }
  expect rng.next() == untouched.next()
}

expect survey.index().chance(:around_any_event, 1, 2) == Chance.of(1, 4)

test "a source lists no kinds, or one for each event" {
  count = each(1, 3)
  source = Source { length: 9, events: [Span.at(1), Span.at(5)], kinds: List.filled(count, "owl") }
  expect Index.new([source], 4) fails :bad_source(0, :unmatched_kinds)
}

test "the kinds and their windows are the model's" (sketches: List<Sketch>, size: WindowSize) {
  pad_clips = each(false, true)
  sources = model.sources_for(sketches.first_items(4), size, pad_clips)
  index = Index.new(sources, size, pad_clips: pad_clips)
  expect index.kinds() == model.kind_counts(sources, size, pad_clips)

  for kind in model.kinds {
    expected = model.outcomes(sources, size, :around_kind(kind), pad_clips: pad_clips)
      .flat_map(group => group)
    expect index.is_empty(:around_kind(kind)) == expected.is_empty()
    for window in draws(index, :around_kind(kind), expected.size) { expect expected.has(window) }
  }
}
