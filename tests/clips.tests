import random
import random_windows {
  BarredSource, Chance, EventId, Index, KindCount, NoSuchPosition, NothingToDraw, Part, Sampling,
  ShortSource, Source, Span, Window,
}
import ./helpers { Expected, draws, expect_counts, expect_same_draws, mixed_draws }
import ./model { Margin, Sketch, WindowSize, span }

// The owner worked out the answers for these by hand, with windows of 4.
const library: List<Source> = [
  Source {
    length: 10,
    unusable: [span(7, 8)],
    events: [span(2, 3), span(8, 9)],
    kinds: ["owl", "owl"],
  },
  Source { length: 2, events: [span(0, 1)], kinds: ["owl"] },
  Source { length: 3, events: [span(0, 3), span(1, 2)], kinds: ["bat", "owl"] },
  Source { length: 4, events: [span(1, 2)] },
  Source { length: 1 },
]

fn id(source: Int, event: Int) -> EventId { EventId { source, event } }

fn padding_index() -> Index { Index.new(library, 4, pad_clips: true) }

fn clip_window(source: Int, event: Int, pad_before: Int, size: Int, pad_after: Int) -> Window {
  Window { source, offset: 0, size, pad_before, pad_after, event }
}

// Each of these windows comes up about as often as its number out of 18, and no other does.
fn expect_eighteenths(index: Index, sampling: Sampling, expected: [(Window, Int)]) {
  // A count's standard deviation is at most 67.
  expect_counts(
    draws(index, sampling, 18_000),
    expected.map(((window, share)) => Expected { window, mean: share * 1000, tolerance: 220 }),
  )
}

test "by default, the events in clips are unreachable" {
  index = Index.new(library, 4)
  expect index.kinds() == [
    KindCount { kind: "owl", events: 4, with_window: 1 },
    KindCount { kind: "bat", events: 1, with_window: 0 },
  ]

  var rng = random.new(1)
  expect index.unreachable_events() == [id(0, 1), id(1, 0), id(2, 0), id(2, 1)]
  expect index.draw(:around_kind("bat"), edit rng) fails NothingToDraw { .. }
}

// These were recorded before clips could be padded.
test "by default, a seed gives the windows that it always has" {
  index = Index.new(library, 4)
  ways: List<Sampling> = [:around_any_event, :around_kind("owl"), :background, :by_position]
  mix = index.mix(ways.map(sampling => Part { sampling, weight: 1 }))
  windows = mixed_draws(mix, 16, seed: 7).map(drawn => drawn.window)
  expect windows.map(window => "{window.source}:{window.offset}").join(" ")
    == "0:3 4:0 3:3 0:1 3:0 3:3 0:0 0:0 3:0 0:0 3:0 0:0 4:0 1:0 0:2 3:3"
}

test "with padding, the events in clips have windows" {
  index = padding_index()
  expect index.kinds() == [
    KindCount { kind: "owl", events: 4, with_window: 3 },
    KindCount { kind: "bat", events: 1, with_window: 1 },
  ]

  var rng = random.new(1)
  expect index.unreachable_events() == [id(0, 1)]
  expect index.draw(:around_event(id(0, 1)), edit rng) fails NothingToDraw { .. }
}

test "a window is the whole clip, and every split of the blanks is equally likely" {
  index = padding_index()
  around: Sampling = :around_event(id(1, 0))
  expect_eighteenths(index, around, [
    (clip_window(1, 0, 0, 2, 2), 6),
    (clip_window(1, 0, 1, 2, 1), 6),
    (clip_window(1, 0, 2, 2, 0), 6),
  ])

  expect index.chance(around, 1, each(0, 1)) == Chance.of(1, 1)
  expect index.chance(around, 1, 2) fails NoSuchPosition { .. }
}

test "a source that's as long as a window isn't a clip" {
  expect_eighteenths(padding_index(), :around_event(id(3, 0)), [(clip_window(3, 0, 0, 4, 0), 18)])
}

test "an owl in a clip is drawn as often as any other" {
  index = padding_index()
  expect_eighteenths(index, :around_kind("owl"), [
    (Window { source: 0, offset: 0, size: 4, event: 0 }, 2),
    (Window { source: 0, offset: 1, size: 4, event: 0 }, 2),
    (Window { source: 0, offset: 2, size: 4, event: 0 }, 2),
    (clip_window(1, 0, 0, 2, 2), 2),
    (clip_window(1, 0, 1, 2, 1), 2),
    (clip_window(1, 0, 2, 2, 0), 2),
    (clip_window(2, 1, 0, 3, 1), 3),
    (clip_window(2, 1, 1, 3, 0), 3),
  ])

  expect index.chance(:around_kind("owl"), 0, 1) == Chance.of(2, 9)
  expect index.chance(:around_kind("owl"), 1, each(0..2)) == Chance.of(1, 3)
  expect index.chance(:around_kind("owl"), 2, each(0..3)) == Chance.of(1, 3)
}

test "the events in clips count in the chances around any event" {
  index = padding_index()
  expect index.chance(:around_any_event, 0, 0) == Chance.of(1, 15)
  expect index.chance(:around_any_event, 1, each(0..2)) == Chance.of(1, 5)
  expect index.chance(:around_any_event, 2, each(0..3)) == Chance.of(2, 5)
  expect index.chance(:around_any_event, 4, 0) == Chance.of(0, 1)
}

test "the events in clips count in a mix" {
  index = padding_index()
  balanced = index.mix([
    Part { sampling: :around_kind("owl"), weight: 1 },
    Part { sampling: :around_kind("bat"), weight: 1 },
    Part { sampling: :background, weight: 2 },
  ])

  expect balanced.chance(0, 3) == Chance.of(7, 12)
  expect balanced.chance(1, 1) == Chance.of(1, 12)
  expect balanced.chance(2, 0) == Chance.of(1, 3)

  both_padded = index.mix([
    Part { sampling: :around_event(id(2, 0)), weight: 1 },
    Part { sampling: :by_position, weight: 1 },
  ])

  expect both_padded.chance(2, 2) == Chance.of(41, 74)
  expect both_padded.chance(4, 0) == Chance.of(2, 37)
}

test "a clip gains no legal start, and is still reported as short" {
  index = Index.new(library, 4, pad_clips: each(false, true))
  expect index.starts_around(each(id(1, 0), id(2, 0), id(2, 1))).size() == 0
  expect index.start_count() == 5 and index.padded_count() == 37
  expect index.background_count() == 1
    and index.nth_background(0) == Window { source: 0, offset: 3, size: 4 }
  expect index.sources_without_background() == [BarredSource { source: 3, longest: span(2, 4) }]
  expect index.short_sources() == [
    ShortSource { source: 1, longest: span(0, 2) },
    ShortSource { source: 2, longest: span(0, 3) },
    ShortSource { source: 4, longest: span(0, 1) },
  ]
}

test "padding clips doesn't change a seed's windows by start, by position or of background" {
  sampling: Sampling = each(:by_start, :by_position, :background)
  expect draws(padding_index(), sampling, 100) == draws(Index.new(library, 4), sampling, 100)
}

test "a clip with an unusable position isn't padded, even if the event doesn't touch it" {
  bad = each(Span.at(0), Span.at(1), Span.at(2), span(0, 3))
  damaged = Source { length: 3, unusable: [bad], events: [Span.at(0)], kinds: ["owl"] }
  index = Index.new([damaged, Source { length: 3 }], 4, pad_clips: true)
  var rng = random.new(1)
  expect index.unreachable_events() == [id(0, 0)]
  expect index.kinds() == [KindCount { kind: "owl", events: 1, with_window: 0 }]
  expect index.draw(:around_event(id(0, 0)), edit rng) fails NothingToDraw { .. }
}

test "owls in clean clips are drawn beside one in a long source, and one in a damaged clip isn't" {
  sources = [
    Source { length: 3, events: [span(0, 1)], kinds: ["owl"] },
    Source { length: 20, events: [span(10, 11)], kinds: ["owl"] },
    Source { length: 4, unusable: [Span.at(3)], events: [span(0, 1)], kinds: ["owl"] },
    Source { length: 5, events: [span(1, 3)], kinds: ["owl"] },
  ]

  index = Index.new(sources, 8, pad_clips: true)
  expect index.unreachable_events() == [id(2, 0)]

  drawn = draws(index, :around_kind("owl"), 8, seed: 7)
  expect drawn.map(one => (one.source, one.offset, one.size, one.pad_before, one.pad_after)) == [
    (3, 0, 5, 1, 2),
    (3, 0, 5, 3, 0),
    (3, 0, 5, 3, 0),
    (0, 0, 3, 0, 5),
    (1, 4, 8, 0, 0),
    (1, 8, 8, 0, 0),
    (3, 0, 5, 3, 0),
    (1, 7, 8, 0, 0),
  ]

  chances = [(0, 2), (1, 3), (2, 0), (3, 4)].map(
    ((source, position)) => "{index.chance(:around_kind("owl"), source, position)}"
  )
  expect chances == ["1/3", "1/24", "0/1", "1/3"]
}

test "an empty unusable stretch doesn't stop a clip from being padded" {
  clip = Source { length: 3, unusable: [span(1, 1)], events: [Span.at(0)] }
  expect Index.new([clip], 4, pad_clips: true).unreachable_events() == []
}

test "an event that a clip doesn't have is refused" {
  missing = each(id(1, 1), id(1, -1), id(4, 0), id(5, 0), id(-1, 0))
  var rng = random.new(1)
  expect padding_index().draw(:around_event(missing), edit rng) fails NothingToDraw { .. }
}

test "clips can be padded in an index that has as many windows as an Int can count" {
  clip = Source { length: 1, events: [Span.at(0)] }
  (sources, size): (List<Source>, Int) =
    each(([clip], Int.max_value()), ([Source { length: Int.max_value() - 3 }, clip], 2))

  index = Index.new(sources, size, pad_clips: true)
  var rng = random.new(1)
  window = index.draw(:around_any_event, edit rng)
  expect index.padded_count() == Int.max_value()
  expect window.size == 1 and window.pad_before + window.pad_after == size - 1
  expect index.chance(:around_any_event, window.source, 0) == Chance.of(1, 1)
}

test "the windows that are drawn around each event are the model's" (
  sketches: List<Sketch>,
  size: WindowSize,
) {
  sources = model.sources_for(sketches.first_items(4), size, pad_clips: true)
  index = Index.new(sources, size, pad_clips: true)
  var rng = random.new(1)
  for event in model.event_ids(sources) {
    expected = model.windows_around(sources, size, event, pad_clips: true)
    drawn = List.filled_by(30 * expected.size, _ => index.draw(:around_event(event), edit rng))
    expect Set.of(drawn) == Set.of(expected)
  }
}

test "padding affects nothing but the events in clips" (
  sketches: List<Sketch>,
  size: WindowSize,
  margin: Margin,
) {
  sources = model.sources_for(sketches.first_items(4), size, pad_clips: true)
  plain = Index.new(sources, size, margin)
  index = Index.new(sources, size, margin, pad_clips: true)
  expect index.short_sources() == plain.short_sources()
  expect index.sources_without_background() == plain.sources_without_background()

  var ways: List<Sampling> = [:by_start, :by_position, :background]
  for event in model.event_ids(sources) {
    expect index.starts_around(event) == plain.starts_around(event)
    if sources[event.source].length >= size { ways.push(:around_event(event)) }
  }

  expect_same_draws(index, plain, ways)
}
