import random
import random_windows { EventId, Index, NothingToDraw, Source, Span, Window }
import ./helpers { draws, evenly, expect_counts }
import ./model { Sketch, WindowSize, span }

const first_event = EventId { source: 0, event: 0 }

fn all_around(index: Index, id: EventId) -> List<Window> {
  starts = index.starts_around(id)
  List.filled_by(starts.size(), n => Window {
    ..index.nth_start(starts.start + n),
    event: id.event,
  })
}

// The source is 20 long, position 10 is unusable, and windows are 4 long.
fn index_with(events: [Span]) -> Index {
  Index.new([Source { length: 20, unusable: [Span.at(10)], events }], 4)
}

fn offsets_around(event: Span) -> List<Int> {
  all_around(index_with([event]), first_event).map(window => window.offset)
}

test "a window holds all of an event that fits" {
  expect offsets_around(Span.at(5)) == [2, 3, 4, 5]
  expect offsets_around(span(4, 7)) == [3, 4]
  expect offsets_around(span(4, 8)) == [4]
}

test "an event near an edge has fewer windows" {
  expect offsets_around(Span.at(0)) == [0]
  expect offsets_around(Span.at(8)) == [5, 6]
  expect offsets_around(Span.at(19)) == [16]
}

test "a window lies inside a longer event, on either side of an unusable stretch" {
  expect offsets_around(span(5, 16)) == [5, 6, 11, 12]
}

test "a draw fails if the event has no window, or doesn't exist" {
  var rng = random.new(1)
  index = index_with([span(9, 12), Span.at(3)])
  id = each(first_event, EventId { source: 0, event: 2 }, EventId { source: -1, event: 1 })
  expect index.draw(:around_event(id), edit rng) fails NothingToDraw { .. }
}

test "the windows around each event are the model's" (sketches: List<Sketch>, size: WindowSize) {
  sources = model.sources_from(sketches.first_items(4))
  index = Index.new(sources, size)
  var rng = random.new(1)
  for id in model.event_ids(sources) {
    expected = model.windows_around(sources, size, id)
    expect all_around(index, id) == expected
    if not expected.is_empty() { expect expected.has(index.draw(:around_event(id), edit rng)) }
  }
}

test "an event with one window is drawn as often as an event with four" {
  index = index_with([Span.at(0), Span.at(10), Span.at(5)])
  only = [Window { source: 0, offset: 0, size: 4, event: 0 }]
  four = [2, 3, 4, 5].map(offset => Window { source: 0, offset, size: 4, event: 2 })

  // The counts' standard deviations are 45 and 30.
  expect_counts(
    draws(index, :around_any_event, 8000),
    evenly(only, 4000, tolerance: 170) + evenly(four, 1000, tolerance: 110),
  )
}

test "events with no window are reported, and never drawn" {
  var rng = random.new(1)
  index = index_with([Span.at(10), span(9, 12)])
  expect index.unreachable_events() == [first_event, EventId { source: 0, event: 1 }]
  expect index.draw(:around_any_event, edit rng) fails NothingToDraw { sampling: :around_any_event }
}

test "the unreachable events are the model's" (sketches: List<Sketch>, size: WindowSize) {
  pad_clips = each(false, true)
  sources = model.sources_for(sketches.first_items(4), size, pad_clips)
  expected = model.event_ids(sources)
    .filter(id => model.windows_around(sources, size, id, pad_clips).is_empty())
  expect Index.new(sources, size, pad_clips: pad_clips).unreachable_events() == expected
}
