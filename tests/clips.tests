import random
import random_windows { EventId, Index, KindCount, NothingToDraw, Part, Sampling, Source, Span }
import ./model { span }

// The owner worked out the answers for these by hand, with windows of 4.
const library: List<Source> = [
  Source {
    length: 10,
    unusable: [span(7, 8)],
    events: [span(2, 3), span(8, 9)],
    kinds: ["owl", "owl"],
  },
  Source { length: 2, events: [span(0, 1)], kinds: ["owl"] },
  Source { length: 3, events: [span(0, 3), span(1, 2)], kinds: ["bat", "owl"] },
  Source { length: 4, events: [span(1, 2)] },
  Source { length: 1 },
]

fn id(source: Int, event: Int) -> EventId { EventId { source, event } }

test "by default, the events in clips are unreachable" {
  index = Index.new(library, 4)
  expect index.kinds() == [
    KindCount { kind: "owl", events: 4, with_window: 1 },
    KindCount { kind: "bat", events: 1, with_window: 0 },
  ]

  var rng = random.new(1)
  expect index.unreachable_events() == [id(0, 1), id(1, 0), id(2, 0), id(2, 1)]
  expect index.draw(:around_kind("bat"), edit rng) fails NothingToDraw { .. }
}

// These were recorded before clips could be padded.
test "by default, a seed gives the windows that it always has" {
  index = Index.new(library, 4)
  ways: List<Sampling> = [:around_any_event, :around_kind("owl"), :background, :by_position]
  mix = index.mix(ways.map(sampling => Part { sampling, weight: 1 }))
  var rng = random.new(7)
  windows = List.filled_by(16, _ => mix.draw(edit rng).window)
  expect windows.map(window => "{window.source}:{window.offset}").join(" ")
    == "0:3 4:0 3:3 0:1 3:0 3:3 0:0 0:0 3:0 0:0 3:0 0:0 4:0 1:0 0:2 3:3"
}
