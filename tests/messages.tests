// The wording of the refusals and reports, and which refusal is given when several apply.

import random
import random_windows { EventId, Index, Part, Sampling, Source }
import ./helpers { refusal }
import ./model { span }

test "input is refused for its window size, then its margin, and then its first flaw" {
  var sources: List<Source> = [
    Source { length: 10 },
    Source { length: 10, unusable: [span(8, 11)], events: [span(3, 3)] },
    Source { length: -1 },
  ]

  expect refusal(() => Index.new(sources, 0, -1))
    == "the window size is 0, but has to be at least 1"
  expect refusal(() => Index.new(sources, 4, -1)) == "the margin is -1, but can't be negative"
  expect refusal(() => Index.new(sources, 4, 0))
    == "source 1 is invalid: the unusable stretch 8..11 is backward or reaches outside it"

  sources[1].unusable.clear()
  expect refusal(() => Index.new(sources, 4, 0))
    == "source 1 is invalid: the event 3..3 is empty, is backward or reaches outside it"

  sources[1].events.clear()
  expect refusal(() => Index.new(sources, 4, 0)) == "source 2 is invalid: its length is negative"
}

test "each way says why it has nothing to draw" {
  index = Index.new([Source { length: 5, unusable: [span(0, 5)] }], 4)
  reasons: List<(Sampling, Text)> = [
    (:by_start, "no source has room for a window"),
    (:by_position, "no source has a usable position"),
    (
      :around_event(EventId { source: 0, event: 0 }),
      "source 0 has no event 0 with a window around it",
    ),
    (:around_any_event, "no event has a window around it"),
    (:background, "no source has room for a background window"),
  ]

  var rng = random.new(1)
  for (way, reason) in reasons { expect refusal(() => index.draw(way, edit rng)) == reason }
  expect refusal(() => index.chance(:by_start, 0, 5)) == "there's no position 5 in source 0"
}

fn mix_refusal(weights: [Int]) -> Text? {
  index = Index.new([Source { length: 5 }], 4)
  refusal(() => index.mix(weights.map(weight => Part { sampling: :by_start, weight })).parts.size)
}

test "a mix says what's wrong with its weights" {
  expect mix_refusal([]) == "the mix's weights add up to 0"
  expect mix_refusal([Int.max_value(), 1])
    == "the mix's weights add up to more than 9223372036854775807"
  expect mix_refusal([Int.max_value(), 1, -1]) == "part 2 of the mix has a negative weight"
}

test "the report on background gives each source's longest run, and leaves out a short source" {
  sources =
    [(9, 4), (5, 2), (3, 1)].map(((length, at)) => Source { length, events: [span(at, at + 1)] })

  index = Index.new(sources, 5, margin: 2)
  expect index.sources_without_background().map(barred => "{barred}") == [
    "source 0 has no room for a background window: its longest run away from events is 0..2",
    "source 1 has nothing usable away from its events",
  ]

  expect index.short_sources().map(short => short.source) == [2]
}
