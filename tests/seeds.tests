import random
import random_windows { EventId, Index, Sampling, Source, Span, Window }
import ./model { span }
import ./survey

// This is the example in README.md.
fn example() -> Index {
  first = Source { length: 1000, unusable: [span(400, 450)], events: [Span.at(700)] }
  Index.new([first, Source { length: 60 }], 100)
}

fn draws(sampling: Sampling, seed: u64) -> List<Window> {
  index = example()
  var rng = random.new(seed)
  List.filled_by(20, _ => index.draw(sampling, edit rng))
}

test "the README's example gives what it shows" {
  index = example()
  expect draws(:by_start, 7)[0] == Window { source: 0, offset: 675, size: 100 }
  expect "{index.chance(:by_start, 0, 0)}, {index.chance(:by_start, 0, 200)}" == "1/752, 25/188"
  expect "{index.chance(:by_position, 0, each(0, 200))}" == "100/1307"
}

test "the README's owls and frogs give what it shows" {
  events = [span(100, 130), Span.at(500), Span.at(800)]
  night = Source { length: 1000, events, kinds: ["owl", "frog", "owl"] }
  index = Index.new([night], 50, margin: 20)
  expect index.kinds().map(count => "{count}")
    == [`"owl": 2 events, 2 with a window`, `"frog": 1 event, 1 with a window`]
  expect index.sources_without_background() == []

  mix = index.mix(survey.owls_and_frogs)
  var rng = random.new(3)
  drawn = List.filled_by(4, _ => mix.draw(edit rng))
  expect drawn.map(one => (one.part, one.window.offset)) == [(2, 626), (0, 772), (1, 486), (2, 246)]
  expect "{mix.chance(0, 500)}" == "1/4"
}

test "the README's clip gives what it says" {
  clip = Source { length: 30, events: [span(5, 20)], kinds: ["owl"] }
  index = Index.new([Source { length: 1000 }, clip], 50, pad_clips: true)
  var rng = random.new(1)
  window = index.draw(:around_kind("owl"), edit rng)
  expect window.source == 1 and window.size == 30 and window.pad_before + window.pad_after == 20
}

test "a seed repeats its windows, and another seed gives others" {
  event = EventId { source: 0, event: 0 }
  sampling: Sampling = each(:by_start, :by_position, :around_event(event), :around_any_event)
  expect draws(sampling, 7) == draws(sampling, 7)
  expect draws(sampling, 7) != draws(sampling, 8)
}

// These were recorded before there were kinds, background or mixes.
test "a seed gives the windows that it always has" {
  events = [Span.at(700), Span.at(420), Span.at(30)]
  first = Source { length: 1000, unusable: [span(400, 450)], events }
  index = Index.new([first, Source { length: 300, events: [span(20, 280)] }], 100)
  recorded: List<(Sampling, Text)> = [
    (:by_start, "0:816 0:265 1:48 1:182 1:192 1:79"),
    (:by_position, "0:0 0:62 0:476 0:135 0:689 0:984"),
    (:around_event(EventId { source: 0, event: 0 }), "0:694 0:689 0:646 0:657 0:626 0:647"),
    (:around_any_event, "0:614 0:666 1:65 1:40 0:660 0:648"),
  ]

  var rng = random.new(7)
  for (sampling, expected) in recorded {
    windows = List.filled_by(6, _ => index.draw(sampling, edit rng))
    expect windows.map(window => "{window.source}:{window.offset}").join(" ") == expected
  }
}
