import random
import random_windows { EventId, Index, Sampling, Source, Span }
import ./helpers { draws }
import ./model { span }
import ./readme

test "a seed repeats its windows, and another seed gives others" {
  event = EventId { source: 0, event: 0 }
  sampling: Sampling = each(:by_start, :by_position, :around_event(event), :around_any_event)
  index = readme.first_example()
  expect draws(index, sampling, 20, seed: 7) == draws(index, sampling, 20, seed: 7)
  expect draws(index, sampling, 20, seed: 7) != draws(index, sampling, 20, seed: 8)
}

// These were recorded before there were kinds, background or mixes.
test "a seed gives the windows that it always has" {
  events = [Span.at(700), Span.at(420), Span.at(30)]
  first = Source { length: 1000, unusable: [span(400, 450)], events }
  index = Index.new([first, Source { length: 300, events: [span(20, 280)] }], 100)
  recorded: List<(Sampling, Text)> = [
    (:by_start, "0:816 0:265 1:48 1:182 1:192 1:79"),
    (:by_position, "0:0 0:62 0:476 0:135 0:689 0:984"),
    (:around_event(EventId { source: 0, event: 0 }), "0:694 0:689 0:646 0:657 0:626 0:647"),
    (:around_any_event, "0:614 0:666 1:65 1:40 0:660 0:648"),
  ]

  var rng = random.new(7)
  for (sampling, expected) in recorded {
    windows = List.filled_by(6, _ => index.draw(sampling, edit rng))
    expect windows.map(window => "{window.source}:{window.offset}").join(" ") == expected
  }
}
