fn span(start: Int, end: Int) -> Span { Span { start, end } }

fn left_by(unusable: [Span]) -> List<Span> { Source { length: 10, unusable }.usable_stretches() }

expect left_by([]) == [span(0, 10)]
expect left_by([span(0, 10)]) == []
expect left_by([span(0, 2), span(9, 10)]) == [span(2, 9)]
expect Source { length: 0 }.usable_stretches() == []

test "unusable stretches may be unsorted, touch, overlap or hold one another" {
  expect left_by([span(7, 8), span(2, 3)]) == [span(0, 2), span(3, 7), span(8, 10)]
  expect left_by([span(4, 6), span(2, 4)]) == [span(0, 2), span(6, 10)]
  expect left_by([span(3, 6), span(2, 4)]) == [span(0, 2), span(6, 10)]
  expect left_by([span(2, 6), span(3, 4)]) == [span(0, 2), span(6, 10)]
}

test "an empty unusable stretch splits nothing" { expect left_by([span(5, 5)]) == [span(0, 10)] }

test "a span has to run forward, inside its source" {
  wrong = each(span(-1, 3), span(8, 11), span(5, 4))
  expect Source { length: 10, unusable: [wrong] }.flaw() == :bad_unusable(wrong)
  expect Source { length: 10, events: [wrong] }.flaw() == :bad_event(wrong)
}

expect Source { length: -1 }.flaw() == :negative_length
expect Source { length: 10, events: [span(5, 5)] }.flaw() == :bad_event(span(5, 5))
expect Source { length: 10, unusable: [span(0, 10)], events: [Span.at(9)] }.flaw() is none

// A padded window's frame starts at `offset - pad_before`, which may be below 0.
test "a span may start before position 0" {
  frame = span(each(-3, -2), 5)
  expect Span.at(3).overlap(frame) == 1 and frame.overlap(Span.at(3)) == 1
  expect frame.size() == 5 - frame.start
}

test "size and overlap count positions, wherever the spans are" (a: i8, b: i8, c: i8, d: i8) {
  positions = List.filled_by(256, n => n - 128).filter(position => a <= position < b)
  expect span(a, b).overlap(span(c, d)) == positions.count(position => c <= position < d)
  if a <= b { expect span(a, b).size() == positions.size }
}
