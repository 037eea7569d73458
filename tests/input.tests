import random_windows { Index, Source, Span }
import ./helpers { refusal }

expect Index.new([Source { length: 5 }], 0) fails :bad_window_size(0)
expect Index.new([], Int.min_value()) fails :bad_window_size(_)

expect Index.new([Source { length: 5 }, Source { length: -1 }], 2) fails :bad_source(
  1,
  :negative_length,
)

test "a refusal names the source and the span" {
  expect refusal(() => Index.new([Source { length: 5, unusable: [Span.at(5)] }], 2))
    == "source 0 is invalid: the unusable stretch 5..6 is backward or reaches outside it"
}

test "a flawed source gives no stretch that runs past its end" {
  source = Source { length: 10, unusable: [Span { start: 20, end: 30 }] }
  expect source.usable_stretches() fails :bad_unusable(Span { start: 20, end: 30 })
}
