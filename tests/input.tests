import random_windows { Index, Source, Span, Window }

expect Index.new([Source { length: 5 }], 0) fails :bad_window_size(0)
expect Index.new([], Int.min_value()) fails :bad_window_size(_)

expect Index.new([Source { length: 5 }, Source { length: -1 }], 2) fails :bad_source(
  1,
  :negative_length,
)

test "a refusal names the source and the span" {
  _ = Index.new([Source { length: 5, unusable: [Span.at(5)] }], 2) catch e {
    expect "{e}"
      == "source 0 is invalid: the unusable stretch 5..6 is backward or reaches outside it"
    return
  }

  expect false
}

test "a source may be as long as an Int can count" {
  longest = Source { length: Int.max_value() }
  index = Index.new([longest], 1)
  last = Int.max_value() - 1
  expect index.nth_start(last) == Window { source: 0, offset: last, size: 1 }
  expect Index.new([longest, Source { length: 1 }], 1) fails :too_many_windows
}

test "the padded windows have to be countable too" {
  expect Index.new([Source { length: Int.max_value() }], 2) fails :too_many_windows

  index = Index.new([Source { length: 1 }], Int.max_value())
  expect index.nth_padded(0)
    == Window { source: 0, offset: 0, size: 1, pad_before: Int.max_value() - 1 }
}

test "a flawed source gives no stretch that runs past its end" {
  source = Source { length: 10, unusable: [Span { start: 20, end: 30 }] }
  expect source.usable_stretches() fails :bad_unusable(Span { start: 20, end: 30 })
}

test "positions may be nanoseconds, with a year's log and an hour's window" {
  hour = 3600 * 1_000_000_000
  index = Index.new([Source { length: 8760 * hour }], hour)
  expect index.start_count() == 8759 * hour + 1 and index.padded_count() == 8761 * hour - 1
}
