// The limit on padded windows, and what its refusal tells the caller.

import random_windows { Index, Source, Span }

const second = 1_000_000_000
const day = 86_400 * second
const year = 365 * day

const too_many = "there are more than 9223372036854775807 padded windows, which is too many. "
  + "They're counted even if they're never drawn. "
  + "Every usable stretch, however short, has its length plus the window size, less 1, of them. "
  + "To bring the number down, use a coarser unit, mark short stretches unusable, "
  + "or split the sources among several indexes"

fn refusal(sources: [Source], size: Int) -> Text? {
  _ = Index.new(sources, size) catch e { return "{e}" }
  none
}

test "a year in nanoseconds from each of 293 sensors is too many, and the refusal says why" {
  fleet = List.filled(293, Source { length: year })
  expect Index.new(fleet, second) fails :too_many_windows
  expect refusal(fleet, second) == too_many
  expect Index.new(fleet[..292], second).start_count() == 9_208_511_708_000_000_292

  in_microseconds = List.filled(293, Source { length: year / 1000 })
  expect Index.new(in_microseconds, second / 1000).start_count() == 9_240_047_707_000_293
}

test "110,000 scraps are too many for windows of a day, until they're marked unusable" {
  dropouts = List.filled_by(110_000, k => Span.at((k + 1) * second))
  var sources: List<Source> = [
    Source { length: year },
    Source { length: 2 * day, unusable: dropouts },
  ]
  expect Index.new(sources, day) fails :too_many_windows
  expect refusal(sources, day) == too_many

  sources[1].unusable.push(Span { start: 0, end: 110_000 * second })
  index = Index.new(sources, day)
  expect index.start_count() == 31_449_600_000_000_001
  expect index.short_sources().map(short => short.source) == [1]
}
