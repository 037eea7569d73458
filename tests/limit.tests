// The limit on padded windows, and what its refusal tells the caller.

import random_windows { Index, Source, Span, Window }
import ./helpers { refusal }
import ./model { Margin, Sketch }

const second = 1_000_000_000
const day = 86_400 * second
const year = 365 * day

const too_many = "there are more than 9223372036854775807 padded windows, which is too many. "
  + "They're counted even if they're never drawn. "
  + "Every usable stretch, however short, has its length plus the window size, less 1, of them. "
  + "To bring the number down, use a coarser unit, mark short stretches unusable, "
  + "or split the sources among several indexes"

test "a source may be as long as an Int can count" {
  longest = Source { length: Int.max_value() }
  index = Index.new([longest], 1)
  last = Int.max_value() - 1
  expect index.nth_start(last) == Window { source: 0, offset: last, size: 1 }
  expect Index.new([longest, Source { length: 1 }], 1) fails :too_many_windows
}

test "the padded windows have to be countable too" {
  expect Index.new([Source { length: Int.max_value() }], 2) fails :too_many_windows

  index = Index.new([Source { length: 1 }], Int.max_value())
  expect index.nth_padded(0)
    == Window { source: 0, offset: 0, size: 1, pad_before: Int.max_value() - 1 }
}

test "positions may be nanoseconds, with a year's log and an hour's window" {
  hour = 3600 * 1_000_000_000
  index = Index.new([Source { length: 8760 * hour }], hour)
  expect index.start_count() == 8759 * hour + 1 and index.padded_count() == 8761 * hour - 1
}

test "a year in nanoseconds from each of 293 sensors is too many, and the refusal says why" {
  fleet = List.filled(293, Source { length: year })
  expect Index.new(fleet, second) fails :too_many_windows
  expect refusal(() => Index.new(fleet, second)) == too_many
  expect Index.new(fleet[..292], second).start_count() == 9_208_511_708_000_000_292

  in_microseconds = List.filled(293, Source { length: year / 1000 })
  expect Index.new(in_microseconds, second / 1000).start_count() == 9_240_047_707_000_293
}

test "110,000 scraps are too many for windows of a day, until they're marked unusable" {
  dropouts = List.filled_by(110_000, k => Span.at((k + 1) * second))
  var sources: List<Source> = [
    Source { length: year },
    Source { length: 2 * day, unusable: dropouts },
  ]
  expect Index.new(sources, day) fails :too_many_windows
  expect refusal(() => Index.new(sources, day)) == too_many

  sources[1].unusable.push(Span { start: 0, end: 110_000 * second })
  index = Index.new(sources, day)
  expect index.start_count() == 31_449_600_000_000_001
  expect index.short_sources().map(short => short.source) == [1]
}

// Counts as the refusal says to, from each position.
fn padded_windows(source: Source, size: Int) -> Int {
  usable = List.filled_by(source.length, at => at).filter(at => model.is_usable(source, at))
  usable.size + usable.count(at => not model.is_usable(source, at - 1)) * (size - 1)
}

type Halvings = Int where 0 <= it <= 62

// One long source fills the index right up to the limit. The largest windows leave it no legal
// start, and with the smallest, nearly every padded window is one.
test "the refusal comes just where its message says, and never with another explanation" (
  sketches: List<Sketch>,
  halvings: Halvings,
  margin: Margin,
  pad_clips: Bool,
) {
  scraps = model.sources_from(sketches.first_items(3)) + [Source { length: 1 }]
  stretches = scraps.sum(source => padded_windows(source, 2) - padded_windows(source, 1))
  size = max(((Int.max_value() - 100) / (stretches + 1)) >> halvings, 1)
  room = Int.max_value() - scraps.sum(source => padded_windows(source, size))
  length = room - (size - 1)

  full = Index.new(scraps + [Source { length }], size, margin, pad_clips)
  expect full.padded_count() == Int.max_value()

  over = scraps + [Source { length: length + 1 }]
  expect Index.new(over, size, margin, pad_clips) fails :too_many_windows
  expect refusal(() => Index.new(over, size)) == too_many
}
