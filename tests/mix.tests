import random
import random_windows { Chance, EmptyPart, Index, NoSuchPosition, Part, Sampling, Source, Span }
import /test/sweep
import ./helpers { mixed_draws }
import ./model { Margin, Sketch, WindowSize }
import ./survey

fn weighted(sampling: Sampling, weight: Int) -> Part { Part { sampling, weight } }

// Counts each part's share of 10,000 draws. A count's standard deviation is at most 50.
fn part_counts(parts: [Part]) -> List<Int> {
  index = survey.index()
  drawn = mixed_draws(index.mix(parts), 10_000)
  List.filled_by(parts.size, part => drawn.count(one => one.part == part))
}

fn chance(parts: [Part], source: Int, position: Int) -> Text {
  index = survey.index()
  "{index.mix(parts).chance(source, position)}"
}

fn with_empty_kinds(weight: Int) -> List<Part> {
  [
    weighted(:background, 1000),
    weighted(:around_kind("bat"), weight),
    weighted(:around_kind("Owl"), weight),
  ]
}

test "each part is drawn by its weight" {
  counts = part_counts(survey.owls_and_frogs)
  expect 2350 < counts[0] < 2650 and 2350 < counts[1] < 2650 and 4830 < counts[2] < 5170
}

test "a way that's listed twice is two parts" {
  counts =
    part_counts([weighted(:by_position, 1), weighted(:by_start, 2), weighted(:by_position, 1)])
  expect 2350 < counts[0] < 2650 and 2350 < counts[2] < 2650
}

test "a draw names the part that its window came from" {
  index = survey.index()
  drawn = mixed_draws(index.mix(survey.owls_and_frogs), 1000)
  expected: List<(Int, Int?)> = [(0, 0), (0, 3), (1, 2), (2, none)]
  expect Set.of(drawn.map(one => (one.part, one.window.event))) == Set.of(expected)
}

test "an empty part refuses every draw, and leaves the generator as it was" (seed: u64) {
  index = survey.index()
  mix = index.mix(with_empty_kinds(1))
  var rng = random.new(seed), untouched = random.new(seed)
  expect mix.draw(edit rng) fails EmptyPart { part: 1, .. }
  expect rng.next() == untouched.next()
}

test "a refusal names the part and its kind" {
  refusal = EmptyPart { part: 2, sampling: :around_kind("Owl") }
  expect "{refusal}"
    == `part 2 of the mix has nothing to draw: no event of the kind "Owl" has a window around it`
}

test "a part of weight 0 is never picked, and may be empty" {
  expect part_counts(with_empty_kinds(0)) == [10_000, 0, 0]
  expect part_counts([weighted(:by_start, 0), weighted(:background, 1), weighted(:by_start, 0)])
    == [0, 10_000, 0]
}

test "the weights can't be negative, and have to add up to a positive Int" {
  index = survey.index()
  heavy = weighted(:background, Int.max_value() - 1)
  expect index.mix([heavy, weighted(:around_kind("owl"), 1)]) succeeds
  expect index.mix([heavy, weighted(:around_kind("owl"), 2)]) fails :too_much_weight
  expect index.mix([weighted(:background, 0), weighted(:around_kind("owl"), 0)]) fails :no_weight
  expect index.mix([
    weighted(:background, 3),
    weighted(:around_kind("owl"), -1),
  ]) fails :negative_weight(1)
  expect index.mix([heavy, heavy, weighted(:by_start, Int.min_value())]) fails :negative_weight(2)
  expect index.mix([]) fails :no_weight
}

test "a mix's chance is the weighted mean of its parts' chances" {
  expect [3, 17, 20, 12].map(position => chance(survey.owls_and_frogs, 0, position))
    == ["17/120", "17/80", "1/4", "0/1"]

  repeated = [weighted(:by_position, 1), weighted(:by_start, 2), weighted(:by_position, 1)]
  expect chance(repeated, 0, 0) == "149/2450" and chance(repeated, 2, 0) == "2/49"
}

test "a mix's chance stays exact when it outgrows an Int" {
  parts = [weighted(:background, Int.max_value() - 1), weighted(:around_kind("owl"), 1)]
  expect chance(parts, 0, 5) == "1/18446744073709551614"
}

test "an empty part refuses every chance, unless its weight is 0" {
  expect chance(with_empty_kinds(1), 0, each(0..30)) fails EmptyPart { part: 1, .. }
  expect chance(with_empty_kinds(0), 0, 24) == "2/5"
}

test "a position that doesn't exist is refused, ahead of an empty part" {
  (source, position) = each((0, 30), (0, -1), (3, 0), (-1, 0), (0, Int.max_value()))
  expect chance(survey.owls_and_frogs, source, position) fails NoSuchPosition { .. }
  expect chance(with_empty_kinds(1), source, position) fails NoSuchPosition { .. }
}

test "real draws of a mix cover each position as often as its chance says" {
  index = survey.index()
  ways = sweep.samplings(index.sources()).filter(way => not index.is_empty(way))
  mix = index.mix(List.filled_by(ways.size, at => weighted(ways[at], at + 1)))
  windows = mixed_draws(mix, 10_000).map(drawn => drawn.window)
  for number, source in index.sources() {
    for position, seen in sweep.coverage(windows, number, source.length) {
      // The standard deviation is at most 0.005.
      expect (F64(seen) / 10_000.0 - mix.chance(number, position).to_float()).abs() < 0.02
    }
  }
}

test "a mix's draws and chances are the model's" (
  sketches: List<Sketch>,
  size: WindowSize,
  margin: Margin,
  picks: List<(u8, u8)>,
) {
  pad_clips = each(false, true)
  sources = model.sources_for(sketches.first_items(3), size, pad_clips)
  ways = sweep.samplings(sources)
  parts =
    picks.first_items(6).map(((way, weight)) => weighted(ways[Int(way) % ways.size], weight % 4))
  if parts.any(part => part.weight > 0) {
    compare_with_model(Index.new(sources, size, margin, pad_clips), parts)
  }
}

test "a mix of many ways asks all those that cover a position" (
  sketches: List<Sketch>,
  size: WindowSize,
  skipped: u8,
) {
  // With a way for each event, the mix finds its ways by the events near the position.
  busy = Source { length: 30, events: List.filled_by(10, k => Span.at(k)) }
  pad_clips = each(false, true)
  sources = model.sources_for(sketches.first_items(2), size, pad_clips) + [busy]
  index = Index.new(sources, size, pad_clips: pad_clips)
  var ways = sweep.samplings(index.sources()).filter(way => not index.is_empty(way))
  ways.remove(Int(skipped) % ways.size)
  compare_with_model(
    index,
    List.filled_by(ways.size + 5, at => weighted(ways[at % ways.size], at + 1)),
  )
}

fn compare_with_model(index: Index, parts: [Part]) {
  mix = index.mix(parts)
  groups = parts.map(
    part => model.outcomes(
      index.sources(),
      index.window_size,
      part.sampling,
      index.margin,
      index.pad_clips,
    )
  )
  var rng = random.new(1)
  for at, part in parts {
    if part.weight > 0 and groups[at].is_empty() {
      expect mix.draw(edit rng) fails EmptyPart { part: named, .. } and named == at
      return
    }
  }

  for number, source in index.sources() {
    for position in 0..source.length {
      (hits, total) = model.mix_chance(parts, groups, number, position)
      expect mix.chance(number, position) == Chance.of(hits, total)

      drawn = mix.draw(edit rng)
      expect parts[drawn.part].weight > 0
        and groups[drawn.part].any(group => group.has(drawn.window))
    }
  }
}

test "a mix of few ways asks all of them where events are crowded" {
  kinds: List<Text?> = List.filled_by(12, k => some("kind {k / 2}"))
  index = Index.new([Source { length: 30, events: List.filled_by(12, k => Span.at(k)), kinds }], 9)
  compare_with_model(index, [
    weighted(:around_kind("kind {each(0..6)}"), 3),
    weighted(:background, 1),
  ])
}
