import random
import random_windows { EmptyPart, Part, Sampling }
import ./survey

fn weighted(sampling: Sampling, weight: Int) -> Part { Part { sampling, weight } }

// Counts each part's share of 10,000 draws. A count's standard deviation is at most 50.
fn part_counts(parts: [Part]) -> List<Int> {
  index = survey.index()
  mix = index.mix(parts)
  var rng = random.new(1), counts = List.filled(parts.size, 0)
  for _ in 0..10_000 { counts[mix.draw(edit rng).part] += 1 }
  counts
}

fn with_empty_kinds(weight: Int) -> List<Part> {
  [
    weighted(:background, 1000),
    weighted(:around_kind("bat"), weight),
    weighted(:around_kind("Owl"), weight),
  ]
}

test "each part is drawn by its weight" {
  counts = part_counts(survey.owls_and_frogs)
  expect 2350 < counts[0] < 2650 and 2350 < counts[1] < 2650 and 4830 < counts[2] < 5170
}

test "a way that's listed twice is two parts" {
  counts =
    part_counts([weighted(:by_position, 1), weighted(:by_start, 2), weighted(:by_position, 1)])
  expect 2350 < counts[0] < 2650 and 2350 < counts[2] < 2650
}

test "a draw names the part that its window came from" {
  index = survey.index()
  mix = index.mix(survey.owls_and_frogs)
  var rng = random.new(1), seen = Set<(Int, Int?)>()
  for _ in 0..1000 {
    drawn = mix.draw(edit rng)
    seen.add((drawn.part, drawn.window.event))
  }

  expected: List<(Int, Int?)> = [(0, 0), (0, 3), (1, 2), (2, none)]
  expect seen == Set.of(expected)
}

test "an empty part refuses every draw, and leaves the generator as it was" (seed: u64) {
  index = survey.index()
  mix = index.mix(with_empty_kinds(1))
  var rng = random.new(seed), untouched = random.new(seed)
  expect mix.draw(edit rng) fails EmptyPart { part: 1, .. }
  expect rng.next() == untouched.next()
}

test "a refusal names the part and its kind" {
  refusal = EmptyPart { part: 2, sampling: :around_kind("Owl") }
  expect "{refusal}"
    == `part 2 of the mix has nothing to draw: no event of the kind "Owl" has a window around it`
}

test "a part of weight 0 is never picked, and may be empty" {
  expect part_counts(with_empty_kinds(0)) == [10_000, 0, 0]
  expect part_counts([weighted(:by_start, 0), weighted(:background, 1), weighted(:by_start, 0)])
    == [0, 10_000, 0]
}

test "the weights can't be negative, and have to add up to a positive Int" {
  index = survey.index()
  heavy = weighted(:background, Int.max_value() - 1)
  expect index.mix([heavy, weighted(:around_kind("owl"), 1)]) succeeds
  expect index.mix([heavy, weighted(:around_kind("owl"), 2)]) fails :too_much_weight
  expect index.mix([weighted(:background, 0), weighted(:around_kind("owl"), 0)]) fails :no_weight
  expect index.mix([
    weighted(:background, 3),
    weighted(:around_kind("owl"), -1),
  ]) fails :negative_weight(1)
  expect index.mix([heavy, heavy, weighted(:by_start, Int.min_value())]) fails :negative_weight(2)
  expect index.mix([]) fails :no_weight
}
