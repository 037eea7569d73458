expect "{Chance.of(6, 8)}" == "3/4"
expect "{Chance.of(0, 8)}" == "0/1"
expect Chance.of(8, 8) == Chance.of(1, 1)
expect Chance.of(1, 3).to_float() == 1.0 / 3.0
expect Chance.of(0, 3).to_float() == 0.0

expect mean([], 3) == Chance.of(0, 1)

expect mean([Share { hits: 1, total: 4 }, Share { hits: 1, total: 6 }], 5) == Chance.of(1, 12)

test "a mean doesn't overflow" {
  certain = Share { hits: Int.max_value(), total: Int.max_value() }
  expect mean([certain, certain, certain], 4) == Chance.of(3, 4)
}
