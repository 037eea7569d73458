fn three_sources() -> Layout {
  Layout.new([
    Source { length: 10, unusable: [Span { start: 4, end: 6 }] },
    Source { length: 0 },
    Source { length: 3 },
  ])
}

test "each source's stretches follow those of the one before" {
  listed = three_sources().stretches.map(stretch => "{stretch.source}: {stretch.span}")
  expect listed == ["0: 0..4", "0: 6..10", "2: 0..3"]
}

test "seek finds the stretch that holds a position, or else the next one" {
  layout = three_sources()
  expect [-1, 0, 3, 4, 6, 9, 10].map(position => layout.seek(0, position)) == [0, 0, 0, 1, 1, 1, 2]
  expect layout.seek(1, 0) == 2 and layout.seek(2, 2) == 2 and layout.seek(2, 3) == 3
}
