import ./source { Span }

fn of_sizes(sizes: [Int]) -> List<Stretch> {
  sizes.map(end => Stretch { source: 0, span: Span { start: 0, end } })
}

test "a stretch with no tickets is never found" {
  tickets = Tickets.of(of_sizes([1, 4, 2, 2, 3, 1]), -2) else panic("there are only three")
  expect List.filled_by(tickets.count(), n => tickets.find(n)) == [(1, 0), (1, 1), (4, 0)]
}

expect Tickets.of([], 5)?.count() == 0
expect Tickets.of(of_sizes([Int.max_value() - 1, 1]), 0)?.count() == Int.max_value()
expect Tickets.of(of_sizes([Int.max_value(), 1]), 0) is none
expect Tickets.of(of_sizes([Int.max_value()]), 1) is none
