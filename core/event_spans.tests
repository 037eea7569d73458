fn span(start: Int, end: Int) -> Span { Span { start, end } }

test "a long span is found behind the short ones that lie under it" {
  given = [span(60, 70), span(10, 20), span(0, 100), span(30, 40), span(45, 55)]
  spans = EventSpans.of(List.filled_by(5, event => EventSpan {
    id: EventId { source: 0, event },
    span: given[event],
  }))

  expect spans.overlapping(span(40, 60)).map(found => found.id.event) == [2, 4]
  expect spans.shares_in(span(40, 60))
    == [Share { hits: 20, total: 100 }, Share { hits: 10, total: 10 }]
  expect spans.shares_in(span(50, 50)) == []
  expect spans.shares_in(span(100, 200)) == []
}
