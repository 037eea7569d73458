// The starts of the windows that fit in a layout's stretches, numbered from 0, by source and then
// by offset. In the usable stretches those are the legal starts, and in the stretches that no event
// bars, they're the background starts.

part of random_windows

type Starts { layout: Layout, window_size: Int, tickets: Tickets }
  claim @window_size >= 1 and @tickets.are_for(@layout.stretches, 1 - @window_size)

// Returns none if there are more than an Int can count.
fn Starts.of(take layout: Layout, window_size: Int) -> Starts? {
  proved require window_size >= 1
  claim if result is none { usable_total((old layout).stretches) > Int.max_value() }

  tickets = try Tickets.of(layout.stretches, 1 - window_size)
  Starts { layout, window_size, tickets }
}

fn Starts.count(self) -> Int { @tickets.count() }

// Returns the window at the start that has this number.
fn Starts.nth(self, n: Int) -> Window {
  require 0 <= n < @count()

  (block, step) = @tickets.find(n)
  stretch = @layout.stretches[block]
  Window { source: stretch.source, offset: stretch.span.start + step, size: @window_size }
}

// Counts the starts in earlier sources, and those before this offset in this one.
fn Starts.before(self, source: Int, offset: Int) -> Int {
  claim 0 <= result <= @count()

  block = @layout.seek(source, offset)
  first = @tickets.bounds[block]
  stretch = @layout.stretches.get(block) else return first
  if not stretch.has(source, offset) { return first }
  first + min(offset - stretch.span.start, @tickets.bounds[block + 1] - first)
}

// Returns the numbers of a source's starts from the offset `first` to `last`, including both.
fn Starts.between(self, source: Int, first: Int, last: Int) -> Span {
  require first <= last < Int.max_value()
  claim 0 <= result.start <= result.end <= @count()

  Span { start: @before(source, first), end: @before(source, last + 1) }
}

// Returns the numbers of the starts whose windows cover a position.
fn Starts.covering(self, source: Int, position: Int) -> Span {
  proved require 0 <= position < Int.max_value()

  @between(source, position - (@window_size - 1), position)
}

// Returns the numbers of the starts whose windows hold as much of a span as a window can.
fn Starts.holding(self, source: Int, span: Span) -> Span {
  proved require 0 <= span.start < span.end
  claim 0 <= result.start <= result.end <= @count()

  ending_together = span.end - @window_size
  @between(source, min(span.start, ending_together), max(span.start, ending_together))
}
