// One source as the caller describes it, and the stretches of it that can be used.

// The positions from start up to end, which is left out.
pub data Span { start: Int, end: Int }

// The span of just one position.
pub fn Span.at(position: Int) -> Span {
  require position < Int.max_value()

  Span { start: position, end: position + 1 }
}

pub fn Span.size(self) -> Int {
  require 0 <= i128(@end) - @start <= Int.max_value()
  claim result == range_list(@start, @end).size

  @end - @start
}

pub fn Span.has(self, position: Int) -> Bool { @start <= position < @end }

// Counts the positions that are in both spans.
pub fn Span.overlap(self, other: Span) -> Int {
  require i128(min(@end, other.end)) - max(@start, other.start) <= Int.max_value()
  claim result == @count_in(other)

  proof count_inside(@start, @end, other)
  start = max(@start, other.start)
  end = min(@end, other.end)
  if start < end { end - start } else { 0 }
}

pub spec fn Span.count_in(self, other: Span) -> Int {
  range_list(@start, @end).count(position => other.start <= position < other.end)
}

Span is Shown {
  fn text(self) -> Text { "{@start}..{@end}" }
}

// A recording, a log or a document, whose positions count from 0. The spans may come in any order,
// and may overlap.
pub data Source {
  length: Int,
  unusable: List<Span> = [],
  events: List<Span> = [],
  kinds: List<Text?> = [],  // This has each event's kind, or is empty if none of them has one.
}

// Names `sources[source].events[event]`.
pub data EventId { source: Int, event: Int }

pub spec fn Source.is_usable(self, position: Int) -> Bool {
  0 <= position < @length and every bad in @unusable { not (bad.start <= position < bad.end) }
}

// Whether all the positions from start up to end are usable.
pub spec fn Source.is_clear(self, start: Int, end: Int) -> Bool {
  every position in start..end { @is_usable(position) }
}

// Whether a span is a run of usable positions that can't be made longer at either end.
pub spec fn Source.is_stretch(self, span: Span) -> Bool {
  0 <= span.start < span.end <= @length
    and @is_clear(span.start, span.end)
    and not @is_usable(span.start - 1)
    and not @is_usable(span.end)
}

// Whether a position is in an event, or within `margin` of one.
pub spec fn Source.is_barred(self, position: Int, margin: Int) -> Bool {
  any event in @events { event.start - margin <= position < event.end + margin }
}

pub spec fn Source.is_background_of(self, whole: Source, margin: Int) -> Bool {
  @length == whole.length and every position in 0..@length {
    @is_usable(position) == (whole.is_usable(position) and not whole.is_barred(position, margin))
  }
}

pub spec fn Source.is_valid(self) -> Bool {
  @length >= 0
    and (every bad in @unusable { 0 <= bad.start <= bad.end <= @length })
    and (every event in @events { 0 <= event.start < event.end <= @length })
    and (@kinds.size == 0 or @kinds.size == @events.size)
}

// What's wrong with a source. A span that reaches outside its source is probably in the wrong unit
// or on the wrong source, so trimming it would let the positions that it meant be drawn.
pub type Flaw = negative_length | bad_unusable(Span) | bad_event(Span) | unmatched_kinds

Flaw is Shown {
  fn text(self) -> Text {
    match self {
      :negative_length => "its length is negative"
      :bad_unusable(span) => "the unusable stretch {span} is backward or reaches outside it"
      :bad_event(span) => "the event {span} is empty, is backward or reaches outside it"
      :unmatched_kinds => "it lists kinds, but not one for each event"
    }
  }
}

pub spec fn Source.has_flaw(self, flaw: Flaw) -> Bool {
  match flaw {
    :negative_length => @length < 0
    :bad_unusable(bad) => @unusable.has(bad) and not (0 <= bad.start <= bad.end <= @length)
    :bad_event(event) => @events.has(event) and not (0 <= event.start < event.end <= @length)
    :unmatched_kinds => @kinds.size != 0 and @kinds.size != @events.size
  }
}

pub fn Source.flaw(self) -> Flaw? {
  claim (result is none) == @is_valid()
  claim if result is some(flaw) { @has_flaw(flaw) }

  if @length < 0 { return :negative_length }
  for bad in @unusable {
    if not (0 <= bad.start <= bad.end <= @length) { return :bad_unusable(bad) }
  }

  for event in @events {
    if not (0 <= event.start < event.end <= @length) { return :bad_event(event) }
  }

  if not @kinds.is_empty() and @kinds.size != @events.size { return :unmatched_kinds }
  none
}

// Returns what's left between the unusable stretches, in order.
pub fn Source.usable_stretches(self) -> List<Span> fails Flaw {
  claim succeeds == @is_valid()
  claim if succeeds { result == @stretches() }

  if @flaw() is some(flaw) { fail flaw }
  @stretches()
}

// The same, for a source that's known to be valid. Nothing tests that, so it's not for importers.
internal fn Source.stretches(self) -> List<Span> {
  proved require @is_valid()
  claim every span in result { @is_stretch(span) }
  claim every j in 0..result.size {
    every i in 0..j { result[i].end < result[j].start }
  }

  claim every position in 0..@length {
    if @is_usable(position) {
      any span in result { span.has(position) }
    }
  }

  claim result.sum(span => span.end - span.start) <= @length
  claim result.size <= @unusable.size + 1

  // An empty span marks nothing, so it mustn't split a stretch in two.
  var blocked = @unusable.filter(bad => bad.start < bad.end)
  blocked.sort_by_int(bad => bad.start)

  var stretches = List<Span>(), start = 0
  for at, bad in blocked {
    invariant 0 <= start <= @length and not @is_usable(start - 1)
    invariant stretches.sum(span => span.end - span.start) <= start
    invariant every i in 0..at { blocked[i].end <= start }
    invariant every span in stretches { @is_stretch(span) and span.end < start }

    invariant every position in 0..start {
      if @is_usable(position) {
        any span in stretches { span.has(position) }
      }
    }

    if start < bad.start { stretches.push(Span { start, end: bad.start }) }
    start = max(start, bad.end)
  }

  if start < @length { stretches.push(Span { start, end: @length }) }
  stretches
}

// Returns a source whose usable positions are those of this one that no event bars.
internal fn Source.background(self, margin: Int) -> Source {
  proved require @is_valid() and margin >= 0
  claim result.is_valid() and result.is_background_of(self, margin)

  barred = @events.map(event => Span {
    start: event.start - min(margin, event.start),
    end: event.end + min(margin, @length - event.end),
  })

  Source { length: @length, unusable: @unusable + barred }
}

proof fn count_inside(start: Int, end: Int, span: Span) {
  decreases max(end - start, 0)
  claim range_list(start, end).count(position => span.start <= position < span.end)
    == max(min(end, span.end) - max(start, span.start), 0)

  if start < end { count_inside(start, end - 1, span) }
}
