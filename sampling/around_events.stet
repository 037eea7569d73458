// Drawing around events. A window is around an event if it holds all of it, or lies inside one
// that's too long for that. Only legal starts are used, so there's no padding, except of a clip.

part of random_windows

// Events to choose among, and the numbers of the windows around each.
type Targets { ids: List<EventId>, starts: EventSpans }
  claim @ids == @starts.given.map(event => event.id)

fn Targets.of(take events: List<EventSpan>) -> Targets {
  proved require every event in events { 0 <= event.span.start < event.span.end }
  claim result.starts.given == old events

  ids = events.map(event => event.id)
  Targets { ids, starts: EventSpans.of(events) }
}

// Returns the numbers of the legal starts around an event. There are none if there's no such event,
// or if it's in a clip, even a padded one.
pub fn Index.starts_around(self, id: EventId) -> Span {
  claim 0 <= result.start <= result.end <= @start_count()

  starts_around(@layout, @starts, @window_size, id)
}

// Returns the numbers of the windows around an event, which are legal starts or a padded clip's.
fn Index.windows_around(self, id: EventId) -> Span {
  tickets_around(@layout, @starts, @padded, @window_size, @pad_clips, id)
}

// These two and `reachable_events` take an index's parts, since `Index.new` needs them to make one.
fn tickets_around(
  layout: Layout,
  starts: Tickets,
  padded: Tickets,
  window_size: Int,
  pad_clips: Bool,
  id: EventId,
) -> Span {
  proved require are_tickets_for(layout, starts, padded, window_size)
  claim 0 <= result.start <= result.end

  if pad_clips and find_event(layout.sources, id) is not none {
    if clip_tickets(layout, starts, padded, window_size, id.source) is some(clip) { return clip }
  }

  starts_around(layout, starts, window_size, id)
}

fn starts_around(layout: Layout, starts: Tickets, window_size: Int, id: EventId) -> Span {
  require window_size >= 1 and starts.bounds.size == layout.stretches.size + 1
  claim 0 <= result.start <= result.end <= starts.count()

  event = find_event(layout.sources, id) else return Span { start: 0, end: 0 }
  ending_together = event.end - window_size
  first = min(event.start, ending_together)
  starts.between(layout, id.source, first, max(event.start, ending_together))
}

// Lists the events that have no window around them, in order. Such an event has unusable positions,
// or is in a stretch that's too short and isn't a padded clip. It's never drawn.
pub fn Index.unreachable_events(self) -> List<EventId> {
  claim never panics
  claim every id: EventId {
    result.has(id) == (@has_event(id) and @windows_around(id).size() == 0)
  }

  claim are_in_order(result)

  event_ids(@layout.sources).filter(id => @windows_around(id).size() == 0)
}

fn reachable_events(
  layout: Layout,
  starts: Tickets,
  padded: Tickets,
  window_size: Int,
  pad_clips: Bool,
) -> List<EventSpan> {
  proved require are_tickets_for(layout, starts, padded, window_size)
  claim every id: EventId {
    result.map(event => event.id).has(id)
      == (tickets_around(layout, starts, padded, window_size, pad_clips, id).size() > 0)
  }

  claim every event in result {
    event.span == tickets_around(layout, starts, padded, window_size, pad_clips, event.id)
  }

  claim are_in_order(result.map(event => event.id))

  var events = event_ids(layout.sources).map(id => EventSpan {
    id,
    span: tickets_around(layout, starts, padded, window_size, pad_clips, id),
  })

  events.retain(event => event.span.start < event.span.end)
  events
}

fn event_ids(sources: [Source]) -> List<EventId> {
  claim every id: EventId { result.has(id) == is_event_of(sources, id) }
  claim are_in_order(result)

  var ids = List<EventId>()
  for number, source in sources {
    for event in 0..source.events.size {
      invariant every id: EventId {
        ids.has(id)
          == (is_event_of(sources, id)
            and (id.source < number or (id.source == number and id.event < event)))
      }

      ids.push(EventId { source: number, event })
    }
  }

  ids
}

fn find_event(sources: [Source], id: EventId) -> Span? {
  source = try sources.get(id.source)
  try source.events.get(id.event)
}

fn Index.draw_among(self, targets: Targets, edit rng: Rng) -> Window {
  proved require targets.ids.size > 0 and every id in targets.ids { @windows_around(id).size() > 0 }

  @draw_around(targets.ids[rng.below(targets.ids.size)], edit rng)
}

fn Index.draw_around(self, id: EventId, edit rng: Rng) -> Window {
  proved require @windows_around(id).size() > 0

  @nth_around(id, rng.below(@windows_around(id).size()))
}

// Returns the window that has this number among those around an event.
fn Index.nth_around(self, id: EventId, n: Int) -> Window {
  proved require 0 <= n < @windows_around(id).size()
  claim @is_around(id, result.source, result.offset) and result.event == id.event
  claim @is_clear(result.source, result.offset, result.size)
  claim if @is_padded_clip(id.source) {
    result.offset == 0
      and result.size == @layout.sources[id.source].length
      and result.pad_before == n
      and result.pad_after == @window_size - result.size - n
      and result.pad_after >= 0
  } else {
    result.size == @window_size
      and result.pad_before == 0
      and result.pad_after == 0
      and @starts_before(result.source, result.offset) == @starts_around(id).start + n
  }

  if @clip_windows(id.source) is not none {
    size = @layout.sources[id.source].length
    pad_after = @window_size - size - n
    return Window { source: id.source, offset: 0, size, pad_before: n, pad_after, event: id.event }
  }

  Window { ..@nth_start(@starts_around(id).start + n), event: id.event }
}

pub spec fn Index.has_event(self, id: EventId) -> Bool { is_event_of(@layout.sources, id) }

spec fn is_event_of(sources: [Source], id: EventId) -> Bool {
  0 <= id.source < sources.size and 0 <= id.event < sources[id.source].events.size
}

// Whether the ids rise by source and then by event, so that none is there twice.
spec fn are_in_order(ids: [EventId]) -> Bool {
  every j in 0..ids.size {
    every i in 0..j {
      ids[i].source < ids[j].source
        or (ids[i].source == ids[j].source and ids[i].event < ids[j].event)
    }
  }
}

// Whether the event exists, and the window from this offset holds it or lies inside it.
pub spec fn Index.is_around(self, id: EventId, source: Int, offset: Int) -> Bool {
  spec end = offset + @window_size
  source == id.source
    and @has_event(id)
    and @layout.sources[source].events.get(id.event) is some(event)
    and ((offset <= event.start and event.end <= end)
      or (event.start <= offset and end <= event.end))
}

pub spec fn Index.has_window_around(self, id: EventId) -> Bool {
  (@has_event(id) and @is_padded_clip(id.source)) or any offset: Int {
    @is_clear(id.source, offset, @window_size) and @is_around(id, id.source, offset)
  }
}

// `starts_around` has the legal starts that are around the event, and no others.
pub proof fn starts_around_are_right(index: Index, id: EventId, n: Int) {
  require 0 <= n < index.start_count()

  spec window = index.nth_start(n)
  claim index.starts_around(id).has(n) == index.is_around(id, window.source, window.offset)
}

// No window around an event has two numbers.
pub proof fn windows_around_are_distinct(index: Index, id: EventId, m: Int, n: Int) {
  require 0 <= m < n < index.windows_around(id).size()

  spec a = index.nth_around(id, m)
  spec b = index.nth_around(id, n)
  claim if index.is_padded_clip(id.source) {
    a.pad_before < b.pad_before
  } else {
    a.offset < b.offset
  }
}

// Every legal window around an event has a number.
pub proof fn no_window_around_is_missed(index: Index, id: EventId, offset: Int) {
  require index.is_clear(id.source, offset, index.window_size)
  require index.is_around(id, id.source, offset)

  spec n = index.starts_before(id.source, offset) - index.starts_around(id).start
  claim 0 <= n < index.windows_around(id).size()
  claim index.nth_around(id, n).offset == offset

  no_start_is_missed(index, id.source, offset)
  starts_around_are_right(index, id, index.starts_before(id.source, offset))
}

proof fn windows_around_exist(index: Index, id: EventId) {
  claim (index.windows_around(id).size() > 0) == index.has_window_around(id)

  prove every offset: Int {
    if index.is_clear(id.source, offset, index.window_size)
        and index.is_around(id, id.source, offset) {
      index.windows_around(id).size() > 0
    }
  } by {
    no_window_around_is_missed(index, id, offset)
  }

  if index.windows_around(id).size() > 0 {
    prove index.is_around(id, id.source, index.nth_around(id, 0).offset)
  }
}
