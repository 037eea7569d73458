// Drawing around events. A window is around an event if it holds all of it, or lies inside one
// that's too long for that. Only legal starts are used, so there's no padding, except of a clip.

part of random_windows

// Events to choose among, and the numbers of the windows around each.
type Targets { ids: List<EventId>, windows: EventSpans }
  claim @ids == @windows.given.map(event => event.id)

fn Targets.of(take events: List<EventSpan>) -> Targets {
  proved require every event in events { 0 <= event.span.start < event.span.end }
  claim result.windows.given == old events

  ids = events.map(event => event.id)
  Targets { ids, windows: EventSpans.of(events) }
}

// Returns the numbers of the legal starts around an event. There are none if there's no such event,
// or if it's in a clip, even a padded one.
pub fn Index.starts_around(self, id: EventId) -> Span {
  claim 0 <= result.start <= result.end <= @start_count()

  event = find_event(@sources(), id) else return Span { start: 0, end: 0 }
  @catalog.starts.holding(id.source, event)
}

// Returns the numbers of the windows around an event, which are legal starts or a padded clip's.
fn Catalog.windows_around(self, id: EventId) -> Span {
  claim 0 <= result.start <= result.end

  event = find_event(@sources, id) else return Span { start: 0, end: 0 }
  @clip_windows(id.source) else @starts.holding(id.source, event)
}

// Lists the events that have no window around them, in order. Such an event has unusable positions,
// or is in a stretch that's too short and isn't a padded clip. It's never drawn.
pub fn Index.unreachable_events(self) -> List<EventId> {
  claim never panics
  claim every id: EventId {
    result.has(id) == (@has_event(id) and @catalog.windows_around(id).size() == 0)
  }

  claim are_in_input_order(result)

  event_ids(@sources()).filter(id => @catalog.windows_around(id).size() == 0)
}

fn Catalog.reachable_events(self) -> List<EventSpan> {
  claim every id: EventId {
    result.map(event => event.id).has(id) == (@windows_around(id).size() > 0)
  }

  claim every event in result { event.span == @windows_around(event.id) }
  claim are_in_input_order(result.map(event => event.id))

  var events = event_ids(@sources).map(id => EventSpan { id, span: @windows_around(id) })
  events.retain(event => event.span.start < event.span.end)
  events
}

fn event_ids(sources: [Source]) -> List<EventId> {
  claim every id: EventId { result.has(id) == is_event_of(sources, id) }
  claim are_in_input_order(result)

  var ids = List<EventId>()
  for number, source in sources {
    for event in 0..source.events.size {
      invariant every id: EventId {
        ids.has(id)
          == (is_event_of(sources, id)
            and (id.source < number or (id.source == number and id.event < event)))
      }

      ids.push(EventId { source: number, event })
    }
  }

  ids
}

fn find_event(sources: [Source], id: EventId) -> Span? {
  source = try sources.get(id.source)
  try source.events.get(id.event)
}

fn Index.draw_among(self, targets: Targets, edit rng: Rng) -> Window {
  proved require targets.ids.size > 0
    and every id in targets.ids { @catalog.windows_around(id).size() > 0 }

  @draw_around(targets.ids[rng.below(targets.ids.size)], edit rng)
}

fn Index.draw_around(self, id: EventId, edit rng: Rng) -> Window {
  proved require @catalog.windows_around(id).size() > 0

  @nth_around(id, rng.below(@catalog.windows_around(id).size()))
}

// Returns the window that has this number among those around an event.
fn Index.nth_around(self, id: EventId, n: Int) -> Window {
  proved require 0 <= n < @catalog.windows_around(id).size()
  claim @is_around(id, result.source, result.offset) and result.event == id.event
  claim @is_clear(result.source, result.offset, result.size)
  claim if @is_padded_clip(id.source) {
    result.offset == 0
      and result.size == @sources()[id.source].length
      and result.pad_before == n
      and result.pad_after == @window_size - result.size - n
      and result.pad_after >= 0
  } else {
    result.size == @window_size
      and result.pad_before == 0
      and result.pad_after == 0
      and @catalog.starts.before(result.source, result.offset) == @starts_around(id).start + n
  }

  if @catalog.clip_windows(id.source) is not none {
    size = @sources()[id.source].length
    pad_after = @window_size - size - n
    return Window { source: id.source, offset: 0, size, pad_before: n, pad_after, event: id.event }
  }

  Window { ..@nth_start(@starts_around(id).start + n), event: id.event }
}

pub spec fn Index.has_event(self, id: EventId) -> Bool { is_event_of(@sources(), id) }

spec fn is_event_of(sources: [Source], id: EventId) -> Bool {
  0 <= id.source < sources.size and 0 <= id.event < sources[id.source].events.size
}

// Whether the ids rise by source and then by event, so that none is there twice.
spec fn are_in_input_order(ids: [EventId]) -> Bool {
  every j in 0..ids.size {
    every i in 0..j {
      ids[i].source < ids[j].source
        or (ids[i].source == ids[j].source and ids[i].event < ids[j].event)
    }
  }
}

// Whether the event exists, and the window from this offset holds it or lies inside it.
pub spec fn Index.is_around(self, id: EventId, source: Int, offset: Int) -> Bool {
  spec end = offset + @window_size
  source == id.source
    and @has_event(id)
    and @sources()[source].events.get(id.event) is some(event)
    and ((offset <= event.start and event.end <= end)
      or (event.start <= offset and end <= event.end))
}

pub spec fn Index.has_window_around(self, id: EventId) -> Bool {
  (@has_event(id) and @is_padded_clip(id.source)) or any offset: Int {
    @is_clear(id.source, offset, @window_size) and @is_around(id, id.source, offset)
  }
}

// `starts_around` has the legal starts that are around the event, and no others.
pub proof fn starts_around_are_right(index: Index, id: EventId, n: Int) {
  require 0 <= n < index.start_count()

  spec window = index.nth_start(n)
  claim index.starts_around(id).has(n) == index.is_around(id, window.source, window.offset)
}

// No window around an event has two numbers.
pub proof fn windows_around_are_distinct(index: Index, id: EventId, m: Int, n: Int) {
  require 0 <= m < n < index.catalog.windows_around(id).size()

  spec a = index.nth_around(id, m)
  spec b = index.nth_around(id, n)
  claim if index.is_padded_clip(id.source) {
    a.pad_before < b.pad_before
  } else {
    a.offset < b.offset
  }
}

// Every legal window around an event has a number.
pub proof fn no_window_around_is_missed(index: Index, id: EventId, offset: Int) {
  require index.is_clear(id.source, offset, index.window_size)
  require index.is_around(id, id.source, offset)

  spec n = index.catalog.starts.before(id.source, offset) - index.starts_around(id).start
  claim 0 <= n < index.catalog.windows_around(id).size()
  claim index.nth_around(id, n).offset == offset

  no_start_is_missed(index, id.source, offset)
  starts_around_are_right(index, id, index.catalog.starts.before(id.source, offset))
}

proof fn windows_around_exist(index: Index, id: EventId) {
  claim (index.catalog.windows_around(id).size() > 0) == index.has_window_around(id)

  prove every offset: Int {
    if index.is_clear(id.source, offset, index.window_size)
        and index.is_around(id, id.source, offset) {
      index.catalog.windows_around(id).size() > 0
    }
  } by {
    no_window_around_is_missed(index, id, offset)
  }

  if index.catalog.windows_around(id).size() > 0 {
    prove index.is_around(id, id.source, index.nth_around(id, 0).offset)
  }
}
