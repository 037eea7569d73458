// Drawing around the events of one kind. Each kind has its own list of targets, so a draw or a
// chance never looks at the events of another.

part of random_windows

pub data KindCount { kind: Text, events: Int, with_window: Int }

KindCount is Shown {
  fn text(self) -> Text {
    "\"{@kind}\": {@events.with_noun("event", "events")}, {@with_window} with a window"
  }
}

// Lists each kind once, in order of first appearance.
pub fn Index.kinds(self) -> List<KindCount> {
  spec ids = event_ids(@sources())
  claim never panics
  claim every kind: Text {
    (any count in result { count.kind == kind }) == any id in ids { @is_of_kind(id, kind) }
  }

  claim every count in result { count.events == ids.count(id => @is_of_kind(id, count.kind)) }
  claim every count in result {
    count.with_window == @targets.ids.count(id => @is_of_kind(id, count.kind))
  }

  // Each kind has an event that comes before all those of the later kinds.
  claim every j in 0..result.size {
    every i in 0..j {
      first_place(@sources(), ids, result[i].kind) < first_place(@sources(), ids, result[j].kind)
    }
  }

  prove ids.map(id => id) == ids
  group_by_kind(@sources(), event_ids(@sources()), id => id)
    .map((kind, group) => KindCount { kind, events: group.size, with_window: @target_count(kind) })
}

fn Index.target_count(self, kind: Text) -> Int {
  claim result == @targets.ids.count(id => @is_of_kind(id, kind))

  @kind_targets.get(kind)?.ids.size else 0
}

fn targets_by_kind(sources: [Source], reachable: [EventSpan]) -> Map<Text, Targets> {
  proved require every event in reachable { 0 <= event.span.start < event.span.end }
  claim are_split_by_kind(sources, reachable, result)

  var targets = Map<Text, Targets>()
  for kind, events in group_by_kind(sources, reachable, event => event.id) {
    targets[kind] = Targets.of(events)
  }

  targets
}

// Groups items by their events' kinds, and leaves out those that have none. Unlike `group_by`, it
// doesn't copy a kind for each item.
fn group_by_kind<T: Copy + Owned>(
  sources: [Source],
  items: [T],
  id_of: pure fn(T) -> EventId,
) -> Map<Text, List<T>> {
  claim every kind: Text {
    result.has(kind) == any item in items { has_kind(sources, id_of(item), kind) }
  }

  claim every kind, group in result {
    identical(group, items.filter(item => has_kind(sources, id_of(item), kind)))
  }

  claim every j in 0..result.size {
    every i in 0..j {
      first_place(sources, items.map(id_of), result.key_at(i))
        < first_place(sources, items.map(id_of), result.key_at(j))
    }
  }

  var groups = Map<Text, List<T>>()
  for item in items {
    if kind_of(sources, id_of(item)) is some(kind) { groups.get_or_insert(kind, []).push(item) }
  }

  groups
}

fn kind_of(sources: [Source], id: EventId) -> read Text? {
  claim every kind: Text { (result == kind) == has_kind(sources, id, kind) }

  source = try sources.get(id.source)
  try try source.kinds.get(id.event)
}

pub spec fn Index.is_of_kind(self, id: EventId, kind: Text) -> Bool {
  has_kind(@sources(), id, kind)
}

spec fn has_kind(sources: [Source], id: EventId, kind: Text) -> Bool {
  0 <= id.source < sources.size
    and 0 <= id.event < sources[id.source].kinds.size
    and sources[id.source].kinds[id.event] == kind
}

spec fn first_place(sources: [Source], ids: [EventId], kind: Text) -> Int {
  ids.find_where(id => has_kind(sources, id, kind)) else ids.size
}

// Whether the map has just the kinds of these events, each with its own.
spec fn are_split_by_kind(
  sources: [Source],
  events: [EventSpan],
  by_kind: Map<Text, Targets>,
) -> Bool {
  (every kind: Text {
    by_kind.has(kind) == any event in events { has_kind(sources, event.id, kind) }
  })
    and every kind, targets in by_kind {
      targets.windows.given == events.filter(event => has_kind(sources, event.id, kind))
    }
}

// A draw around a kind chooses among just those of its events that have a window, each listed once.
pub proof fn kind_targets_are_right(index: Index, kind: Text) {
  spec ids = index.events_to_choose(:around_kind(kind))
  claim every id: EventId {
    ids.has(id) == (index.is_of_kind(id, kind) and index.catalog.windows_around(id).size() > 0)
  }

  claim are_in_input_order(ids)
  claim index.kind_targets.has(kind) == (ids.size > 0)
  claim if index.kind_targets.get(kind) is some(targets) {
    every event in targets.windows.given { event.span == index.catalog.windows_around(event.id) }
  }

  prove every id in index.targets.ids {
    any event in index.targets.windows.given { event.id == id }
  }

  prove every event in index.targets.windows.given {
    if index.is_of_kind(event.id, kind) { ids.has(event.id) }
  }

  filtering_keeps_order(index.sources(), index.targets.windows.given, kind)
}

proof fn filtering_keeps_order(sources: [Source], events: [EventSpan], kind: Text) {
  require are_in_input_order(events.map(event => event.id))
  claim are_in_input_order(
    events.filter(event => has_kind(sources, event.id, kind)).map(event => event.id)
  )

  if events.size > 0 {
    filtering_keeps_order(sources, events[..events.size - 1], kind)
  }
}
