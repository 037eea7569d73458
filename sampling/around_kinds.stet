// Drawing around the events of one kind. Each kind has its own list of targets, so a draw or a
// chance never looks at the events of another.

part of random_windows

pub data KindCount { kind: Text, events: Int, with_window: Int }

KindCount is Shown {
  fn text(self) -> Text {
    "\"{@kind}\": {@events.with_noun("event", "events")}, {@with_window} with a window"
  }
}

// Lists each kind once, in order of first appearance.
pub fn Index.kinds(self) -> List<KindCount> {
  group_by_kind(@layout.sources, event_ids(@layout.sources), id => id)
    .map((kind, ids) => KindCount {
      kind,
      events: ids.size,
      with_window: @kind_targets.get(kind)?.ids.size else 0,
    })
}

fn targets_by_kind(sources: [Source], reachable: [EventSpan]) -> Map<Text, Targets> {
  var targets = Map<Text, Targets>()
  for kind, events in group_by_kind(sources, reachable, event => event.id) {
    targets[kind] = Targets.of(events)
  }

  targets
}

// Groups items by their events' kinds, and leaves out those that have none. Unlike `group_by`, it
// doesn't copy a kind for each item.
fn group_by_kind<T: Copy + Owned>(
  sources: [Source],
  items: [T],
  id_of: pure fn(T) -> EventId,
) -> Map<Text, List<T>> {
  var groups = Map<Text, List<T>>()
  for item in items {
    if kind_of(sources, id_of(item)) is some(kind) { groups.get_or_insert(kind, []).push(item) }
  }

  groups
}

fn kind_of(sources: [Source], id: EventId) -> read Text? {
  source = try sources.get(id.source)
  try try source.kinds.get(id.event)
}

pub spec fn Index.is_of_kind(self, id: EventId, kind: Text) -> Bool {
  has_kind(@layout.sources, id, kind)
}

spec fn has_kind(sources: [Source], id: EventId, kind: Text) -> Bool {
  0 <= id.source < sources.size
    and 0 <= id.event < sources[id.source].kinds.size
    and sources[id.source].kinds[id.event] == kind
}
