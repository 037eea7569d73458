// Drawing around the events of one kind. Each kind has its own list of targets, so a draw or a
// chance never looks at the events of another.

part of random_windows

pub data KindCount { kind: Text, events: Int, with_window: Int }

KindCount is Shown {
  fn text(self) -> Text {
    "\"{@kind}\": {@events.with_noun("event", "events")}, {@with_window} with a window"
  }
}

// Lists each kind once, in order of first appearance.
pub fn Index.kinds(self) -> List<KindCount> {
  places_by_kind(@layout.sources, event_ids(@layout.sources)).map((kind, places) => KindCount {
    kind,
    events: places.size,
    with_window: @kind_targets.get(kind)?.ids.size else 0,
  })
}

// Splits the events that have a window by kind. `starts` has each one's legal starts.
fn targets_by_kind(sources: [Source], ids: [EventId], starts: [Span]) -> Map<Text, Targets> {
  var targets = Map<Text, Targets>()
  for kind, places in places_by_kind(sources, ids) {
    targets[kind] = Targets {
      ids: places.map(at => ids[at]),
      starts: EventSpans.of(places.map(at => starts[at])),
    }
  }

  targets
}

// Returns where each kind's events are in `ids`.
fn places_by_kind(sources: [Source], ids: [EventId]) -> Map<Text, List<Int>> {
  var groups = Map<Text, List<Int>>()
  for at, id in ids {
    if kind_of(sources, id) is some(kind) { groups.get_or_insert(kind, []).push(at) }
  }

  groups
}

fn kind_of(sources: [Source], id: EventId) -> read Text? {
  source = try sources.get(id.source)
  try try source.kinds.get(id.event)
}

pub spec fn Index.is_of_kind(self, id: EventId, kind: Text) -> Bool {
  has_kind(@layout.sources, id, kind)
}

spec fn has_kind(sources: [Source], id: EventId, kind: Text) -> Bool {
  0 <= id.source < sources.size
    and 0 <= id.event < sources[id.source].kinds.size
    and sources[id.source].kinds[id.event] == kind
}
