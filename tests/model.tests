// A slow, plain version of the package, written from the spec. It looks at every position, and
// calls none of the package's functions.

import random_windows {
  BarredSource, EventId, KindCount, Part, Sampling, ShortSource, Source, Span, Window,
}

pub fn span(start: Int, end: Int) -> Span { Span { start, end } }

// Generated sources are small, so that their spans often touch and overlap.
pub type Length = Int where 0 <= it <= 24
pub type WindowSize = Int where 1 <= it <= 9

pub type Margin = Int where 0 <= it <= 5

pub data Sketch {
  length: Length,
  unusable: List<(Length, Length)>,
  events: List<(Length, Length, u8)>,
}

pub const kinds: List<Text> = ["owl", "Owl", ""]

pub fn sources_from(sketches: [Sketch]) -> List<Source> {
  sketches.map(sketch => {
    length = sketch.length
    unusable = sketch.unusable.first_items(4).map(((at, size)) => {
      start = at % (length + 1)
      span(start, min(start + size % 5, length))
    })

    marks = sketch.events.first_items(if length == 0 { 0 } else { 5 })
    events = marks.map(((at, size, _)) => {
      start = at % length
      span(start, min(start + 1 + size % 12, length))
    })

    // One event in four has no kind.
    labels: List<Text?> = marks.map(mark => copy kinds.get(mark.2 % 4))
    Source {
      length,
      unusable,
      events,
      kinds: if labels.all(label => label is none) { [] } else { labels },
    }
  })
}

// Few sketches are short and undamaged, so when clips are padded, this makes every other one a
// clip.
pub fn sources_for(sketches: [Sketch], size: WindowSize, pad_clips: Bool) -> List<Source> {
  sources_from(List.filled_by(sketches.size, at => {
    sketch = sketches[at]
    if not pad_clips or at % 2 == 1 { return sketch }
    unusable = sketch.unusable.first_items(if sketch.length % 4 == 0 { 1 } else { 0 })
    Sketch { ..sketch, length: sketch.length % size, unusable }
  }))
}

pub fn is_usable(source: Source, position: Int) -> Bool {
  0 <= position < source.length and not source.unusable.any(bad => bad.start <= position < bad.end)
}

pub fn legal_windows(sources: [Source], size: Int) -> List<Window> {
  var windows = List<Window>()
  for number, source in sources {
    for offset in 0..source.length {
      if List.filled_by(size, step => offset + step).all(each => is_usable(source, each)) {
        windows.push(Window { source: number, offset, size })
      }
    }
  }

  windows
}

pub fn short_sources(sources: [Source], size: Int) -> List<ShortSource> {
  var found = List<ShortSource>()
  for number, source in sources {
    if not legal_windows([source], size).is_empty() { continue }

    // This tries each smaller window, so the last one to fit is the longest stretch.
    var longest: Span? = none
    for smaller in 1..size {
      if legal_windows([source], smaller).first() is some(window) {
        longest = span(window.offset, window.offset + smaller)
      }
    }

    found.push(ShortSource { source: number, longest })
  }

  found
}

pub fn background_windows(sources: [Source], size: Int, margin: Int) -> List<Window> {
  legal_windows(sources, size).filter(window => {
    for event in sources[window.source].events {
      for barred in (event.start - margin)..(event.end + margin) {
        if covers(window, window.source, barred) { return false }
      }
    }

    true
  })
}

pub fn barred_sources(sources: [Source], size: Int, margin: Int) -> List<BarredSource> {
  var found = List<BarredSource>()
  for number, source in sources {
    if legal_windows([source], size).is_empty() { continue }
    if not background_windows([source], size, margin).is_empty() { continue }

    var longest: Span? = none
    for smaller in 1..size {
      if background_windows([source], smaller, margin).first() is some(window) {
        longest = span(window.offset, window.offset + smaller)
      }
    }

    found.push(BarredSource { source: number, longest })
  }

  found
}

// For each stretch, slides a window from where it first touches it to where it last does.
pub fn padded_windows(sources: [Source], size: Int) -> List<Window> {
  var windows = List<Window>()
  for number, source in sources {
    for first in 0..source.length {
      if not is_usable(source, first) or is_usable(source, first - 1) { continue }
      var end = first
      while is_usable(source, end) { end += 1 }

      for start in (first - size + 1)..end {
        slots = List.filled_by(size, step => start + step)
        pad_before = slots.count(slot => slot < first)
        windows.push(Window {
          source: number,
          offset: start + pad_before,
          size: slots.count(slot => first <= slot < end),
          pad_before,
          pad_after: slots.count(slot => slot >= end),
        })
      }
    }
  }

  windows
}

pub fn event_ids(sources: [Source]) -> List<EventId> {
  var ids = List<EventId>()
  for number, source in sources {
    for event in 0..source.events.size { ids.push(EventId { source: number, event }) }
  }

  ids
}

fn events_of_kind(sources: [Source], kind: Text) -> List<EventId> {
  event_ids(sources).filter(id => {
    labels = sources[id.source].kinds
    not labels.is_empty() and labels[id.event] == kind
  })
}

pub fn kind_counts(sources: [Source], size: Int, pad_clips: Bool) -> List<KindCount> {
  var counts = List<KindCount>()
  for label in sources.flat_map(source => source.kinds) {
    kind = label else continue
    ids = events_of_kind(sources, kind)
    with_window = ids.count(id => not windows_around(sources, size, id, pad_clips).is_empty())
    counts.push_unique(KindCount { kind, events: ids.size, with_window })
  }

  counts
}

// The legal windows that have as much of an event as a window could hold. Or, for a padded clip,
// all of it with each split of the blanks, unless that would include an unusable position.
pub fn windows_around(
  sources: [Source],
  size: Int,
  id: EventId,
  pad_clips: Bool = false,
) -> List<Window> {
  length = sources[id.source].length
  if pad_clips and length < size {
    if List.filled_by(length, at => at).any(at => not is_usable(sources[id.source], at)) {
      return []
    }

    return List.filled_by(size - length + 1, pad_after => Window {
      source: id.source,
      offset: 0,
      size: length,
      pad_before: size - length - pad_after,
      pad_after,
      event: id.event,
    })
  }

  event = sources[id.source].events[id.event]
  positions = List.filled_by(event.end - event.start, step => event.start + step)
  legal_windows(sources, size)
    .filter(
      window => positions.count(each => covers(window, id.source, each))
        == min(size, positions.size)
    )
    .map(window => Window { ..window, event: id.event })
}

pub fn covers(window: Window, source: Int, position: Int) -> Bool {
  window.source == source and window.offset <= position < window.offset + window.size
}

// Lists what a draw can give. It picks one of the groups evenly, and then one of that group's
// windows.
pub fn outcomes(
  sources: [Source],
  size: Int,
  sampling: Sampling,
  margin: Int = 0,
  pad_clips: Bool = false,
) -> List<List<Window>> {
  groups: List<List<Window>> = match sampling {
    :by_start => [legal_windows(sources, size)]
    :by_position => [padded_windows(sources, size)]
    :around_event(id) => [windows_around(sources, size, id, pad_clips)]
    :around_any_event => event_ids(sources).map(id => windows_around(sources, size, id, pad_clips))
    :around_kind(kind) =>
      events_of_kind(sources, kind).map(id => windows_around(sources, size, id, pad_clips))
    :background => [background_windows(sources, size, margin)]
  }

  groups.filter(group => not group.is_empty())
}

// Returns a numerator and a denominator.
pub fn chance(groups: [List<Window>], source: Int, position: Int) -> (Int, Int) {
  var whole = 1
  for group in groups { whole = whole / whole.gcd(group.size) * group.size }
  hits = groups.sum(
    group => group.count(window => covers(window, source, position)) * (whole / group.size)
  )
  (hits, whole * groups.size)
}

// Adds up each part's chance times its weight, over the total. `groups` has each part's outcomes.
pub fn mix_chance(
  parts: [Part],
  groups: [List<List<Window>>],
  source: Int,
  position: Int,
) -> (Int, Int) {
  var numerator = 0, denominator = 1
  for at, part in parts {
    if part.weight == 0 { continue }
    (hits, total) = chance(groups[at], source, position)
    whole = denominator / denominator.gcd(total) * total
    numerator = numerator * (whole / denominator) + part.weight * hits * (whole / total)
    denominator = whole
  }

  (numerator, denominator * parts.sum(part => part.weight))
}
